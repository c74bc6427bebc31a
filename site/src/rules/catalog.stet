// Everything that the imagery manager has entered, and the changes that they can make to it.
import json { Json }
import unicode
import ./camera { Camera }
import ./kept_list { KeptList }
import ./listing { Listing }
import ./nesting { Level }
import ./outline { Node }
import ./range { Range }
import ./timetable { Studio }
import ./variant { Feature, Reveals, Variant }

// Beyond this, the page would be too slow to work in.
pub const max_listings = 2000

pub data Catalog {
  name: Text,
  range: Range,
  cameras: List<Camera>,
  nodes: List<Node>,
  // How new listings are filed.
  levels: List<Level>,
  studio: Studio,
  kept: KeptList? = none,
  // Options, cameras and rows all take their ids from this.
  next_id: Int,
}

pub Catalog is Json { is_saved = true }

// Why a change wasn't made. The two that are too late are named for what was being done, since
// either can follow a change to the range or to its kept list.
pub table Refusal    | message: Str {
  blank_name         | "Give it a name."
  name_taken         | "That name is already in use."
  last_camera        | "Listings need at least one camera view."
  too_many_listings  | "A range can have up to 2,000 listings."
  too_late_to_attach | "The range changed in the meantime, so nothing was attached."
  too_late_for_list  | "The range changed in the meantime. Check the list, and try again."
  list_is_kept       | "The shoot list that's kept depends on that. Discard it first, under Shoot day."
}

pub fn empty_catalog() -> Catalog {
  Catalog {
    name: "New range",
    range: Range {},
    cameras: [plain_camera(1, "Front")],
    nodes: [],
    levels: [:size, :fabric],
    studio: Studio { available: 480, setup: 30, move: 15, relight: 10 },
    next_id: 2,
  }
}

fn plain_camera(id: Int, name: Str) -> Camera {
  reveals = Reveals { size: true, fabric: true, legs: true }
  Camera { id, name, reveals, lighting: :softbox, minutes: 10 }
}

fn Catalog.new_id(edit self) -> Int {
  @next_id += 1
  @next_id - 1
}

pub fn Catalog.listings(self) -> List<Listing> {
  claim every listing: Listing {
    result.has(listing) == @nodes.any(it => it.content == :listing(listing))
  }

  @nodes.filter_map(node => node.listing())
}

pub fn Catalog.camera(self, id: Int) -> edit Camera? { @cameras.first_where(it => it.id == id) }

pub fn Catalog.node(self, id: Int) -> edit Node? { @nodes.first_where(it => it.id == id) }

pub fn Catalog.change_listing(edit self, id: Int, change: fn(edit Listing)) {
  edit node = @node(id) else return
  if edit node.content is :listing(listing) { change(edit listing) }
}

pub fn Catalog.change_listings(edit self, change: fn(edit Listing)) {
  for edit node in @nodes {
    if edit node.content is :listing(listing) { change(edit listing) }
  }
}

pub fn tidy_name(typed: Str) -> Text {
  name = unicode.trim(typed)
  if name.is_empty() { fail Refusal.blank_name }
  name
}

pub fn Catalog.add_option(edit self, feature: Feature, typed: Str) -> Int {
  name = tidy_name(typed)
  if @range.find(feature, name) is not none { fail Refusal.name_taken }
  id = @new_id()
  @range.add(feature, id, name)
  id
}

// Groups that were named after the option follow it.
pub fn Catalog.rename_option(edit self, feature: Feature, id: Int, typed: Str) {
  name = tidy_name(typed)
  if (@range.find(feature, name) else id) != id { fail Refusal.name_taken }
  before = @range.choices(feature).first_where(it => it.id == id)?.name else return
  followers = nesting.groups_named_after(feature, before, @nodes, @levels, @range)
  @range.rename(feature, id, name)
  for edit node in @nodes {
    if followers.has(node.id) { node.content = :group(name) }
  }
}

pub fn Catalog.remove_option(edit self, feature: Feature, id: Int) {
  outline.remove_listings(edit @nodes, listing => listing.variant.option(feature) == id)
  @range.remove(feature, id)
}

pub fn Catalog.add_camera(edit self) {
  var number = @cameras.size + 1
  while @cameras.any(it => it.name == "View {number}") { number += 1 }
  @cameras.push(plain_camera(@new_id(), "View {number}"))
}

pub fn Catalog.rename_camera(edit self, id: Int, typed: Str) {
  name = tidy_name(typed)
  if @cameras.any(it => it.id != id and it.name == name) { fail Refusal.name_taken }
  if edit @camera(id) is some(found) { found.name = name }
}

pub fn Catalog.remove_camera(edit self, id: Int) {
  if @cameras.all(it => it.id == id) { fail Refusal.last_camera }
  @cameras.retain(it => it.id != id)
  @change_listings(listing => listing.detach(id))
}

pub fn Catalog.add_group(edit self, name: Str, parent: Int?) -> Int {
  id = @new_id()
  @nodes.push(Node { id, content: :group(name) })
  outline.move(edit @nodes, id, parent, none)
  id
}

pub fn Catalog.rename_group(edit self, id: Int, typed: Str) {
  name = tidy_name(typed)
  if edit @node(id) is some(found) and found.content is :group(_) { found.content = :group(name) }
}

pub fn Catalog.unlisted(self, variants: [Variant]) -> List<Variant> {
  listed = Set.of(@listings().map(it => it.variant))
  variants.filter(variant => not listed.has(variant))
}

pub fn Catalog.unlisted_count(self) -> Int {
  @range.sizes.size * @range.fabrics.size * @range.legs.size - @listings().size
}

// Lists those of the variants that aren't listed yet, in the group `into`, or else wherever the
// levels file them. Returns the ids of their rows.
pub fn Catalog.add_listings(edit self, variants: [Variant], into: Int? = none) -> List<Int> {
  // The rows that were there stay as they were, and new listings start with no shots.
  claim self == Catalog { ..old self, nodes: @nodes, next_id: @next_id }
  claim @nodes.size >= old @nodes.size and every at, node in old @nodes { @nodes[at] == node }
  claim every at in (old @nodes.size)..@nodes.size {
    if @nodes[at].content is :listing(added) {
      variants.has(added.variant) and added == Listing { variant: added.variant }
    }
  }

  claim if variants.all(variant => (old self).listings().any(it => it.variant == variant)) {
    succeeds and self == old self
  }

  var listed = Set.of(@listings().map(it => it.variant)), rows = List<Node>()
  spec were_listed = listed
  for variant in variants {
    invariant every row in rows {
      row.content is :listing(added)
        and variants.has(added.variant)
        and added == Listing { variant: added.variant }
    }

    invariant if variants.all(it => were_listed.has(it)) {
      rows.is_empty() and listed == were_listed and self == old self
    }

    if listed.has(variant) or @range.positions(variant) is none { continue }
    if listed.size >= max_listings { fail Refusal.too_many_listings }
    listed.add(variant)
    rows.push(Node { id: @new_id(), parent: into, content: :listing(Listing { variant }) })
  }

  if @nodes.any(it => it.id == into and it.content is :group(_)) {
    @nodes.extend(rows)
  } else {
    nesting.file(edit @nodes, edit @next_id, rows, @levels, @range)
  }

  rows.map(it => it.id)
}

// Replaces all the groups with those of these levels.
pub fn Catalog.nest_by(edit self, levels: [Level]) {
  rows = replace(edit @nodes, []).filter(node => node.content is :listing(_))
  @levels = levels
  nesting.file(edit @nodes, edit @next_id, rows, levels, @range)
}

pub fn Catalog.is_true_to_kept_list(self) -> Bool {
  kept = @kept else return true
  kept.is_true_of(@listings(), @cameras, @studio)
}

// Whether its parts agree with each other. The changes above keep that so, apart from the kept
// list, which the store checks after each. But a file could have been written by anyone.
pub fn Catalog.is_sound(self) -> Bool {
  // These are what the other rules take for granted.
  claim if result {
    @nodes.all_distinct(it => it.id)
      and @cameras.all_distinct(it => it.id)
      and @listings().all_distinct(it => it.variant)
      and not @cameras.is_empty()
      and @is_true_to_kept_list()
  }

  listings = @listings()
  ids = @nodes.map(it => it.id)
    + @cameras.map(it => it.id)
    + Feature.all.flat_map(feature => @range.choices(feature).map(it => it.id))
  Set.of(ids).size == ids.size
    and ids.all(id => 0 <= id < @next_id)
    and @next_id < 1 << 50
    and not @cameras.is_empty()
    and Set.of(@levels).size == @levels.size
    and listings.size <= max_listings
    and Set.of(listings.map(it => it.variant)).size == listings.size
    and listings.all(listing => @can_hold(listing))
    and outline.find_trails(@nodes) is not none
    and @is_true_to_kept_list()
}

fn Catalog.can_hold(self, listing: Listing) -> Bool {
  @range.positions(listing.variant) is not none
    and listing.attachments.all(it => @camera(it.camera) is not none)
    and Set.of(listing.attachments.map(it => it.camera)).size == listing.attachments.size
}

pub fn read_catalog(text: Str) -> Catalog? {
  claim if result is some(catalog) { catalog.is_sound() }

  catalog = try json.try_decode<Catalog>(text)
  if catalog.is_sound() { catalog } else { none }
}
