// Editing the range: its options, camera views, groups and listings.
part of catalog

fn Catalog.new_id(edit self) -> Int {
  @next_id += 1
  @next_id - 1
}

pub fn tidy_name(typed: Str) -> Text {
  name = unicode.trim(typed)
  if name.is_empty() { fail Refusal.blank_name }
  name
}

pub fn Catalog.add_option(edit self, feature: Feature, typed: Str) -> Int {
  name = tidy_name(typed)
  if @range.find(feature, name) is not none { fail Refusal.name_taken }
  id = @new_id()
  @range.add(feature, id, name)
  id
}

// Groups that were named after the option follow it.
pub fn Catalog.rename_option(edit self, feature: Feature, id: Int, typed: Str) {
  name = tidy_name(typed)
  if (@range.find(feature, name) else id) != id { fail Refusal.name_taken }
  before = @range.choices(feature).first_where(it => it.id == id)?.name else return
  followers = nesting.groups_named_after(feature, before, @nodes, @levels, @range)
  @range.rename(feature, id, name)
  for edit node in @nodes {
    if followers.has(node.id) { node.content = :group(name) }
  }
}

pub fn Catalog.remove_option(edit self, feature: Feature, id: Int) {
  outline.remove_listings(edit @nodes, listing => listing.variant.option(feature) == id)
  @range.remove(feature, id)
}

pub fn Catalog.add_camera(edit self) {
  var number = @cameras.size + 1
  while @cameras.any(it => it.name == "View {number}") { number += 1 }
  @cameras.push(plain_camera(@new_id(), "View {number}"))
}

pub fn Catalog.rename_camera(edit self, id: Int, typed: Str) {
  name = tidy_name(typed)
  if @cameras.any(it => it.id != id and it.name == name) { fail Refusal.name_taken }
  if edit @camera(id) is some(found) { found.name = name }
}

pub fn Catalog.remove_camera(edit self, id: Int) {
  if @cameras.all(it => it.id == id) { fail Refusal.last_camera }
  @cameras.retain(it => it.id != id)
  @change_listings(listing => listing.detach(id))
}

pub fn Catalog.add_group(edit self, name: Str, parent: Int?) -> Int {
  id = @new_id()
  @nodes.push(Node { id, content: :group(name) })
  outline.move(edit @nodes, id, parent, none)
  id
}

pub fn Catalog.rename_group(edit self, id: Int, typed: Str) {
  name = tidy_name(typed)
  if edit @node(id) is some(found) and found.content is :group(_) { found.content = :group(name) }
}

pub fn Catalog.unlisted(self, variants: [Variant]) -> List<Variant> {
  listed = Set.of(@listings().map(it => it.variant))
  variants.filter(variant => not listed.has(variant))
}

pub fn Catalog.unlisted_count(self) -> Int {
  @range.sizes.size * @range.fabrics.size * @range.legs.size - @listings().size
}

// Lists those of the variants that aren't listed yet, in the group `into`, or else wherever the
// levels file them. Returns the ids of their rows.
pub fn Catalog.add_listings(edit self, variants: [Variant], into: Int? = none) -> List<Int> {
  // The rows that were there stay as they were, and new listings start with no shots.
  claim self == Catalog { ..old self, nodes: @nodes, next_id: @next_id }
  claim @nodes.size >= old @nodes.size and every at, node in old @nodes { @nodes[at] == node }
  claim every at in (old @nodes.size)..@nodes.size {
    if @nodes[at].content is :listing(added) {
      variants.has(added.variant) and added == Listing { variant: added.variant }
    }
  }

  claim if variants.all(variant => (old self).listings().any(it => it.variant == variant)) {
    succeeds and self == old self
  }

  var listed = Set.of(@listings().map(it => it.variant)), rows = List<Node>()
  spec were_listed = listed
  for variant in variants {
    invariant every row in rows {
      row.content is :listing(added)
        and variants.has(added.variant)
        and added == Listing { variant: added.variant }
    }

    invariant if variants.all(it => were_listed.has(it)) {
      rows.is_empty() and listed == were_listed and self == old self
    }

    if listed.has(variant) or @range.positions(variant) is none { continue }
    if listed.size >= max_listings { fail Refusal.too_many_listings }
    listed.add(variant)
    rows.push(Node { id: @new_id(), parent: into, content: :listing(Listing { variant }) })
  }

  if @nodes.any(it => it.id == into and it.content is :group(_)) {
    @nodes.extend(rows)
  } else {
    nesting.file(edit @nodes, edit @next_id, rows, @levels, @range)
  }

  rows.map(it => it.id)
}

// Replaces all the groups with those of these levels.
pub fn Catalog.nest_by(edit self, levels: [Level]) {
  rows = replace(edit @nodes, []).filter(node => node.content is :listing(_))
  @levels = levels
  nesting.file(edit @nodes, edit @next_id, rows, levels, @range)
}
