import ./camera { Shot }
import ./examples { Few, SmallListing, catalog_of, four_sofas }
import ./listing { Attachment }
import ./marking { mark_each_taken }
import ./range { combinations }

// The names of the groups above each listing.
fn paths(catalog: Catalog) -> List<Text> {
  trails = outline.trails(catalog.nodes)
  catalog.nodes
    .filter(it => it.content is :listing(_))
    .map(node => trails[node.id].filter_map(id => (try catalog.node(id)).group_name()).join("/"))
    .sorted()
}

test "listings are filed by the levels, and can be nested again" {
  var catalog = four_sofas()
  expect paths(catalog) == ["Large/Moss", "Large/Rust", "Small/Moss", "Small/Rust"]
  catalog.nest_by([:weave, :fabric])
  expect paths(catalog) == ["Linen/Moss", "Linen/Moss", "Linen/Rust", "Linen/Rust"]
  expect catalog.nodes.size == 7
}

test "only new variants are added, and they join the groups that are there" {
  var catalog = four_sofas()
  _ = catalog.add_option(:legs, "Brass")
  expect catalog.add_listings(catalog.range.variants()).size == 4
  expect catalog.nodes.count(it => it.content is :group(_)) == 6
}

test "a name can't be blank or taken, and its groups follow it" {
  var catalog = four_sofas()
  moss = catalog.range.fabrics[0].id
  expect catalog.add_option(:fabric, " moss ") fails Refusal.name_taken
  expect catalog.rename_option(:fabric, moss, "RUST") fails Refusal.name_taken
  expect catalog.rename_option(:fabric, moss, " ") fails Refusal.blank_name
  catalog.rename_option(:fabric, moss, "MOSS")
  expect paths(catalog) == ["Large/MOSS", "Large/Rust", "Small/MOSS", "Small/Rust"]
}

test "renaming a fabric leaves the groups of a leg style that has the same name" {
  var catalog = four_sofas()
  catalog.rename_option(:fabric, catalog.range.fabrics[0].id, "Black")
  catalog.rename_option(:legs, catalog.range.legs[0].id, "Black")
  catalog.nest_by([:fabric, :legs])
  catalog.rename_option(:fabric, catalog.range.fabrics[0].id, "Jet")
  expect paths(catalog) == ["Jet/Black", "Jet/Black", "Rust/Black", "Rust/Black"]
}

// Every feature has options called A and B, and one that's called after the fabrics' weave.
test "renaming an option gives the groups that nesting afresh would" (
  wanted: List<SmallListing>,
  levels: List<Level>,
  renamed: Feature,
  at: Few,
) {
  var catalog = catalog_of(wanted, levels)
  for feature in Feature.all {
    catalog.rename_option(feature, catalog.range.ids(feature)[2], "Linen")
  }

  catalog.nest_by(copy catalog.levels)

  catalog.rename_option(renamed, catalog.range.ids(renamed)[at], "New")
  var afresh = copy catalog
  afresh.nest_by(catalog.levels)
  expect paths(catalog) == paths(afresh)
}

test "a group follows its option after rows have been moved, and so does one that's empty" {
  var catalog = four_sofas()
  catalog.nest_by([:fabric])
  (moss, rust) = (catalog.range.fabrics[0].id, catalog.range.fabrics[1].id)
  stray = catalog.nodes.first_where(it => it.listing()?.variant.fabric == rust)?.id
    else panic("it's listed")
  outline.move(edit catalog.nodes, stray, catalog.nodes[0].id, none)
  outline.move(edit catalog.nodes, catalog.nodes[0].id, catalog.add_group("Outlet", none), none)
  _ = catalog.add_group("Moss", none)
  catalog.rename_option(:fabric, moss, "Fern")
  expect catalog.nodes.filter_map(it => it.group_name()).sorted()
    == ["Fern", "Fern", "Outlet", "Rust"]
}

test "the last camera view stays" {
  var catalog = four_sofas()
  expect catalog.remove_camera(catalog.cameras[0].id) fails Refusal.last_camera
}

test "a range can be filled to its limit and no further" {
  var catalog = empty_catalog()
  sizes = List.filled_by(21, n => catalog.add_option(:size, "{n}"))
  fabrics = List.filled_by(100, n => catalog.add_option(:fabric, "{n}"))
  legs = [catalog.add_option(:legs, "Oak")]
  expect catalog.add_listings(combinations(sizes[..20], fabrics, legs)).size == max_listings
  expect catalog.add_listings(catalog.range.variants()) fails Refusal.too_many_listings
  expect catalog.is_sound()

  // A file can't hold one more either.
  extra = Listing { variant: Variant { size: sizes[20], fabric: fabrics[0], legs: legs[0] } }
  catalog.nodes.push(Node { id: catalog.new_id(), content: :listing(extra) })
  expect not catalog.is_sound()
}

test "a file whose parts disagree isn't read" {
  good = four_sofas()
  twin = Node { ..good.nodes[2], id: good.next_id }
  for bad in [
    Catalog { ..good, cameras: [] },
    Catalog { ..good, range: Range {} },
    Catalog { ..good, next_id: 3 },
    Catalog { ..good, nodes: good.nodes[1..] },
    Catalog { ..good, nodes: good.nodes + [twin], next_id: good.next_id + 1 },
  ] {
    expect read_catalog(json.encode(bad)) is none
  }
}

fn with_attachments(good: Catalog, cameras: [Int]) -> Catalog {
  var catalog = copy good
  catalog.change_listings(it => it.attachments = cameras.map(camera => Attachment { camera }))
  catalog
}

test "a file with a repeated id, a stray shot or a loop isn't read" {
  good = four_sofas()
  front = good.cameras[0]
  (first, rest) = (good.nodes[0], good.nodes[1..])
  expect read_catalog(json.encode(with_attachments(good, [front.id]))) is not none
  for bad in [
    Catalog { ..good, cameras: [front, Camera { ..front, minutes: 1 }] },
    Catalog { ..good, nodes: good.nodes + [first] },
    Catalog { ..good, nodes: [Node { ..first, parent: first.id }] + rest },
    Catalog { ..good, levels: [:size, :size] },
    Catalog { ..good, next_id: Int.max_value() },
    with_attachments(good, [front.id, front.id]),
    with_attachments(good, [good.next_id]),
  ] {
    expect read_catalog(json.encode(bad)) is none
  }
}

type Id = Int where 0 <= it <= 24

type Step =
  | add_option(Feature, Text)
  | remove_option(Feature, Id)
  | add_camera
  | remove_camera(Id)
  | add_group(Id?)
  | add_listings(Id?)
  | nest_by(Level)
  | shoot_everything(Id)

fn take_step(edit catalog: Catalog, step: Step) {
  match step {
    :add_option(feature, name) => _ = catalog.add_option(feature, name)
    :remove_option(feature, id) => catalog.remove_option(feature, id)
    :add_camera => catalog.add_camera()
    :remove_camera(id) => catalog.remove_camera(id)
    :add_group(parent) => _ = catalog.add_group("Group", parent)
    :add_listings(into) => _ = catalog.add_listings(catalog.range.variants(), into: into)
    :nest_by(level) => catalog.nest_by([level])
    :shoot_everything(camera) => mark_each_taken(
      edit catalog,
      catalog.range.variants().map(variant => Shot { variant, camera }),
    )
  }
}

test "whatever is done to a catalog, it can be saved and read back" (steps: List<Step>) {
  var catalog = four_sofas()
  for step in steps {
    take_step(edit catalog, step) catch _ {}
  }

  expect read_catalog(json.encode(catalog)) == catalog
}
