// The made-up range that the page opens with: four sizes, thirty fabrics and three leg styles.
import random
import ./camera { Camera, Lighting }
import ./catalog { Catalog, empty_catalog }
import ./color { Color }
import ./listing { Attachment, Listing }
import ./range { FabricOption, LegOption, Range, SizeOption, Weave }
import ./variant { Reveals }

// `pull` is how popular a fabric is, and `shot` is how many sofas have been photographed in it.
table Cloth | title: Str         | weave: Weave | rgb: Int | pull: Int | shot: Int {
  moss      | "Moss velvet"      | :velvet      | 0x5a7247 | 100       | 4
  midnight  | "Midnight velvet"  | :velvet      | 0x2c3e66 | 85        | 4
  rust      | "Rust velvet"      | :velvet      | 0xb4552d | 92        | 1
  mustard   | "Mustard velvet"   | :velvet      | 0xd19c2a | 48        | 3
  blush     | "Blush velvet"     | :velvet      | 0xdca39a | 30        | 2
  teal      | "Teal velvet"      | :velvet      | 0x1f6f78 | 58        | 3
  plum      | "Plum velvet"      | :velvet      | 0x6b3558 | 16        | 0
  oat       | "Oat linen"        | :linen       | 0xd8c9ab | 95        | 4
  dove      | "Dove linen"       | :linen       | 0xb4b6b4 | 70        | 4
  sage      | "Sage linen"       | :linen       | 0x9fb195 | 66        | 2
  denim     | "Denim linen"      | :linen       | 0x62819f | 34        | 3
  clay      | "Clay linen"       | :linen       | 0xc68a6b | 26        | 1
  charcoal  | "Charcoal linen"   | :linen       | 0x4b4f54 | 52        | 4
  ivory     | "Ivory bouclé"     | :boucle      | 0xeee5d3 | 88        | 3
  pebble    | "Pebble bouclé"    | :boucle      | 0xb3a797 | 40        | 2
  honey     | "Honey bouclé"     | :boucle      | 0xdcb268 | 22        | 1
  pine      | "Pine bouclé"      | :boucle      | 0x3f6152 | 45        | 0
  ginger    | "Ginger cord"      | :cord        | 0xc47633 | 60        | 0
  olive     | "Olive cord"       | :cord        | 0x84803f | 36        | 2
  stone     | "Stone cord"       | :cord        | 0xc2b8a5 | 28        | 4
  navy      | "Navy cord"        | :cord        | 0x34496b | 18        | 1
  rose      | "Rose cord"        | :cord        | 0xc47b80 | 9         | 0
  heather   | "Heather check"    | :check       | 0x8d7a9b | 8         | 1
  bracken   | "Bracken check"    | :check       | 0x9a7448 | 12        | 2
  loch      | "Loch check"       | :check       | 0x4f7d8c | 10        | 0
  berry     | "Berry check"      | :check       | 0x9c3b45 | 6         | 0
  tan       | "Tan leather"      | :leather     | 0xb0703c | 64        | 4
  oxblood   | "Oxblood leather"  | :leather     | 0x6e2429 | 20        | 2
  espresso  | "Espresso leather" | :leather     | 0x4a342a | 24        | 3
  racing    | "Racing leather"   | :leather     | 0x28483a | 11        | 1
}

const room = view_of(1, "Room view", Reveals { size: true, fabric: true }, :daylight, 9)
const side = view_of(2, "Side view", Reveals { fabric: true, legs: true }, :softbox, 5)
const swatch = view_of(3, "Fabric close-up", Reveals { fabric: true }, :raking, 3)
const foot = view_of(4, "Leg detail", Reveals { legs: true }, :raking, 4)

const first_size = 10
const first_legs = 20
const first_fabric = 30

fn view_of(id: Int, name: Str, reveals: Reveals, lighting: Lighting, minutes: Int) -> Camera {
  Camera { id, name, reveals, lighting, minutes }
}

fn sample_range() -> Range {
  Range {
    sizes: [
      SizeOption { id: first_size, name: "Snuggler", seats: 1 },
      SizeOption { id: first_size + 1, name: "2-seater", seats: 2 },
      SizeOption { id: first_size + 2, name: "3-seater", seats: 3 },
      SizeOption { id: first_size + 3, name: "Chaise end", seats: 4, has_chaise: true },
    ],
    fabrics: Cloth.all.map(it => FabricOption {
      id: first_fabric + Int(it),
      name: it.title,
      color: Color(it.rgb),
      weave: it.weave,
    }),
    legs: [
      LegOption { id: first_legs, name: "Oak taper", color: Color(0xc4955a), shape: :taper },
      LegOption {
        id: first_legs + 1,
        name: "Steel hairpin",
        color: Color(0x33363b),
        shape: :hairpin,
      },
      LegOption { id: first_legs + 2, name: "Walnut bun", color: Color(0x6a4229), shape: :bun },
    ],
  }
}

pub fn sample_catalog() -> Catalog {
  var catalog = Catalog {
    ..empty_catalog(),
    name: "Marlow sofa (sample)",
    range: sample_range(),
    cameras: [room, side, swatch, foot],
    levels: [:weave, :fabric, :size],
    next_id: first_fabric + Cloth.all.size,
  }

  var rng = random.new(7)
  ids = catalog.add_listings(catalog.range.variants()) catch _ { panic("the sample is small") }
  for id in ids {
    catalog.change_listing(id, listing => fill_in(edit listing, rng.between(80, 120)))
  }

  catalog
}

fn fill_in(edit listing: Listing, luck: Int) {
  cloth = Cloth.all[listing.variant.fabric - first_fabric]
  (size, legs) = (listing.variant.size - first_size, listing.variant.legs - first_legs)
  listing.visits = cloth.pull * [3, 7, 10, 5][size] * [5, 3, 2][legs] * luck / 250
  listing.is_available = not (cloth.weave == :leather and size == 3 and cloth.shot < 4)

  // The sofas of each fabric went to the studio in this order, as far as its budget reached.
  turn = [(2, 0), (1, 1), (0, 2), (3, 0)].find((size, legs)) else return
  if turn >= cloth.shot { return }
  var cameras = [room].list()
  if turn < 3 { cameras.push(side) }
  if turn == 0 { cameras.push(swatch) }
  if turn < 3 and cloth == :moss { cameras.push(foot) }
  for camera in cameras {
    listing.attach(Attachment { camera: camera.id, name: "{cloth.name}-{turn + 1}{camera.id}.jpg" })
  }
}
