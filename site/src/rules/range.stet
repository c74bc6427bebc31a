// The sizes, fabrics and legs that the sofa is sold in, and how each is sketched.
import json { Json }
import unicode
import ./color { Color }
import ./variant { Feature, Variant }

pub type Seats = Int where 1 <= it <= 5

pub table Weave | label: Str {
  velvet        | "Velvet"
  linen         | "Linen"
  boucle        | "Bouclé"
  cord          | "Cord"
  check         | "Check"
  leather       | "Leather"
}

pub table LegShape | label: Str {
  taper            | "Tapered"
  hairpin          | "Hairpin"
  bun              | "Bun"
  block            | "Block"
}

pub Weave is Json
pub LegShape is Json

pub data SizeOption is Json { key id: Int, name: Text, seats: Seats = 2, has_chaise: Bool = false }
pub data FabricOption is Json { key id: Int, name: Text, color: Color, weave: Weave = :linen }
pub data LegOption is Json { key id: Int, name: Text, color: Color, shape: LegShape = :taper }

// What the options of every feature have in common.
pub data Choice { key id: Int, name: Text }

// A variant with its options looked up.
pub data Sofa { size: SizeOption, fabric: FabricOption, legs: LegOption }

pub fn Sofa.name_of(self, feature: Feature) -> Text {
  match feature {
    :size => @size.name
    :fabric => @fabric.name
    :legs => @legs.name
  }
}

// Names just these features, as in "2-seater · Moss velvet".
pub fn Sofa.describe(self, features: [Feature]) -> Text {
  features.map(feature => @name_of(feature)).join(" · ")
}

pub fn Sofa.title(self) -> Text { @describe(Feature.all) }

pub data Range is Json {
  sizes: List<SizeOption> = [],
  fabrics: List<FabricOption> = [],
  legs: List<LegOption> = [],
}

pub fn Range.choices(self, feature: Feature) -> List<Choice> {
  match feature {
    :size => @sizes.map(it => Choice { id: it.id, name: it.name })
    :fabric => @fabrics.map(it => Choice { id: it.id, name: it.name })
    :legs => @legs.map(it => Choice { id: it.id, name: it.name })
  }
}

// Finds an option by its name, whatever the capitals.
pub fn Range.find(self, feature: Feature, name: Str) -> Int? {
  wanted = unicode.name_key(name)
  @choices(feature).first_where(it => unicode.name_key(it.name) == wanted)?.id
}

// Where a variant's fabric, size and legs come in their lists, or none if one isn't in the range.
pub fn Range.positions(self, variant: Variant) -> (Int, Int, Int)? {
  fabric = try @fabrics.find_where(it => it.id == variant.fabric)
  size = try @sizes.find_where(it => it.id == variant.size)
  (fabric, size, try @legs.find_where(it => it.id == variant.legs))
}

pub fn Range.sofa(self, variant: Variant) -> Sofa {
  (fabric, size, legs) = @positions(variant) else panic("a listing's options are in the range")
  Sofa { size: @sizes[size], fabric: @fabrics[fabric], legs: @legs[legs] }
}

// A new option gets a plain look, until someone gives it its own.
pub fn Range.add(edit self, feature: Feature, id: Int, name: Str) {
  match feature {
    :size => @sizes.push(SizeOption { id, name })
    :fabric => @fabrics.push(FabricOption { id, name, color: starting_color(@fabrics.size) })
    :legs => @legs.push(LegOption {
      id,
      name,
      color: Color(0xa9793f),
      shape: LegShape.all[@legs.size % LegShape.all.size],
    })
  }
}

// New fabrics take turns with these, so that their sketches can be told apart from the start.
fn starting_color(count: Int) -> Color {
  colors = [0xb9a88c, 0x6f8f7a, 0x4f6d8f, 0xb5654a, 0xd2a447, 0x7c5f7e, 0x70757a, 0xd9a9a0]
  Color(colors[count % colors.size])
}

pub fn Range.rename(edit self, feature: Feature, id: Int, name: Str) {
  match feature {
    :size => if edit @sizes.first_where(it => it.id == id) is some(size) { size.name = name }
    :fabric => if edit @fabrics.first_where(it => it.id == id) is some(it) { it.name = name }
    :legs => if edit @legs.first_where(it => it.id == id) is some(legs) { legs.name = name }
  }
}

pub fn Range.remove(edit self, feature: Feature, id: Int) {
  match feature {
    :size => @sizes.retain(it => it.id != id)
    :fabric => @fabrics.retain(it => it.id != id)
    :legs => @legs.retain(it => it.id != id)
  }
}

// Every variant that can be made from these options.
pub fn combinations(sizes: [Int], fabrics: [Int], legs: [Int]) -> List<Variant> {
  sizes.flat_map(size => fabrics.flat_map(fabric => legs.map(it => Variant {
    size,
    fabric,
    legs: it,
  })))
}

pub fn Range.ids(self, feature: Feature) -> List<Int> { @choices(feature).map(it => it.id) }

pub fn Range.variants(self) -> List<Variant> {
  combinations(@ids(:size), @ids(:fabric), @ids(:legs))
}
