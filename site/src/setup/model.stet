// A sofa to draw where no particular listing is meant.
import ../rules/color { Color }
import ../rules/range { FabricOption, LegOption, Range, SizeOption, Sofa }

pub fn model_sofa(range: Range) -> Sofa {
  Sofa {
    size: range.sizes.get(range.sizes.size / 2) else SizeOption { id: 0, name: "Any size" },
    fabric: range.fabrics.first()
      else FabricOption { id: 0, name: "Any fabric", color: Color(0x5a7247) },
    legs: range.legs.first() else LegOption { id: 0, name: "Any legs", color: Color(0xc4955a) },
  }
}
