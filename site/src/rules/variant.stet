// What sets one sofa apart from another, and when a picture of one can stand in for another.
import json { Json }

pub table Feature | label: Str {
  size            | "Size"
  fabric          | "Fabric"
  legs            | "Legs"
}

// One way to build the sofa. Each field is the id of an option in the range.
pub data Variant is Json { size: Int, fabric: Int, legs: Int }

pub fn Variant.option(self, feature: Feature) -> Int {
  match feature {
    :size => @size
    :fabric => @fabric
    :legs => @legs
  }
}

// The features that can be made out in a camera view.
pub data Reveals is Json { size: Bool = false, fabric: Bool = false, legs: Bool = false }

pub fn Reveals.has(self, feature: Feature) -> Bool {
  match feature {
    :size => @size
    :fabric => @fabric
    :legs => @legs
  }
}

pub fn Reveals.set(edit self, feature: Feature, is_visible: Bool) {
  match feature {
    :size => @size = is_visible
    :fabric => @fabric = is_visible
    :legs => @legs = is_visible
  }
}

pub fn Reveals.features(self) -> List<Feature> { Feature.all.filter(feature => @has(feature)) }

// Whether a picture of `shown` tells the truth about `sold`.
pub fn is_accurate(reveals: Reveals, shown: Variant, sold: Variant) -> Bool {
  claim result == every feature: Feature {
    if reveals.has(feature) { shown.option(feature) == sold.option(feature) }
  }

  // A sofa's own picture is never called misleading.
  claim if shown == sold { result }

  // So sofas can be grouped, and their shots looked up, by their appearance.
  claim result == (appearance(reveals, shown) == appearance(reveals, sold))

  (not reveals.size or shown.size == sold.size)
    and (not reveals.fabric or shown.fabric == sold.fabric)
    and (not reveals.legs or shown.legs == sold.legs)
}

// The features that a picture of `shown` gets wrong about `sold`.
pub fn mismatches(reveals: Reveals, shown: Variant, sold: Variant) -> List<Feature> {
  claim every feature: Feature {
    result.has(feature) == (reveals.has(feature) and shown.option(feature) != sold.option(feature))
  }

  claim result.is_empty() == is_accurate(reveals, shown, sold)

  Feature.all.filter(
    feature => reveals.has(feature) and shown.option(feature) != sold.option(feature)
  )
}

// A variant with its hidden features blanked, so that all which look alike share one value.
pub fn appearance(reveals: Reveals, variant: Variant) -> Variant {
  Variant {
    size: if reveals.size { variant.size } else { 0 },
    fabric: if reveals.fabric { variant.fabric } else { 0 },
    legs: if reveals.legs { variant.legs } else { 0 },
  }
}
