// Small values that the rules' tests share.
import ./camera { Camera, Shot }
import ./variant { Reveals, Variant }

pub const front = Camera {
  id: 1,
  name: "Front",
  reveals: Reveals { size: true, fabric: true },
  lighting: :daylight,
  minutes: 10,
}

pub const side = Camera {
  id: 2,
  name: "Side",
  reveals: Reveals { fabric: true, legs: true },
  lighting: :softbox,
  minutes: 5,
}

pub const close_up = Camera {
  id: 3,
  name: "Close-up",
  reveals: Reveals { fabric: true },
  lighting: :raking,
  minutes: 2,
}

pub fn sofa(size: Int, fabric: Int, legs: Int) -> Variant { Variant { size, fabric, legs } }

pub fn shot(variant: Variant, camera: Camera) -> Shot { Shot { variant, camera: camera.id } }

// There are few of these, so that generated sofas often look alike.
pub type Few = Int where 0 <= it <= 2
pub data SmallSofa { size: Few, fabric: Few, legs: Few }

pub fn SmallSofa.variant(self) -> Variant { sofa(@size, @fabric, @legs) }
