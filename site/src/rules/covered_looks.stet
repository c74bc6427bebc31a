// The appearances that the shots cover in each view. Searching the shots for each sofa would take
// seconds in a large range, and this answers with one lookup.
import ./camera { Camera, Shot, is_shown_truly }
import ./variant { Reveals, Variant, appearance }

// How a sofa looks in one view.
data Look { camera: Int, reveals: Reveals, appearance: Variant }

fn look(sofa: Variant, camera: Camera) -> Look {
  Look { camera: camera.id, reveals: camera.reveals, appearance: appearance(camera.reveals, sofa) }
}

pub type CoveredLooks { looks: Set<Look> }

pub fn CoveredLooks.new(cameras: [Camera], shots: [Shot]) -> CoveredLooks {
  claim every camera in cameras {
    every sold: Variant {
      result.has(sold, camera) == shots.any(it => it.suits(camera, sold))
    }
  }

  claim every sold: Variant {
    result.has_every_view(sold, cameras) == is_shown_truly(sold, cameras, shots)
  }

  looks = cameras.flat_map(
    camera => shots.filter(it => it.camera == camera.id).map(it => look(it.variant, camera))
  )
  CoveredLooks { looks: Set.of(looks) }
}

// Whether some shot is accurate for this sofa in this view.
pub fn CoveredLooks.has(self, sold: Variant, camera: Camera) -> Bool {
  @looks.has(look(sold, camera))
}

pub fn CoveredLooks.has_every_view(self, sold: Variant, cameras: [Camera]) -> Bool {
  cameras.all(camera => @has(sold, camera))
}
