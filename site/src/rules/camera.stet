// Camera views, and the shots that are taken in them.
import json { Json }
import ./variant { Reveals, Variant, is_accurate }

// Nothing in a studio day can take longer than the day.
pub const minutes_in_a_day = 24 * 60

pub type ShotMinutes = Int where 1 <= it <= minutes_in_a_day, "Enter from 1 to 1,440 minutes."

pub table Lighting | label: Str {
  daylight         | "Daylight"
  softbox          | "Softbox"
  raking           | "Raking light"
  spot             | "Spotlight"
}

pub Lighting is Json

// Every listing shows one picture in each camera view.
pub data Camera is Json {
  key id: Int,
  name: Text,
  reveals: Reveals,
  lighting: Lighting,
  minutes: ShotMinutes,
}

// One sofa in one camera view, whether it has been photographed or is only proposed.
pub data Shot is Json { variant: Variant, camera: Int }

// Whether a listing for `sold` could use this shot in that view without misleading anyone.
pub fn Shot.suits(self, camera: Camera, sold: Variant) -> Bool {
  @camera == camera.id and is_accurate(camera.reveals, @variant, sold)
}

// Whether these shots can give a listing an accurate picture in every view.
pub fn is_shown_truly(sold: Variant, cameras: [Camera], shots: [Shot]) -> Bool {
  // Most other claims lean on this function, so here it's spelled out without any helper.
  claim result == every camera in cameras {
    any shot in shots {
      shot.camera == camera.id
        and (if camera.reveals.size { shot.variant.size == sold.size })
        and (if camera.reveals.fabric { shot.variant.fabric == sold.fabric })
        and (if camera.reveals.legs { shot.variant.legs == sold.legs })
    }
  }

  cameras.all(camera => shots.any(shot => shot.suits(camera, sold)))
}

// Whichever pictures listings switch to, a new shot never spoils one that was accurate. No other
// proof relies on this. It's a promise of its own, which README.md makes.
pub proof fn new_shots_do_no_harm(sold: Variant, cameras: [Camera], before: [Shot], after: [Shot]) {
  require every shot in before { after.has(shot) }
  claim if is_shown_truly(sold, cameras, before) { is_shown_truly(sold, cameras, after) }
}
