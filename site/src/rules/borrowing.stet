// Which picture each listing borrows from its relatives.
import ./camera { Camera, Shot, is_shown_truly }
import ./variant { Variant, is_accurate, mismatches }

// The ids of the groups that hold a row of the outline, from the top down, and then its own.
pub type Trail = List<Int>

// An existing shot, and where in the outline it's attached.
pub data Picture { shot: Shot, owner: Int, trail: Trail }

pub table Verdict | label: Str {
  accurate        | "Accurate"
  misleading      | "Misleading"
  missing         | "No picture"
}

// The steps of a walk that climbs from one row until it's `depth` rows below the top, and then goes
// down to the other. It's none if they aren't both under the row where it turns.
spec fn steps_turning_at(depth: Int, from: [Int], to: [Int]) -> Int? {
  if not (0 <= depth <= min(from.size, to.size) and from[..depth] == to[..depth]) { return none }
  from[depth..].size + to[depth..].size
}

// The number of steps up and then down the outline from one row to another.
pub fn distance(from: [Int], to: [Int]) -> Int {
  claim result >= 0
  claim (result == 0) == (from == to)

  // Some walk takes just that many steps, and none takes fewer.
  claim any depth in 0..=from.size { steps_turning_at(depth, from, to) == result }
  claim every depth in 0..=from.size {
    if steps_turning_at(depth, from, to) is some(steps) { result <= steps }
  }

  from.size + to.size - 2 * from.common_prefix(to).size
}

// The position of the picture that a listing shows in one view. It's the nearest accurate one, or
// failing that the nearest in that view. Of two that are as near, it's the one with fewer mistakes.
pub fn borrow(sold: Variant, trail: [Int], camera: Camera, pictures: [Picture]) -> Int? {
  claim (result is none) == every picture in pictures { picture.shot.camera != camera.id }
  claim if result is some(at) {
    0 <= at < pictures.size and pictures[at].shot.camera == camera.id
  }

  // Nobody is shown a misleading picture while an accurate one exists.
  claim if result is some(at) {
    pictures[at].shot.suits(camera, sold) == pictures.any(it => it.shot.suits(camera, sold))
  }

  // No picture that's as suitable is nearer.
  claim if result is some(at) {
    every other in pictures {
      if other.shot.camera == camera.id
          and other.shot.suits(camera, sold) == pictures[at].shot.suits(camera, sold) {
        distance(trail, pictures[at].trail) <= distance(trail, other.trail)
      }
    }
  }

  best = try pictures.find_min_by(picture => rank(picture, sold, trail, camera))
  if pictures[best].shot.camera == camera.id { best } else { none }
}

// A picture with a lower rank is a better one to borrow.
fn rank(picture: Picture, sold: Variant, trail: [Int], camera: Camera) -> (Int, Int, Int) {
  if picture.shot.camera != camera.id { return (2, 0, 0) }
  steps = distance(trail, picture.trail)
  if picture.shot.suits(camera, sold) { return (0, steps, 0) }
  (1, steps, mismatches(camera.reveals, picture.shot.variant, sold).size)
}

// What a listing shows in one view.
pub data Showing { verdict: Verdict, picture: Picture? }

pub fn showing(sold: Variant, trail: [Int], camera: Camera, pictures: [Picture]) -> Showing {
  claim (result.verdict == :accurate) == pictures.any(it => it.shot.suits(camera, sold))
  claim result.picture == borrow(sold, trail, camera, pictures).map(at => pictures[at])
  claim (result.verdict == :missing) == (result.picture is none)

  // The verdict is about the very picture that's shown.
  claim if result.picture is some(picture) {
    picture.shot.camera == camera.id
      and (result.verdict == :accurate) == is_accurate(camera.reveals, picture.shot.variant, sold)
  }

  at = borrow(sold, trail, camera, pictures)
    else return Showing { verdict: :missing, picture: none }
  verdict: Verdict = if pictures[at].shot.suits(camera, sold) { :accurate } else { :misleading }
  Showing { verdict, picture: pictures[at] }
}

// What a listing shows in each view, and the verdict on it as a whole.
pub data Gallery { showings: List<Showing>, verdict: Verdict }

pub fn gallery(sold: Variant, trail: [Int], cameras: [Camera], pictures: [Picture]) -> Gallery {
  claim result.showings == cameras.map(camera => showing(sold, trail, camera, pictures))
  claim (result.verdict == :accurate) == is_shown_truly(sold, cameras, pictures.map(it => it.shot))
  claim (result.verdict == :misleading) == result.showings.any(it => it.verdict == :misleading)

  showings = cameras.map(camera => showing(sold, trail, camera, pictures))
  Gallery { verdict: overall(showings), showings }
}

// The position of the first view that has the same verdict as the whole listing.
pub fn Gallery.telling_view(self) -> Int {
  @showings.find_where(it => it.verdict == @verdict) else panic("a catalog has a camera view")
}

// A wrong picture does more harm than a gap, so it's what a listing with both is known for.
fn overall(showings: [Showing]) -> Verdict {
  if showings.any(it => it.verdict == :misleading) { return :misleading }
  if showings.any(it => it.verdict == :missing) { :missing } else { :accurate }
}
