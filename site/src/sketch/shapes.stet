// Where the parts of a sofa go in a sketch, which is 240 wide and 150 high.
import ../rules/range { SizeOption }
import ../rules/variant { Reveals }

// A sketch shows just the features that its view reveals, so those decide how it's framed.
pub type Framing = front | side | swatch | foot

pub fn framing(reveals: Reveals) -> Framing {
  if reveals.size { return :front }
  if reveals.fabric == reveals.legs { return :side }
  if reveals.fabric { :swatch } else { :foot }
}

pub type Tone = shaded | plain | lit

// An upholstered part. It leans by `tilt` degrees about its bottom left corner.
pub data Pad { x: Int, y: Int, width: Int, height: Int, radius: Int, tone: Tone, tilt: Int = 0 }

// A leg hangs from this point. At a scale of 10 it's 14 high.
pub data Foot { x: Int, y: Int, scale: Int }

// The pads are in order from the back to the front, and `cloth` is a point that's on the fabric.
pub data Figure { pads: List<Pad>, feet: List<Foot>, left: Int, right: Int, cloth: (Int, Int) }

pub fn figure(framing: Framing, size: SizeOption) -> Figure {
  match framing {
    :front => from_the_front(size)
    :side => from_the_side()
    :swatch => close_to_the_cloth()
    :foot => close_to_a_leg()
  }
}

fn pad(x: Int, y: Int, width: Int, height: Int, radius: Int, tone: Tone) -> Pad {
  Pad { x, y, width, height, radius, tone }
}

fn from_the_front(size: SizeOption) -> Figure {
  seat = [64, 50, 48, 44, 38][size.seats - 1]
  (arm, inside) = (16, seat * size.seats)
  left = 120 - inside / 2
  right = left + inside
  var pads: List<Pad> = [
    pad(left - 8, 52, inside + 16, 50, 8, :shaded),
    pad(left - 4, 96, inside + 8, 16, 3, :shaded),
  ]
  for n in 0..size.seats { pads.push(pad(left + n * seat, 44, seat, 42, 9, :plain)) }
  for n in 0..size.seats { pads.push(pad(left + n * seat, 82, seat, 17, 6, :lit)) }
  for x in [left - arm, right] { pads.push(pad(x, 66, arm, 46, 7, :plain)) }
  var feet: List<Foot> = [
    Foot { x: left - 4, y: 111, scale: 10 },
    Foot { x: right + 4, y: 111, scale: 10 },
  ]
  if size.has_chaise {
    pads.push(pad(right - seat - 2, 104, seat + 6, 16, 3, :shaded))
    pads.push(pad(right - seat - 3, 82, seat + 8, 28, 8, :lit))
    feet.push(Foot { x: right - seat + 6, y: 119, scale: 10 })
    feet.push(Foot { x: right - 6, y: 119, scale: 10 })
  }

  Figure { pads, feet, left: left - arm, right: right + arm, cloth: (left + seat / 2, 64) }
}

fn from_the_side() -> Figure {
  Figure {
    pads: [
      Pad { ..pad(82, 24, 26, 60, 12, :lit), tilt: -12 },
      Pad { ..pad(64, 28, 22, 76, 8, :shaded), tilt: -7 },
      pad(100, 70, 84, 20, 9, :lit),
      pad(66, 86, 114, 19, 4, :shaded),
      pad(68, 56, 102, 49, 11, :plain),
    ],
    feet: [Foot { x: 82, y: 103, scale: 17 }, Foot { x: 162, y: 103, scale: 17 }],
    left: 56,
    right: 184,
    cloth: (120, 79),
  }
}

fn close_to_the_cloth() -> Figure {
  Figure {
    pads: [
      pad(-9, -9, 260, 170, 0, :shaded), pad(-30, -40, 196, 150, 26, :plain),
      pad(168, -40, 120, 150, 26, :plain), pad(-30, 104, 320, 90, 20, :lit),
    ],
    feet: [],
    left: 0,
    right: 240,
    cloth: (84, 54),
  }
}

fn close_to_a_leg() -> Figure {
  Figure {
    pads: [pad(-20, -20, 200, 76, 14, :plain)],
    feet: [Foot { x: 124, y: 53, scale: 52 }],
    left: 0,
    right: 180,
    cloth: (60, 24),
  }
}
