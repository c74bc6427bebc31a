// A simple drawing of a sofa in one camera view, with any mistakes ringed.
import ../rules/color { Color }
import ../rules/range { LegOption, LegShape, Sofa }
import ../rules/variant { Feature, Reveals }
import ./shapes { Figure, Foot, Framing, Pad }

// Where a view hides the fabric, the sofa is drawn in plain calico.
const calico = Color(0xe9e3d6)

pub view Sketch(sofa: Sofa, reveals: Reveals, wrong: [Feature] = []) {
  live framing = shapes.framing(reveals)
  live figure = shapes.figure(@framing, sofa.size)
  live color = if reveals.fabric { sofa.fabric.color } else { calico }
  live shown = reveals.features()

  <svg
    class="sketch"
    viewBox="0 0 240 150"
    role="img"
    aria-label={if @shown.is_empty() { "A sofa" } else { sofa.describe(@shown) }}
  >
    <Backdrop framing={@framing} figure={@figure}/>
    if reveals.legs {
      for i, foot in @figure.feet key i { <Leg legs={sofa.legs} foot={foot}/> }
    } else if not @figure.feet.is_empty() {
      <path class="rug" d="M14 103 H226 L250 138 H-10 Z"/>
    }
    <g
      class="cloth"
      data-weave={if reveals.fabric { sofa.fabric.weave.name } else { "none" }}
      style.color="rgb({@color.red} {@color.green} {@color.blue})"
    >
      for i, pad in @figure.pads key i {
        <Cushion pad={pad} zoom={if @framing == :swatch { 3 } else { 1 }}/>
      }
    </g>
    for feature in wrong key feature { <Mistake feature={feature} figure={@figure}/> }
  </svg>
}

view Backdrop(framing: Framing, figure: Figure) {
  <rect class="wall" width="240" height="150"/>
  <rect class="floor" y="104" width="240" height="46"/>
  if framing == :front {
    // The lamp is always the same, which gives the sofa's size a scale.
    <g class="prop">
      <path d="M218 36 V106 M210 106 H226"/>
      <path class="shade" d="M211 16 H225 L231 36 H205 Z"/>
    </g>
  }
  <ellipse
    class="shadow"
    cx={(figure.left + figure.right) / 2}
    cy="127"
    rx={(figure.right - figure.left) / 2}
    ry="5"
  />
}

// The weave is drawn over the color, and is `zoom` times as coarse.
view Cushion(pad: Pad, zoom: Int) {
  <g transform="rotate({pad.tilt} {pad.x} {pad.y + pad.height})">
    <rect
      class="pad {pad.tone.name}"
      x={pad.x}
      y={pad.y}
      width={pad.width}
      height={pad.height}
      rx={pad.radius}
    />
    <rect
      class="nap"
      transform="translate({pad.x} {pad.y}) scale({zoom})"
      width={F64(pad.width) / F64(zoom)}
      height={F64(pad.height) / F64(zoom)}
      rx={F64(pad.radius) / F64(zoom)}
    />
  </g>
}

table outline_of(shape: LegShape) -> Literal {
  :taper   => "M-3.2 0 H3.2 L1.3 14 H-1.3 Z"
  :hairpin => "M-4.4 0 L-1 13 Q0 15 1 13 L4.4 0 H3.1 L0 12.4 L-3.1 0 Z"
  :bun     => "M-4 0 H4 V2.5 Q7.5 4 7.5 8 Q7.5 12.5 3 14 H-3 Q-7.5 12.5 -7.5 8 Q-7.5 4 -4 2.5 Z"
  :block   => "M-5.5 0 H5.5 V14 H-5.5 Z"
}

view Leg(legs: LegOption, foot: Foot) {
  <path
    class="leg"
    data-shape={legs.shape.name}
    d={outline_of(legs.shape)}
    style.color="rgb({legs.color.red} {legs.color.green} {legs.color.blue})"
    transform="translate({foot.x} {foot.y}) scale({F64(foot.scale) / 10.0})"
  />
}

view Mistake(feature: Feature, figure: Figure) {
  <g class="mistake" data-feature={feature.name}>
    match feature {
      :size => <path d="M{figure.left} 22 v14 m0 -7 H{figure.right} m0 -7 v14"/>
      :fabric => <circle cx={figure.cloth.0} cy={figure.cloth.1} r="15"/>
      :legs => for i, foot in figure.feet key i {
        <circle cx={foot.x} cy={foot.y + foot.scale * 8 / 10} r={foot.scale + 2}/>
      }
    }
  </g>
}

// Every sketch takes its weaves from here, so the page draws this once.
pub view Weaves() {
  <svg class="weaves" aria-hidden="true">
    <defs>
      <linearGradient id="weave-velvet" x1="0" y1="0" x2="1" y2="1">
        <stop offset="0" stop-color="#fff" stop-opacity="0.2"/>
        <stop offset="0.45" stop-color="#000" stop-opacity="0.06"/>
        <stop offset="0.7" stop-color="#fff" stop-opacity="0.09"/>
        <stop offset="1" stop-color="#000" stop-opacity="0.2"/>
      </linearGradient>
      <radialGradient id="weave-leather" cx="0.35" cy="0.3" r="0.8">
        <stop offset="0" stop-color="#fff" stop-opacity="0.3"/>
        <stop offset="0.4" stop-color="#fff" stop-opacity="0.03"/>
        <stop offset="1" stop-color="#000" stop-opacity="0.22"/>
      </radialGradient>
      <pattern id="weave-linen" width="3" height="3" patternUnits="userSpaceOnUse">
        <path d="M0 1 H3" stroke="#fff" stroke-opacity="0.24" stroke-width="0.6"/>
        <path d="M1 0 V3" stroke="#000" stroke-opacity="0.1" stroke-width="0.6"/>
      </pattern>
      <pattern id="weave-boucle" width="6" height="6" patternUnits="userSpaceOnUse">
        <circle cx="1.5" cy="1.5" r="1.1" fill="#fff" fill-opacity="0.28"/>
        <circle
          cx="4.4"
          cy="4.2"
          r="1.1"
          fill="none"
          stroke="#000"
          stroke-opacity="0.16"
          stroke-width="0.6"
        />
        <circle cx="1.2" cy="4.8" r="0.6" fill="#000" fill-opacity="0.1"/>
      </pattern>
      <pattern id="weave-cord" width="4" height="4" patternUnits="userSpaceOnUse">
        <path d="M1 0 V4" stroke="#000" stroke-opacity="0.2"/>
        <path d="M2.6 0 V4" stroke="#fff" stroke-opacity="0.12"/>
      </pattern>
      <pattern id="weave-check" width="14" height="14" patternUnits="userSpaceOnUse">
        <path d="M0 4 H14 M4 0 V14" stroke="#000" stroke-opacity="0.18" stroke-width="5"/>
        <path d="M0 11 H14 M11 0 V14" stroke="#fff" stroke-opacity="0.35" stroke-width="0.7"/>
      </pattern>
    </defs>
  </svg>
}
