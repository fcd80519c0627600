// Stained glass, for the wheel and for any smaller picture of a window.
import ../drawing/colors { Glass, Scheme }
import ../drawing/geometry { Point, Segment, outline }
import ../drawing/panes { Pane }

// The page draws this once, and every window takes its colors from it.
pub view GlassStock() {
  <svg class="stock" aria-hidden="true">
    for glass in Glass.all {
      <radialGradient id="glass-{Int(glass)}" cx="0.45" cy="0.42" r="0.7">
        <stop offset="0" stop-color={glass.light}/>
        <stop offset="1" stop-color={glass.dark}/>
      </radialGradient>
    }
  </svg>
}

// With `blooms`, the color spreads from the center out.
pub view StainedPanes(panes: [Pane], scheme: Scheme, blooms: Bool = false) {
  <g class="stained" class.blooms={blooms}>
    for i, pane in panes key i {
      <path
        class="pane"
        d={outline(pane.corners)}
        fill="url(#glass-{Int(scheme.glass_for(pane))})"
        style.animation-delay="{bloom_delay(pane)}ms"
      />
    }
  </g>
}

// A window that isn't finished is frosted in alternate panes, so that its pieces stand apart.
pub view FrostedPanes(panes: [Pane]) {
  frosted = panes.filter(pane => pane.depth % 2 == 1)

  <path class="frost" d={frosted.map(pane => outline(pane.corners)).join("")}/>
}

pub view Stroke(segment: Segment, ...line) {
  <line x1={segment.from.x} y1={segment.from.y} x2={segment.to.x} y2={segment.to.y} .../>
}

fn bloom_delay(pane: Pane) -> Int {
  (pane.middle().distance_to(Point { x: 0.0, y: 0.0 }) * 7.0).to_int_clamped()
}
