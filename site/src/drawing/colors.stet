// Chooses the glass for each pane of a finished window.
import ../rules/shared { Layout }
import ./panes { Pane }

// A pane shades from `light` in its middle to `dark` at its edges.
pub table Glass | light: Literal | dark: Literal {
  cobalt        | "#4f8df7"      | "#16308f"
  sky           | "#9fdcfb"      | "#2f86d1"
  teal          | "#4fdccb"      | "#0b6f7c"
  emerald       | "#55d685"      | "#0c6b3d"
  violet        | "#b183f5"      | "#4d1f9c"
  plum          | "#d867c0"      | "#681a68"
  ruby          | "#ff5d68"      | "#99102e"
  rose          | "#ffb1c4"      | "#d9487c"
  flame         | "#ffa552"      | "#d1440f"
  amber         | "#ffe27d"      | "#e39710"
  lime          | "#e2f58a"      | "#79ad24"
  pearl         | "#fffbea"      | "#dcc690"
}

pub data Scheme { deep: [Glass; 3], bright: [Glass; 3] }

const schemes: List<Scheme> = [
  Scheme { deep: [:cobalt, :violet, :teal], bright: [:amber, :ruby, :sky] },
  Scheme { deep: [:ruby, :cobalt, :emerald], bright: [:amber, :sky, :pearl] },
  Scheme { deep: [:emerald, :teal, :cobalt], bright: [:lime, :amber, :flame] },
  Scheme { deep: [:plum, :violet, :cobalt], bright: [:rose, :amber, :sky] },
  Scheme { deep: [:ruby, :plum, :violet], bright: [:flame, :amber, :pearl] },
  Scheme { deep: [:teal, :cobalt, :violet], bright: [:sky, :pearl, :flame] },
]

// The schemes take turns, so any number has one.
pub fn scheme_for(number: Int) -> Scheme { schemes[number.floor_mod(schemes.size)] }

// A shared puzzle has the same colors for everyone.
pub fn shared_scheme(layout: Layout) -> Scheme { scheme_for(layout.given.sum()) }

// Deep and bright glass alternate from the center out. Nothing here depends on which way a pane
// faces, so a window's colors have all the symmetry that its pegs have.
pub fn Scheme.glass_for(self, pane: Pane) -> Glass {
  choices = if pane.depth % 2 == 0 { @deep } else { @bright }
  choices[(pane.depth / 2 + pane.corners.size).floor_mod(choices.size)]
}
