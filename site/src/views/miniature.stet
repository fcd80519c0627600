// Small pictures of windows.
import ../drawing/colors { Scheme }
import ../drawing/geometry { notch_point, outline }
import ../drawing/panes { cut_panes }
import ../rules/pegs { Pegs }
import ../rules/pieces { lines_of }
import ./glass { StainedPanes }

// A window that has no scheme is drawn in plain glass.
pub view Miniature(pegs: Pegs, scheme: Scheme?) {
  <Frame pegs={pegs} is_lit={scheme is not none}>
    if scheme is some(colors) { <StainedPanes panes={cut_panes(pegs)} scheme={colors}/> }
  </Frame>
}

// The lead and the stone, over whatever glass the children draw.
pub view Frame(pegs: Pegs, is_lit: Bool, children: view()) {
  <svg class="miniature" class.lit={is_lit} viewBox="-108 -108 216 216" aria-hidden="true">
    <circle class="backing" r="106"/>
    children()
    <path class="leading" d={leading(pegs)} stroke-width={14.0 / F64(pegs.size() + 2)}/>
    <circle class="leading" r="100" stroke-width="2"/>
  </svg>
}

fn leading(pegs: Pegs) -> Text {
  lines_of(pegs)
    .map(line => outline([notch_point(pegs.rim, line.from), notch_point(pegs.rim, line.to)]))
    .join("")
}
