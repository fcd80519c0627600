// The circle that's being played, with its rim, pegs and marker.
import ../drawing/geometry { Segment, notch_point }
import ../drawing/panes { cut_panes }
import ../game
import ../rules/pieces { lines_of }
import ../rules/rim { Rim }
import ./glass { FrostedPanes, StainedPanes }

pub view Wheel() {
  live panes = cut_panes(game.pegs)

  <svg
    class="wheel"
    class.finished={game.stage == :won}
    class.dense={game.pegs.size() > 8}
    viewBox="-128 -128 256 256"
    role="img"
    aria-label="A circle with {game.pegs.size().with_noun("peg", "pegs")}"
    on.pointerdown={if event.button == 0 { game.plant() }}
  >
    <Stonework rim={game.pegs.rim}/>
    if game.stage == :won {
      <StainedPanes panes={@panes} scheme={game.scheme} blooms={true}/>
      <circle class="lead" r="100"/>
    } else {
      <FrostedPanes panes={@panes}/>
    }
    if game.stage == :planting { <Preview/> }
    for line in lines_of(game.pegs) key (line.from, line.to) {
      <Stroke class="line" segment={Segment(game.pegs.rim, line)}/>
    }
    for i, notch in game.pegs.notches key notch {
      at = notch_point(game.pegs.rim, notch)
      <circle class="peg" class.given={i < game.round.request.given} cx={at.x} cy={at.y} r="3.4"/>
    }
    if game.stage == :planting { <Pointer/> }
  </svg>
}

view Stonework(rim: Rim) {
  <circle class="stone" r="114"/>
  <circle class="plain-glass" r="100"/>
  for notch in 0..rim.notches {
    <g transform="rotate({degrees(rim, notch)})">
      <path class="joint" d="M0 -100V-114" transform="rotate({degrees(rim, 1) / 2.0})"/>
      <path
        class="notch"
        class.lit={game.stage == :planting and notch == game.marker.notch}
        d="M-2.2 -100V-107a2.2 2.2 0 0 1 4.4 0V-100Z"
      />
    </g>
  }
}

// The lines that a press would add.
view Preview() {
  if not game.pegs.has(game.marker.notch) {
    from = notch_point(game.marker.rim, game.marker.notch)
    for notch in game.pegs.notches {
      <Stroke class="preview" segment={Segment { from, to: notch_point(game.pegs.rim, notch) }}/>
    }
  }
}

// The marker jumps and doesn't glide, so a peg always goes where the marker is seen to be.
view Pointer() {
  <g
    class="marker"
    class.blocked={game.pegs.has(game.marker.notch)}
    transform="rotate({degrees(game.marker.rim, game.marker.notch)})"
  >
    <circle class="halo" cy="-100" r="9"/>
    <circle class="sight" cy="-100" r="5.5"/>
    <path d="M0 -113.5L-6 -124H6Z"/>
  </g>
}

view Stroke(segment: Segment, ...line) {
  <line x1={segment.from.x} y1={segment.from.y} x2={segment.to.x} y2={segment.to.y} .../>
}

fn degrees(rim: Rim, notch: Int) -> F64 { F64(notch * 360 / rim.notches) }
