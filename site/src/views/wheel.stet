// The circle that's being played, with its rim, pegs and marker.
import ../drawing/geometry { Point, Segment, nearest_notch, notch_point }
import ../game
import ../guards
import ../rules/pieces { Meeting, lines_of }
import ../rules/rim { Rim }
import ./glass { FrostedPanes, StainedPanes, Stroke }

const most_labels = 3

pub view Wheel() {
  <svg
    class="wheel"
    class.finished={game.stage == :won}
    class.dense={game.pegs.size() > 8}
    viewBox="-128 -128 256 256"
    role="img"
    aria-label={description()}
    on.pointerdown={press(event)}
    on.pointermove={follow(event)}
  >
    <Stonework
      rim={game.pegs.rim}
      lit={if game.stage == :planting { game.marker.notch } else { none }}
    />
    if game.stage == :won {
      <StainedPanes panes={game.panes} scheme={game.scheme} blooms={true}/>
      <circle class="lead" r="100"/>
    } else {
      <FrostedPanes panes={game.panes}/>
    }
    if game.stage == :planting { <Preview/> }
    for line in lines_of(game.pegs) key (line.from, line.to) {
      <Stroke class="line" segment={Segment(game.pegs.rim, line)}/>
    }
    for meeting in game.meetings key meeting.lines { <Jewel meeting={meeting}/> }
    if game.near_miss is some(sliver) {
      <circle class="near-miss" cx={sliver.pane.middle().x} cy={sliver.pane.middle().y} r="4"/>
    }
    if game.stage != :won {
      for notch in game.rings {
        at = notch_point(game.pegs.rim, notch)
        <circle class="hint" cx={at.x} cy={at.y} r="7"/>
      }
    }
    for i, notch in game.pegs.notches key notch {
      at = notch_point(game.pegs.rim, notch)
      <circle class="peg" class.given={i < game.given} cx={at.x} cy={at.y} r="3.4"/>
    }
    if game.stage == :planting { <Pointer/> }
  </svg>
}

fn description() -> Text {
  rings = if game.open_rings.is_empty() { "" } else { " Rings: {listed(game.open_rings)}." }
  "A circle of {game.pegs.rim.notches} notches. Pegs: {listed(game.pegs.notches)}.{rings}"
}

// People count notches from 1.
fn listed(notches: [Int]) -> Text {
  if notches.is_empty() { "none" } else { notches.sorted().map(notch => "{notch + 1}").join(", ") }
}

fn press(event: PointerEvent) {
  if event.button != 0 { return }
  guards.hold_scroll()
  follow(event)
  game.plant()
}

fn follow(event: PointerEvent) {
  from_center = Point { x: event.x - event.width / 2.0, y: event.y - event.height / 2.0 }
  game.point_at(nearest_notch(game.pegs.rim, from_center))
}

pub view Stonework(rim: Rim, lit: Int? = none) {
  <circle class="stone" r="114"/>
  <circle class="plain-glass" r="100"/>
  for notch in 0..rim.notches {
    <g transform="rotate({degrees(rim, notch)})">
      <path class="joint" d="M0 -100V-114" transform="rotate({degrees(rim, 1) / 2.0})"/>
      <path class="notch" class.lit={notch == lit} d="M-2.2 -100V-107a2.2 2.2 0 0 1 4.4 0V-100Z"/>
    </g>
  }
}

// Marks a point where lines meet, and says what it costs while there's room to.
view Jewel(meeting: Meeting) {
  rim = game.pegs.rim
  at = Segment(rim, meeting.lines[0]).crossing(Segment(rim, meeting.lines[1]))

  <circle class="jewel" cx={at.x} cy={at.y} r={F64(meeting.lines.size) * 0.3 + 0.6}/>
  if game.stage != :won and (game.meetings.size <= most_labels or meeting.cost() > 1) {
    <text class="cost" x={at.x} y={at.y - 3.5}>"−{meeting.cost()}"</text>
  }
}

// The lines that a press would add.
view Preview() {
  if not game.pegs.has(game.marker.notch) {
    from = notch_point(game.marker.rim, game.marker.notch)
    for notch in game.pegs.notches {
      <Stroke class="preview" segment={Segment { from, to: notch_point(game.pegs.rim, notch) }}/>
    }
  }
}

// The marker jumps and doesn't glide, so a peg always goes where the marker is seen to be.
view Pointer() {
  <g
    class="marker"
    class.blocked={game.pegs.has(game.marker.notch)}
    transform="rotate({degrees(game.marker.rim, game.marker.notch)})"
  >
    <circle class="halo" cy="-100" r="9"/>
    <circle class="sight" cy="-100" r="5.5"/>
    <path d="M0 -113.5L-6 -124H6Z"/>
  </g>
}

fn degrees(rim: Rim, notch: Int) -> F64 { F64(notch * 360 / rim.notches) }
