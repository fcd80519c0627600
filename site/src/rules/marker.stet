// The marker that steps round the rim, and shows where a press will plant a peg.
import json { Json }
import ./rim { Rim }

// `step_time` is how long the marker rests at each notch. By hand, it rests until it's moved.
pub table Pace | title: Str | step_time: Duration? {
  by_hand      | "By hand"  | none
  slow         | "Slow"     | 650ms
  brisk        | "Brisk"    | 360ms
  fast         | "Fast"     | 190ms
}

Pace is Json

pub table Direction | step: Int {
  clockwise         | 1
  counterclockwise  | -1
}

pub type Marker { pub readonly rim: Rim, pub readonly notch: Int, pub direction: Direction }
  // The marker is always at a notch, and never between two.
  claim @rim.has(@notch)

pub fn Marker.new(rim: Rim) -> Marker { Marker { rim, notch: 0, direction: :clockwise } }

pub fn Marker.advance(edit self) {
  // It never skips a notch.
  claim @direction == old @direction and @rim == old @rim
  claim match @direction {
    :clockwise => @notch == if old @notch == @rim.notches - 1 { 0 } else { old @notch + 1 }
    :counterclockwise => @notch == if old @notch == 0 { @rim.notches - 1 } else { old @notch - 1 }
  }

  @notch = @rim.wrap(@notch + @direction.step)
}

pub fn Marker.move_to(edit self, notch: Int) {
  claim if @rim.has(notch) { identical(self, Marker { ..old self, notch }) }

  @notch = @rim.wrap(notch)
}
