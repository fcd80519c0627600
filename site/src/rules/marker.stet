// The marker that steps round the rim, and shows where a press will plant a peg.
import ./rim { Rim }

pub table Heading  | step: Int {
  clockwise        | 1
  counterclockwise | -1
}

pub type Marker { pub readonly rim: Rim, pub readonly notch: Int, pub heading: Heading }
  // The marker is always at a notch, and never between two.
  claim @rim.has(@notch)

pub fn Marker.new(rim: Rim) -> Marker { Marker { rim, notch: 0, heading: :clockwise } }

pub fn Marker.advance(edit self) {
  // It never skips a notch.
  claim @heading == old @heading and @rim == old @rim
  claim match @heading {
    :clockwise => @notch == if old @notch == @rim.notches - 1 { 0 } else { old @notch + 1 }
    :counterclockwise => @notch == if old @notch == 0 { @rim.notches - 1 } else { old @notch - 1 }
  }

  @notch = @rim.wrap(@notch + @heading.step)
}
