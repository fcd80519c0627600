// The pegs that stand on a rim.
import json { Json }
import ./rim { Rim }

// `notches` is in the order of planting.
pub type Pegs { pub readonly rim: Rim, pub readonly notches: List<Int> }
  claim every notch in @notches { @rim.has(notch) }
  // A notch can hold only one peg.
  // allow(slow-guard): a saved list of more than thirty notches soon repeats one.
  claim every later in 0..@notches.size {
    every earlier in 0..later { @notches[earlier] != @notches[later] }
  }

pub Pegs is Json

pub fn Pegs.new(rim: Rim) -> Pegs { Pegs { rim, notches: [] } }

// This is none if a notch is repeated, or isn't on the rim.
pub fn Pegs.at(rim: Rim, notches: [Int]) -> Pegs? {
  claim if result is some(pegs) { pegs.rim == rim and pegs.notches == notches }
  claim (result is not none)
    == every i, notch in notches { rim.has(notch) and not notches[..i].has(notch) }

  var pegs = Pegs(rim)
  for notch in notches {
    if not pegs.plant(notch) { return none }
  }

  pegs
}

pub fn Pegs.size(self) -> Int {
  claim result == @notches.size and result <= @rim.notches

  proof pigeonhole_in_range(@notches, notch => notch, 0, @rim.notches)
  @notches.size
}

pub fn Pegs.has(self, notch: Int) -> Bool { @notches.has(notch) }

pub fn Pegs.has_all(self, notches: [Int]) -> Bool {
  claim result == every notch in notches { @notches.has(notch) }

  notches.all(notch => @has(notch))
}

// Returns false if the notch is taken, or isn't on the rim.
pub fn Pegs.plant(edit self, notch: Int) -> Bool {
  claim result == (@rim.has(notch) and not old @has(notch))
  claim @rim == old @rim
  claim @notches == if result { old @notches + [notch] } else { old @notches }

  if not @rim.has(notch) or @has(notch) { return false }
  @notches.push(notch)
  true
}

// The pegs as they stood when only `count` had been planted.
pub fn Pegs.first(self, count: Size) -> Pegs {
  claim result.rim == @rim and result.notches == @notches[..min(count, @size())]

  Pegs { rim: @rim, notches: @notches[..min(count, @size())] }
}

// The notches that have pegs, in order round the rim.
pub fn Pegs.clockwise(self) -> List<Int> { @notches.sorted() }
