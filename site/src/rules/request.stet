// A total for the player to reach.
import ./pegs { Pegs }
import ./pieces { count_pieces, pieces_of }

// A round starts with the first `given` pegs of the answer already planted. If it
// `has_one_answer`, no other is searched for.
pub type Request {
  pub readonly answer: Pegs,
  pub readonly given: Size,
  pub readonly pieces: Int,
  pub readonly has_one_answer: Bool,
}
  // Every request comes from an arrangement that has been built and counted.
  claim @pieces == count_pieces(@answer) and @pieces == pieces_of(@answer)
  // There's always a peg left to plant.
  claim @given < @answer.size()

pub fn Request.new(answer: Pegs, given: Size, has_one_answer: Bool = false) -> Request {
  require given < answer.size()
  claim result.answer == answer and result.given == given
  claim result.has_one_answer == has_one_answer

  Request { answer, given, pieces: count_pieces(answer), has_one_answer }
}

// The notches of the answer that the player has to find.
pub fn Request.missing(self) -> List<Int> { @answer.notches[@given..] }
