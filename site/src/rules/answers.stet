// Finds the arrangements that win a request. Most have others besides the one they were built from.
import ./pegs { Pegs }
import ./pieces { count_pieces }
import ./request { Request }

// Whether these pegs win. A request that says it has only one answer is taken at its word.
pub spec fn is_answer(request: Request, pegs: Pegs) -> Bool {
  pegs.rim == request.answer.rim
    and pegs.size() == request.answer.size()
    and pegs.has_all(request.answer.notches[..request.given])
    and count_pieces(pegs) == request.pieces
    and (not request.has_one_answer or request.answer.has_all(pegs.notches))
}

// An answer that has pegs in all these notches. It's the request's own wherever that will do.
pub fn answer_with(request: Request, notches: [Int]) -> Pegs? {
  claim match result {
    some(answer) => is_answer(request, answer) and answer.has_all(notches)
    none => every pegs: Pegs { not (is_answer(request, pegs) and pegs.has_all(notches)) }
  }

  claim if request.answer.has_all(notches) { result == request.answer }

  if request.answer.has_all(notches) { return request.answer }
  if request.has_one_answer { return none }
  var pegs = request.answer.first(request.given)
  for notch in notches {
    if not pegs.has(notch) and not pegs.plant(notch) { return none }
  }

  complete(request, pegs, 0)
}

// Tries each way to plant the rest of the pegs, in the notches from `from` on.
fn complete(request: Request, pegs: Pegs, from: Int) -> Pegs? {
  if pegs.size() > request.answer.size() { return none }
  if pegs.size() == request.answer.size() {
    return if count_pieces(pegs) == request.pieces { copy pegs } else { none }
  }

  if from >= pegs.rim.notches { return none }
  var more = copy pegs
  if more.plant(from) and complete(request, more, from + 1) is some(answer) { return answer }
  complete(request, pegs, from + 1)
}
