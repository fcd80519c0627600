// Finds the arrangements that win a request. Many have others besides the one they were built from.
import ./pegs { Pegs }
import ./pieces { count_pieces, pieces_of }
import ./request { Request }

// Whether these pegs win. A request that says it has only one answer is taken at its word.
pub spec fn is_answer(request: Request, pegs: Pegs) -> Bool {
  pegs.rim == request.answer.rim
    and pegs.size() == request.answer.size()
    and pegs.has_all(request.answer.notches[..request.given])
    and pieces_of(pegs) == request.pieces
    and (not request.has_one_answer or request.answer.has_all(pegs.notches))
}

// An answer that has pegs in all these notches. It's the request's own wherever that will do.
pub fn answer_with(request: Request, notches: [Int]) -> Pegs? {
  claim match result {
    some(answer) => is_answer(request, answer) and answer.has_all(notches)
    none => every pegs: Pegs { not (is_answer(request, pegs) and pegs.has_all(notches)) }
  }

  claim if request.answer.has_all(notches) { result == request.answer }

  if request.answer.has_all(notches) { return request.answer }
  if request.has_one_answer { return none }
  var pegs = request.answer.first(request.given)
  for i, notch in notches {
    invariant every other: Int {
      pegs.has(other)
        == (request.answer.notches[..request.given].has(other) or notches[..i].has(other))
    }

    if not pegs.has(notch) and not pegs.plant(notch) { return none }
  }

  complete(request, pegs, 0)
}

spec fn completes(request: Request, pegs: Pegs, answer: Pegs) -> Bool {
  answer.rim == pegs.rim
    and answer.size() == request.answer.size()
    and answer.has_all(pegs.notches)
    and pieces_of(answer) == request.pieces
}

// Tries each way to plant the rest of the pegs, in the notches from `from` on.
fn complete(request: Request, pegs: Pegs, from: Int) -> Pegs? {
  claim match result {
    some(answer) => completes(request, pegs, answer)
    none => every answer: Pegs {
      if completes(request, pegs, answer) {
        any notch in answer.notches { notch < from and not pegs.has(notch) }
      }
    }
  }

  prove every answer: Pegs {
    if completes(request, pegs, answer) {
      pegs.size() <= answer.size()
        and if pegs.size() == answer.size() {
          pieces_of(pegs) == request.pieces
        } else {
          not pegs.has_all(answer.notches)
        }
    }
  } by {
    if completes(request, pegs, answer) {
      among(pegs, answer)
      if pegs.has_all(answer.notches) { among(answer, pegs) }
    }
  }

  if pegs.size() > request.answer.size() { return none }
  if pegs.size() == request.answer.size() {
    return if count_pieces(pegs) == request.pieces { copy pegs } else { none }
  }

  if from >= pegs.rim.notches { return none }
  var more = copy pegs
  if more.plant(from) and complete(request, more, from + 1) is some(answer) { return answer }
  complete(request, pegs, from + 1)
}

// Pegs that are among as many others are the same arrangement, in whatever order they were planted.
pub proof fn among(pegs: Pegs, others: Pegs) {
  require pegs.rim == others.rim, others.has_all(pegs.notches)
  claim pegs.size() <= others.size()
  claim if pegs.size() == others.size() { pieces_of(pegs) == pieces_of(others) }

  pigeonhole(pegs.notches, notch => notch, others.notches)
  if pegs.size() == others.size() {
    prove every notch: Int { pegs.notches.has(notch) == others.notches.has(notch) }
    prove is_permutation(pegs.notches, others.notches)
    prove pegs.notches.sorted() == others.notches.sorted()
  }
}
