// The puzzles that are waiting in the maker, one for each rim.
import ./draft { Draft }
import ./pieces { count_pieces, pieces_of }
import ./rim { Rim }

// The total and the words are as they were typed.
pub data Form { draft: Draft, total: Text, title: Text = "", clue: Text = "" }

pub type Waiting { forms: Map<Rim, Form> = Map() }
  claim every rim, form in @forms { form.draft.pegs.rim == rim }

pub fn Waiting.new() -> Waiting { Waiting {} }

pub fn Waiting.form(self, rim: Rim) -> Form? { @forms.get(rim) }

// A rim's form goes on waiting if its circle is the same, and otherwise starts afresh.
pub fn Waiting.start(edit self, fresh: Draft) {
  spec own = fresh.pegs.rim
  claim if (old self).form(own)?.draft.pegs == fresh.pegs {
    identical(self, old self)
  } else {
    @form(own) == Form { draft: fresh, total: "{pieces_of(fresh.pegs)}" }
  }

  claim every rim: Rim { rim == own or @form(rim) == (old self).form(rim) }

  if @form(fresh.pegs.rim)?.draft.pegs != fresh.pegs {
    @keep(Form { draft: fresh, total: "{count_pieces(fresh.pegs)}" })
  }
}

pub fn Waiting.keep(edit self, form: Form) {
  claim @form(form.draft.pegs.rim) == form

  // Work on one rim never changes the puzzle that's waiting on another.
  claim every rim: Rim {
    rim == form.draft.pegs.rim or @form(rim) == (old self).form(rim)
  }

  @forms[form.draft.pegs.rim] = form
}
