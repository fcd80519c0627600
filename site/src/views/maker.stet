// The screen on which a studio window is made into a puzzle.
import icons { Icon }
import unicode
import ../drawing/geometry { Segment, polar }
import ../drawing/panes { cut_panes }
import ../game
import ../guards
import ../making
import ../rules/draft { one_line }
import ../rules/pieces { count_pieces, lines_of }
import ../rules/shared { fits, longest_clue, longest_title, untitled }
import ./copy_link { CopyLink }
import ./glass { StainedPanes, Stroke }
import ./panel { Heading }
import ./wheel { Stonework }
import ../rules/peg_choice { PegChoice }

pub view Maker(choice: PegChoice) {
  <main class="maker" tabindex="-1" autofocus>
    <Heading
      place="The Studio · A window of {count_pieces(choice.pegs)} pieces"
      title="Make a puzzle"
      clue="Choose one to three pegs to hide. Your friend is given the rest."
    ></Heading>
    <Chooser choice={choice}/>
    <Total/>
    <Difficulty has_hidden={not choice.hidden.is_empty()}/>
    <div class="fields">
      <Field
        label="Title"
        text={making.title}
        most={longest_title}
        placeholder={untitled}
        on.type={making.set_title(value)}
      />
      <Field
        label="Clue"
        text={making.clue}
        most={longest_clue}
        placeholder="A nudge, if you like"
        on.type={making.set_clue(value)}
      />
      <div class="buttons">
        <CopyLink class="primary" puzzle={making.puzzle}/>
        <button on.click={making.return_to_studio()}>
          <Icon name={icons.arrow_left}/>"Back to the Studio"
        </button>
      </div>
    </div>
  </main>
}

// The lines that go with the hidden pegs are dashed.
view Chooser(choice: PegChoice) {
  live pegs = choice.pegs

  <div class="window" role="group" aria-label="Pegs to hide">
    <svg viewBox="-128 -128 256 256" aria-hidden="true">
      <Stonework rim={@pegs.rim}/>
      <g opacity="0.3"><StainedPanes panes={cut_panes(@pegs)} scheme={game.scheme}/></g>
      for line in lines_of(@pegs) key (line.from, line.to) {
        <Stroke
          class={
            if choice.hidden.has(line.from) or choice.hidden.has(line.to) { "gone" } else { "kept" }
          }
          segment={Segment(@pegs.rim, line)}
        />
      }
    </svg>
    for notch in @pegs.clockwise() {
      at = polar(F64(notch) / F64(@pegs.rim.notches), 100.0 * 108.0 / 256.0)
      <button
        class="plain choice"
        aria-label="Hide peg {notch + 1}"
        aria-pressed={choice.hidden.has(notch)}
        style.left="{50.0 + at.x}%"
        style.top="{50.0 + at.y}%"
        on.pointerdown={guards.hold_scroll()}
        on.click={making.toggle(notch)}
      >
        {notch + 1}
      </button>
    }
  </div>
}

view Total() {
  live problem: Str? = if unicode.trim(making.total).is_empty() {
    "It's empty. Type a number."
  } else if making.pieces_wanted is none {
    "That isn't a whole number in digits."
  } else if making.odds?.wins == 0 {
    "No arrangement makes that total."
  } else {
    none
  }

  <div class="total">
    <label for="total">"Pieces wanted"</label>
    <input
      id="total"
      inputmode="numeric"
      autocomplete="off"
      aria-invalid={@problem is not none}
      aria-describedby="total-problem"
      value={making.total}
      on.input={making.set_total(value)}
    />
    <p id="total-problem" role="alert">{@problem else ""}</p>
  </div>
}

view Difficulty(has_hidden: Bool) {
  <div class="difficulty" role="status">
    <p id="odds">
      if making.odds is some(odds) {
        <strong>"{odds.wins.with_commas()} of {odds.arrangements.with_commas()}"</strong>
        " arrangements win"
      } else if has_hidden {
        "Give a total to see how hard it is."
      } else {
        "Hide a peg to see how hard it is."
      }
    </p>
    if making.was_refused {
      <p class="over">"Only three can be hidden. Bring one back first."</p>
    }
  </div>
}

// A browser's `maxlength` would count an emoji as two characters or more.
view Field(label: Str, text: Str, most: u8, placeholder: Str, on.type: Text) {
  live is_too_long = not fits(one_line(text), most)

  <label>
    <span class="caption">
      {label}
      <small class.over={@is_too_long}>
        <span role="alert">
          if @is_too_long { "Too long: " }
        </span>
        "{unicode.grapheme_count(text)}/{most}"
      </small>
    </span>
    <input
      aria-label={label}
      aria-invalid={@is_too_long}
      dir="auto"
      autocomplete="off"
      placeholder={placeholder}
      value={text}
      on.input={on.type(value)}
    />
  </label>
}
