// The button that copies a shared puzzle's link.
import browser
import icons { Icon }
import ../rules/link { code_for }
import ../rules/shared { SharedPuzzle }
import ../saved

data Offer { puzzle: SharedPuzzle, link: Text, was_copied: Bool }

// It's disabled while there's no puzzle. The link shows only for as long as it's that puzzle's.
pub view CopyLink(puzzle: SharedPuzzle?, ...button) {
  var latest: Offer? = none
  live offer = if @latest?.puzzle == puzzle { @latest } else { none }

  action copy_link() {
    restart if running

    chosen = copy puzzle else return
    saved.shelve(chosen)
    link = "{window.origin}/#{code_for(chosen)}"
    was_copied = await Clipboard.write(link)
    @latest = Offer { puzzle: chosen, link, was_copied }
    Window.scroll_into_view("link")
  }

  <button disabled={puzzle is none} on.click={copy_link()} ...>
    <Icon name={icons.link}/>"Copy link"
  </button>
  <div class="offer" class.sr-only={@offer is none}>
    <p aria-live="polite">
      match @offer?.was_copied {
        some(true) => "Copied. Send it to a friend."
        some(false) => "The browser wouldn't copy it, so copy it from here."
        none => ""
      }
    </p>
    if @offer is some(offer) {
      // A key that reached the page would make a move, and a click would take the focus away.
      <input
        id="link"
        aria-label="Link"
        readonly
        value={offer.link}
        on.keydown={event.stop_propagation()}
        on.click={
          event.stop_propagation()
          select_link()
        }
      />
    }
  </div>
}

fn select_link() {
  if document.get_element_by_id("link")?.as<HTMLInputElement>() is some(field) { field.select() }
}
