// Where the page is scrolled to.
import browser
import router
import ../screens

// A press on a circle can shorten the page, as when the loupe goes, and a browser would then scroll
// back up. So the page stays long enough to be scrolled this far, until the player scrolls up.
pub var held = 0.0

pub fn hold() { @held = window.scroll_y.ceil() }

task let_go {
  run while @held > 0.0

  loop {
    await Window.wait_for(["scroll"])
    @held = min(@held, window.scroll_y.ceil())
  }
}

pub fn go_to_top() { Window.scroll("html", 0, 0) }

task open_screen_at_top {
  run while not screens.is_help_open
  restart on screens.current

  go_to_top()
}

// After a pasted link, Back or a reload, the router keeps putting back the place that the page was
// scrolled to, and only a push stops it. One to the address that's showing goes to the top, and
// adds no history.
task open_address_at_top {
  run while not screens.is_help_open
  restart on router.url

  _ = await Window.next_frame()
  if safe_href(router.url) is some(here) { router.push(here) }
}
