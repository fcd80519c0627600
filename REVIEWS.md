# Reviews

## 2027-01-09, at 7bc5fde

No bug was found. Notches here count from 1, as on the page.

### What was tried

It was all done on the built site in Chromium, by mouse, key and emulated touch. No real phone or screen reader was tried.

- **Counts.** All 31 levels and 25 commissions were won, nearly all with answers from a separate counter written for this review. Each had as many panes as it asked for.
- **Totals and hints.** For 63 random windows on the four rims, the odds of every total in range, and the link for one of them, matched that counter. So did each link's count, rings and stars in another browser, through random pegs, lifts, hints and reloads.
- **Text.** Twenty ways to type a total, and 25 odd titles and clues, with emoji, accents, right-to-left text, markup, control characters and half a surrogate pair. Also typing with an input method.
- **Links.** Cut short, with text added, pasted over another link or an open dialog, and with Back and Forward.
- **Presses.** Double presses on "Play again", "Let's play" and tiles where Hint, Lift or Start over comes up beneath, and the game's keys while a dialog is open.
- **Saves.** Two tabs, storage that's full, blocked or damaged, and shelves of up to 300 puzzles.
- **Phones.** The maker with twelve pegs at 320x568, 375x667 and 667x375, and a round with the longest words.

### For the owner to decide

Each of these was seen, and could be what's wanted. The worst comes first.

1. **Damage that breaks a record's JSON costs all its entries.** Win the first three levels, with 1 to 5 in Doubling. In `thirty-one-slices.progress`, change `[0,1,2,3,4]` to `[0,1,x,3,4]`, and reload. The gallery says "0 of 31 windows", with no message, though two windows are intact. With `[0,1,1,3,4]` it says "2 of 31". Half-done rounds and studio circles go the same way. README.md says that each entry stands or falls alone, but also that an unreadable record is set aside. This one is, and the page has no way to bring it back. No way was found to cause it in play.
2. **A slow double click on "Next window" plants a peg.** Win Honeycomb, and at Brisk double-click with the presses 410 ms apart. Spokes opens with a peg at 2, which costs a star to lift. At 260 ms there's none, and taps do the same. README.md gives the limit of 300 ms, but systems often allow half a second for a double click.
3. **"Erase it" erases whatever the rim has by then.** In one tab, glaze 1, 2 and 3, press "Start a new circle", and leave the question open. In a second, erase that window and plant six other pegs. Say yes in the first, and the six are gone for good. They did show behind the question.
4. **There's one draft for all four rims.** On the 24-notch rim, hide two pegs, and type a total, a title and a clue. Press "Make a puzzle" on the 12-notch rim, and then on the 24-notch rim again. The choices, total and words are gone without a question, though that rim's circle never changed.
5. **A long shelf makes the gallery slow,** as README.md says, and each total that's copied now adds a tile. With finished windows of twelve pegs, it took 1 s to open with 30, 2.6 s with 100 and 6.4 s with 300. Hints stayed under 40 ms.
6. **A link that picks up a sentence's punctuation is refused.** With `.` or `)` after it, the page says "That link isn't a puzzle." README.md only promises to ignore a parameter.

## 2027-01-09, a second review, at 2490f8c

One bug was found, in small or zoomed windows. Notches count from 1, and sizes are the page's, in CSS pixels.

### The bug

**A mouse click on the circle can scroll the page, so that the next click starts the round over.**

- **Input.** In a window of 640x480, open Doubling at Brisk, with the page at the top. The whole circle is in sight. Plant three pegs with Space. Click inside the circle's left edge, at (220, 340), and a second later click again without moving the mouse.
- **The right answer.** Each click plants at the marker, and the circle stays where it is, as it does at 1280x800. README.md says "Tap the circle or press Space to plant a peg", and that planting costs no star.
- **What it did.** The first click planted the fourth peg, and the page jumped 241 pixels, which put "Start over" under the pointer. The second click took out all four pegs, and left two stars.
- **Where else.** The jump came at each of seven sizes from 480x270 to 731x360, and in a 1366x768 window at 200% zoom. There a click on the circle sent more than half of it off the top of the screen, and the marker with it. Clicking Endless or Studio at 640x360 jumps too. There was no jump at 640x560 or 737x360, or on planting by Space or by touch.

### What was tried

It was all done on the built site in Chromium, by mouse, key and emulated touch. No real phone or screen reader was tried.

- **Screens.** Over twenty sizes, the browser's zoom, forced colors, and whether each level fits the first screen of five phones.
- **Controls.** Every screen and dialog by keyboard, held Space, Caps Lock and modifiers, swipes and two fingers, double presses into and out of the maker, and editing and undoing a total.
- **The race.** At Fast, with ten pegs on the 30-notch rim, and again with the processor slowed six times. The marker skipped no notch, and all 65 pegs went where the page had it.
- **Saves.** Those made by three earlier builds (5f103c6, 0b654ad and 49d4395), and a link from the last, all opened as they were left. So did a tab that was frozen, or left and brought back by Back, while another played.
- **Copying** on a site without HTTPS, checked by pasting.
- **The Great Rose.** A separate counter found just one answer, as the hints assume. It has 125,970 arrangements, so README.md's 1,562,275 is a slip.
- **Random play.** 1,140 clicks, taps and keys in two tabs gave no error, and no window whose panes differed from its count.

### For the owner to decide

These are besides the six above. Each was seen, and the worst comes first.

1. **After a tap on "Lift", Space lifts another peg.** On a touch screen that has a keyboard, plant 1, 2 and 3 in Doubling, tap "Lift", and press Space. Only 1 is left. The Studio does the same. After a mouse click, Space goes back to planting.
2. **Trying to scroll or zoom on the circle plants pegs.** At 375x553, Hint is below the screen. A swipe up from the circle plants a peg, which costs a star to lift, and doesn't scroll. By hand, two fingers plant two pegs. A click in the blank corner outside the rim plants one too.
3. **The smallest phones don't fit a round.** At 667x375, a newcomer who opens a link and presses "Let's play" sees half the circle, and not the title or total. At 320x568, the main button runs off the screen in all 31 levels. Every level fits at 360x640 and 740x360.
4. **The first chime can be silent.** If a visit's first touch is on the circle, the browser holds the sound back until the second.
