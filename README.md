# Thirty-One Slices

Join every pair of pegs on a circle, and the pieces number 1, 2, 4, 8, 16, and then 31 or fewer. In this game a marker races round a notched rim, and you plant pegs to get exactly the total that's asked for. Three lines through one point cost a piece, so symmetry is your tool. A finished circle becomes a stained glass window.

- **Play** has thirty-one windows to finish, on rims of 12 to 30 notches. Each is worth three stars, or two if you lift a peg or start over, or one if you take a hint. Once it's won, you can play it again for all three.
- **Endless** makes up new requests. Commission 12 is the same puzzle for everyone.
- **Studio** has no total to reach. Plant up to twelve pegs, and glaze them. Each rim keeps its own circle until you agree to erase it. If another tab has changed which notches have pegs since the question opened, a yes erases nothing, and the page says that the circle has changed. A circle of six pegs or more can be made into a puzzle for a friend.
- **Gallery** shows the levels' windows that you've finished, marks the levels that are half done, and opens any level. Its "Shared" section does the same for shared puzzles.

Tap the circle or press Space to plant a peg. Backspace lifts it, H gives a hint, and the left and right arrows turn the marker round. "Start over" takes out all your own pegs, and leaves the rings. After a click or a tap on anything, Space works the main button, but it presses a button that you've tabbed to. There are three speeds, and "By hand" stops the marker so that you can point at a notch or step to it.

A click or a tap on the circle never scrolls the page or moves the circle. A screen, a tile or a link opens at the top of the page, also after the help, a reload or Back. "Next window" and "Play again" stay on their screen, so they don't go to the top.

Any arrangement that wins is an answer. A hint is for an answer that has every ring so far and, of those, needs the fewest lifts, newest peg first. In a tie it's for the arrangement that the request was built from, which fits the clue, or else for the first answer clockwise from the top. It rings a notch of that answer that has no peg or ring, and Hint is disabled if there's none. While a ring has no peg, the page says that it's for another answer only if no answer has all your pegs and all the rings. A screen reader is told the notch, and the circle's description names each ring that has no peg.

Each level, and the current commission, keeps its round until it's won: the pegs in their order, the rings and the stars. A reload, a gallery tile or a second tab carries on with it. Play opens at the level where you last made a move if its round is half done, and otherwise at the first unfinished level. When one tab wins a round, another that's showing it gets a fresh one. A tab whose commission was finished elsewhere joins the current one when you next press Endless or Next window, unless you've begun it again there.

Your browser also keeps each level's newest window and best stars, the number of commissions that you've finished, the studio's circles and your settings. A level's window, a half-done round, the number of commissions and a rim's studio circle each stand or fall alone. One that can't be read, or that breaks a rule of play, starts afresh, and the others stay. A record in which nothing can be read is set aside, under a key that ends in `.unread`.

    stet run --watch    # serves it at http://127.0.0.1:8080
    stet test           # runs the tests, some of which need Chromium
    stet prove          # proves the claims
    stet release        # writes the site to site/dist

It's written in Stet, and needs Node 22.15 or later. Stet's pages are experimental, and this one has only been tried in Chromium.

## Shared puzzles

**Making.** "Make a puzzle" takes a copy of the studio's circle, and never changes the circle itself. Hide one to three pegs, and the page says how many of the ways to put that many pegs in the notches that aren't given win. A title has up to 40 characters and a clue up to 120, and a blank title becomes "Untitled". There's no link until a peg is hidden and the words fit. A character is what a reader would call one, so a flag or a letter with its accents counts once, and a pasted tab becomes a space. Each rim has its own choices, total and words, which wait while you're on another screen or rim, until that rim's circle changes or the page is reloaded. The circles are compared when you press "Make a puzzle", so lifting a peg and putting it back loses nothing.

**The total.** "Pieces wanted" starts at the window's total, and can be typed over with a whole number in the digits 0 to 9. Spaces around it, and zeros before it, don't matter. The count of winning arrangements follows it, and hiding a peg or bringing one back leaves it as typed. If it's empty or isn't such a number, the page says so beside it, and there's no link. Nor is there one for a total that no arrangement makes, which shows as "0 of 153", since every request has to come from an arrangement that the page has built.

With the window's own total, the puzzle's hidden pegs are the ones that were chosen. With any other, they're the first answer clockwise from the top, and the maker goes on drawing the window. So two windows that give the same pegs, hide as many, and ask for a total that's neither's own make one puzzle.

**The link** holds the whole puzzle after its `#`, so no server sees it, and a parameter that's added before or after that is ignored. Links have to keep working in later versions. One that's cut short, has a character changed, or holds what the studio couldn't make opens the game as usual with "That link isn't a puzzle.", and saves nothing. So does any other text after a `#`. A link holds no total, since the page counts that itself. [link.stet](site/src/rules/link.stet) gives the format, which hides the answer from a glance but not from someone who decodes it.

**Playing** is as for a level. The given and hidden pegs are the request's own arrangement, and the hidden ones are hinted clockwise from the top. The page's address is the puzzle's link just while it's showing, so a reload stays on it until you leave. It never changes your levels, commissions, studio circles, star total or another shared puzzle.

**The shelf** has each puzzle that you've opened or copied a link to, with the latest to be added first. The same rim, given pegs and hidden pegs make the same puzzle, which takes the words of the link last opened or copied, and keeps its place, round, window and stars. Another total has other hidden pegs, so it's another puzzle. Only "Remove" takes a puzzle off, after a yes. Each stands or falls alone when saves are damaged, and a damaged round or window doesn't cost its puzzle. The shelf comes before the levels in the gallery, unless it's empty.

A tab shows the words of the link that it opened, and a reload counts as opening that link again. If another tab removes the puzzle, this one gets a fresh round, and a move there puts it back on the shelf.

## Limits

- A round's title, figures, whole circle and main button fit the first screen of any window that's at least 320x568, or at least 640x360, in CSS pixels. The circle has 220 pixels or more, and the other buttons may need scrolling. A window that's smaller than both, such as 320x480 or 480x270, may be too small, and has to be scrolled.
- A shared puzzle fits there too if its title has up to about 20 characters and its clue about 60. More words, wide letters or enlarged text can push the main button off the first screen, as the longest title and clue do at 340x568.
- A commission's window goes when the next one opens, a replay replaces a level's window, and the studio has one for each rim.
- A browser that's killed can lose its last minute of saves, and two tabs that save within a few milliseconds can lose one of the two.
- If the browser has no room to save, the page says so, and what follows lasts only until a reload, unless a later save works.
- Outside the shelf, damage that breaks a record's JSON costs all its entries.
- A double click slower than 300 ms on "Next window" plants a peg.
- A link with `.` or `)` after it is refused.
- A swipe on the circle, two fingers, or a click in its blank corner plants.
- A visit's first chime can be silent on a touch screen.
- "Remove" forgets whatever its puzzle has at the yes, even another tab's new win.
- When it's opened by mouse, "Start a new circle?" has neither button focused.
- A title can't have more than 2,560 bytes, or a clue 7,680. Only towers of accents reach that, and without it one forged link could fill the browser's storage.
- The gallery draws every shared puzzle. With 30 finished windows of twelve pegs it took about a second to open, and with 100 about two.

## The rules that it keeps

The proofs are about the functions in site/src/rules. What joins them to the player is only tested: which move each button makes, what the page shows, and writing and reading the browser's storage. Apart from the count's, the proofs don't rule out a panic or a hang.

**Counts are exact, and lines that merely pass close never meet.** Whether three lines meet is decided in whole numbers, with no tolerance, as [exact.stet](site/src/rules/exact.stet) explains. These are proved for any pegs on any rim:

- Every two pegs are joined by one line.
- Three lines meet just when they cross each other and Ceva's condition holds exactly, as [ceva.stet](site/src/rules/ceva.stet) states it.
- Every point where three or more lines meet is found once, with all its lines, and no other point is.
- The count is what you get by drawing the lines one at a time, where each adds one piece, and one more for each different point at which it crosses earlier ones.
- Counting always ends, and never panics.

The prover knows no geometry, so those proofs take three things from the textbooks: Ceva's theorem, each rim's cyclotomic polynomial, and that drawing a line adds that many pieces. Tests check them from outside:

- Every three lines that cross each other, on every rim, are compared with Ceva's theorem in floating point.
- Regular polygons of up to 30 pegs are compared with their published counts.
- The count is compared with the number of panes that the drawing cuts by another method. That covers every arrangement on the 12-notch rim, and random ones on the others.

**Every request comes from an arrangement that the page has built.** It's proved that a request's total is the count of the arrangement that it holds, and that pegs in those notches win, in any order. It's also proved that a round is won just when all its pegs are in and the count equals the total, so any other arrangement with that count wins too.

**A notch holds only one peg.** It's proved that no circle has two pegs in a notch, and that a round accepts a peg exactly when the notch is free and the player has one left.

These are proved of play:

- A round's given pegs never move. Until it's won, the player's newest peg can be lifted, and a lift changes no other peg and no ring. Starting over leaves just the given pegs, and changes no ring.
- The search behind the hints never overlooks an answer, and what it finds wins. The Great Rose is too large to search, so this rule and the next three assume that it has only one answer.
- A round's rings always belong to one answer together.
- A hint is for an answer that has every ring and needs the fewest lifts. In a tie, the arrangement that the request was built from comes first. The hint rings a notch of that answer that has no peg or ring, and moves no peg. Until the round is won, there's a hint whenever there's such a notch.
- A round counts as "on course" just when one answer has all its pegs and rings. Such a round is never a miss, and stays on course after a hint, or a peg on a ring. Any other round that isn't won has a peg to lift.
- A round starts with three stars. A lift or starting over leaves two at most, a hint leaves one, planting costs none, and no move in that round wins one back. No move changes a round that's won.
- The studio accepts a peg in any free notch until it's glazed, and never has more than twelve. Storing one rim's circle leaves the other rims' as they were. Erasing empties a circle just when it has the pegs that were agreed to, in any order, and otherwise changes nothing.
- The marker is always at a notch, and each step takes it to the very next one.

These are proved of the rounds and windows that it keeps:

- A round is kept just as a move leaves it, and only a win ends it. Until then no move gives back a star or takes away a ring, planting and hints take out no peg, and no other round is touched.
- A saved round is carried on only if it isn't won, its given pegs are in place, no notch has two pegs or two rings, and its rings are on one answer's notches that aren't given. A half-done round that was really played always passes.
- A saved window counts as finished just when it has the level's number of pegs, in different notches of the level's rim, has all the given pegs, and makes the total. So the pegs of a round that was won always count.
- Only a round that's won can be recorded as a finished level or commission.
- Recording a win leaves its level finished, with that round's window and the better of the new stars and those that it had, and touches nothing else. A saved window that doesn't count has no stars to pass on.
- Recording a commission brings the number that are finished up to its own, and never lowers it.

These are proved of shared puzzles:

- Every one, whether it's from the studio, a save or a forged link, has six to twelve pegs in different notches of its rim, with one to three hidden. Its request is built and counted from those pegs, with the hidden ones last and clockwise, so all that's proved of play holds for it.
- Any circle of six to twelve pegs can be made into one. Any of its pegs can be hidden until three are, or brought back, and the rest are given.
- Opening the maker on one rim, or storing what's chosen and typed there, leaves the puzzles that are waiting on the other rims as they were. A rim's own starts afresh just when its pegs, or their order, aren't as they were.
- "4 of 28" counts each way to plant the hidden pegs once, and the wins are just those whose exact count is the total, whichever total that is.
- A typed total is accepted just when it's a whole number in digits that some arrangement makes. Spaces around it don't matter. The link's code, which is the part after `#`, then opens a puzzle that asks for exactly that number, with the same rim and given pegs, and as many to plant as were hidden.
- The window's own total leaves the hidden pegs as they were chosen. With any other total, they're the first answer clockwise from the top, so that answer comes first in a tie between hints.
- A link's code reads back as exactly the puzzle that was made, with its words. Cut short, or with any one byte changed, it's no puzzle at all. That its title and clue are the ones that were typed, and finding the code in the address, are only tested.
- The shelf never has two entries with the same rim, given pegs and hidden pegs. Adding a new puzzle puts it first, and adding one that's there changes only its words. Removing one leaves the others as they were, and its round fresh.
- A puzzle's round is kept just as a move leaves it, until it's won. A move touches no other puzzle, and takes none off the shelf.
- A win gives a puzzle its newest window and best stars, and a saved window counts only if it wins its puzzle. That the shelf keeps that window and those stars, through the win and any replay, is only tested.

Two rules are checked on every call, and not proved. A win is recorded only for the level or commission whose request it won. And a level or a commission repeats no notch, and leaves a peg to plant.

The rest is only tested:

- The drawing, the loupe that shows the sliver where lines nearly meet, and the controls and their timing. A double press on the way into a circle makes no move there, and a tap on the main button reaches no other button. The circle and that button ignore presses for 300 ms after a level opens or a dialog closes.
- That a press on the circle leaves it where it is, in windows of random sizes and scroll positions, and that each way into a screen shows its top. The tests' browser has no scroll bars, so that one's coming and going moves nothing was checked by hand.
- That a round fits a small window. Every level is measured on five phones, and the rounds with the most words at random sizes, all in one machine's fonts.
- That The Great Rose has only one answer. A test tries all 125,970 arrangements.
- That the page says a ring is for another answer only when the round is off course, and that a player who does what the hints say gets to a win. Hints and messages are compared with a list of every answer, after random moves.
- The text that tells a screen reader where a ring is. No real screen reader has been tried.
- That the page carries on with the saved round, whatever is done in two tabs, and that a round is read back only if moves can reach its pegs and stars. Its rings need only share an answer, even if a hint would have chosen others.
- Which level Play opens at, and the gallery's marks.
- That the studio loses no peg unless it's lifted, or its window is erased after a yes, and that the pegs that count as agreed to are those that it showed when the question opened.
- That the page passes the rules the right things, such as the round that was just won. Every level is won through the page and read back from storage in a test, and after each event the tests check that the marker is on the right rim and that each round is for the right puzzle.
- Saving, in one tab or two, that damage to one entry costs no other, and that what the first version saved still reads back. A saved sketch is checked against the rules for pegs each time that it's read. Nothing checks that saved stars were really earned.
- That playing or making a shared puzzle saves nothing but the shelf, which has a key of its own, that Remove asks first, and that a tile shows only the given pegs until a win.
- That "Pieces wanted" starts at the window's total and keeps what's typed, its messages, that the maker shows the puzzle that's waiting on the studio's rim, and that the link on offer is for the number that's in it. One link that was copied before there was such a field is written out in the tests, and has to go on being made.
- That a tie between hints goes to the first answer clockwise, when the arrangement that the request was built from isn't in the tie. That's compared with a list of every answer, after random moves.
- The limits on a title and a clue, the address and reloads, and a shelf that's damaged or open in two tabs. One link and one line of the shelf are written out in the tests, and have to go on being read.
- That a commission is the same for everyone. The first thousand and one far beyond are compared with a record of what they were, and Commission 12 is read back from the page.
- That each level's clue is true. [clues.tests](site/src/rules/clues.tests) quotes it, and checks the symmetry, the numbers and any promise that there's only one answer. A commission's clue is checked for the first thousand, and for random numbers.
- That another peg never wins back a lost piece, which is why the page can say early that too many lines meet.

Nothing tests what the chimes sound like, or how long a hint takes. A test limits each level's search to 2,000 arrangements. Timed by hand in Chromium on a desktop machine, the longest search for a hint took 90 ms, and the slowest plant that was found took 65. Nor does a test time the count of a puzzle's winning arrangements, where the slowest that was found took 320 ms, or 1.4 s with the processor slowed four times. That count is made when a peg is hidden or brought back. Typing a total reuses it, and took under 10 ms a key, or 30 slowed. The message for a browser that refuses to copy was checked by hand.

## The code

| In site/src | What it has |
|-|-|
| rules/ | Pegs, counting, requests, answers, rounds, levels, sketches, progress, half-done rounds, and shared puzzles and their drafts, odds, links and shelf, with their claims |
| rules/proofs/ | The proof that the count is exact. None of it runs, and you needn't read it to see what's claimed |
| drawing/ | Positions, panes and colors. It uses floats, and no count depends on it |
| game.stet, making.stet, saved.stet | The state, and the moves that change it |
| chimes.stet, speaker.stet | The sound |
| app.stet, views/ | The page |

It uses Stet's look, icons, dialog, tooltips and shortcuts, and a toast for a link that isn't a puzzle. It leaves these parts:

- widgets/tabs, since a focused tab takes the arrow keys that steer the marker.
- widgets/toasts for any other message, since each belongs beside the count or the link that it's about.
- extra/undo, since a lift is a move of the game, which costs a star and has no redo.
- extra/zoomable, since a press on the circle plants a peg. The loupe gives the closer look.
