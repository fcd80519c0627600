# Thirty-One Slices

Thirty-One Slices is a puzzle game that runs in a web browser. If you join every pair of pegs on a circle, the pieces number 1, 2, 4, 8, 16, and then 31 or fewer, since three lines through one point cost a piece. In the game, a marker races round a notched rim, and you plant pegs to get exactly the total that's asked for. Symmetry is your tool, and a finished circle becomes a stained glass window.

It has four screens:

- **Play** has thirty-one levels, on rims of 12 to 30 notches.
- **Endless** makes up new requests, which it calls commissions.
- **Studio** lets you plant with no total to reach, and turn your window into a puzzle for a friend.
- **Gallery** shows your windows, and opens any level or shared puzzle.

## Run it

The game is written in Stet. You need `stet` and Node 22.15 or later. Run the first of these commands in this folder, and open the address that it gives.

    stet run --watch    # serves the game at http://127.0.0.1:8080
    stet test           # runs the tests, some of which need Chromium
    stet prove          # proves the claims
    stet release        # writes the site to site/dist

Stet's pages are experimental, and this one has only been tried in Chromium.

## Win a window

Notches count clockwise from 1 at the top. On a first visit, try this:

1. Press "Let's play", and then "By hand", which stops the marker so that you can click the notch that you want.
2. The first level, Doubling, wants 16 pieces. Click any five notches. The count goes 1, 2, 4, 8, 16, and the window is finished. Press "Next window".
3. The Surprise gives you five pegs, and wants 31 pieces. Click notch 2, at one o'clock. Three lines meet, so you get only 30, and the page says "That's 1 too few. Fewer lines have to meet."
4. Press "Lift the last peg", and click notch 7, at the bottom. The page says "Exactly 31. The window is finished!" You earn two stars of three, because you lifted a peg.

For the race, choose one of the three speeds, and tap the circle or press Space to plant a peg where the marker is. Backspace lifts a peg, and H gives a hint. The left and right arrows turn the marker round, or step it when it's by hand.

## What is proved, and what is only tested

Stet proves claims about the functions in site/src/rules, for every input. What joins them to the player is only tested: which move each button makes, what the page draws and says, and writing and reading the browser's storage. Apart from the count's, the proofs don't rule out a panic or a hang. The game's three promises are proved.

**Counts are exact, and lines that merely pass close never meet.** Whether three lines meet is decided in whole numbers, with no tolerance, as [exact.stet](site/src/rules/exact.stet) explains. These hold for any pegs on any rim:

- Every two pegs are joined by one line.
- Three lines meet just when they cross each other and Ceva's condition holds exactly, as [ceva.stet](site/src/rules/ceva.stet) states it.
- Every point where three or more lines meet is found once, with all its lines, and no other point is.
- The count is what you get by drawing the lines one at a time, where each adds one piece, and one more for each different point at which it crosses earlier ones.
- Counting always ends, and never panics.

The prover knows no geometry, so it takes three things from the textbooks: Ceva's theorem, each rim's cyclotomic polynomial, and that drawing a line adds that many pieces. Tests check those from outside. Every three lines that cross, on every rim, are compared with Ceva's theorem in floating point, and regular polygons of up to 30 pegs with their published counts. The count is also compared with the panes that the drawing cuts by another method, for every arrangement on the 12-notch rim and random ones on the others.

**Every request comes from an arrangement that the page has built.** Its total is that arrangement's count, and pegs in those notches win, in any order. A round is won just when all its pegs are in and the count equals the total, so any other arrangement with that count wins too. An arrangement that wins is called an answer.

**A notch holds only one peg.** No circle has two in a notch, and a round accepts a peg exactly when the notch is free and the player has one left.

Much of the rest is proved too, including the stars, the hints, the checks on saved rounds and the links' codes. The controls, the layout, the levels' clues and play in two tabs are only tested. Each rule below is filed under one or the other.

Two rules are checked on every call instead. A win is recorded only for the level or commission whose request it won. And a level or a commission repeats no notch, and leaves a peg to plant.

Nothing checks that saved stars were really earned. The tests check the chimes' pitches but can't hear them, and they don't measure speed. No real phone or screen reader has been tried. That a scroll bar's coming and going moves nothing, and the message for a browser that refuses to copy, were checked by hand.

## The finer rules

### Rounds and stars

These are proved:

- A round's given pegs never move, and no move changes a round that's won.
- Until then, the player's newest peg can be lifted, and "Start over" takes out all of their own. Neither changes any other peg or any ring.
- A round starts with three stars. A lift or starting over leaves two at most, a hint leaves one, planting costs none, and no move in that round wins one back.
- The marker is always at a notch, and each step takes it to the very next one.

These are only tested:

- A level or a shared puzzle that's won can be played again for all three stars.
- Another peg never wins back a lost piece, so the page can say early that too many lines meet. Where lines nearly meet, a loupe shows the sliver between them.
- Each level's clue is true. [clues.tests](site/src/rules/clues.tests) checks its symmetry, its numbers and any promise that there's only one answer. A commission's clue is checked for the first thousand, and for random numbers.
- A commission is the same for everyone. The first thousand, and one far beyond, are compared with a record of what they were.
- The page passes the rules the right things. Every level is won through the page and read back from storage, and after each event the marker is on the right rim and each round is for the right request.

### Hints

A hint puts a ring on a notch. The Great Rose is too large to search, so the proofs assume that it has only one answer, and a test tries all 125,970 of its arrangements. These are proved:

- The search never overlooks an answer, and what it finds wins.
- A round's rings always belong to one answer together.
- A hint is for an answer that has every ring and, of those, needs the fewest lifts, newest peg first. In a tie it's for the arrangement that the request was built from.
- It rings a notch of that answer that has no peg or ring, and moves no peg. Until the round is won, there's a hint just when there's such a notch.
- A round is on course just when one answer has all its pegs and rings. Such a round is never a miss, and stays on course after a hint, or a peg on a ring. Any other round that isn't won has a peg to lift.

These are only tested, mostly against a list of every answer, after random moves:

- The arrangement that a request was built from fits its clue. A tie that it isn't in goes to the first answer clockwise from the top.
- Hint is disabled when there's no hint, and a player who does what the hints say gets to a win.
- The page says that a ring with no peg is for another answer only if the round is off course.
- A screen reader is told the notch, and the circle's description names each ring that has no peg.

### What the browser keeps

These are proved:

- The round of each level, commission and shared puzzle is kept just as a move leaves it, with its pegs in order, its rings and its stars. Only a win ends it. Planting and hints take out no peg, no move takes away a ring, and no other round is touched.
- A saved round is carried on only if it isn't won, its given pegs are in place, no notch has two pegs or two rings, and its rings are on one answer's notches that aren't given. A half-done round that was really played always passes.
- A level's saved window counts just when it has the level's number of pegs, in different notches of its rim, has all the given pegs, and makes the total. So a window that was really won always counts. A shared puzzle's counts only if it wins that puzzle.
- Only a round that's won can be recorded. That gives its level or shared puzzle the newest window and the best stars, and touches no other. A saved window that doesn't count has no stars to pass on.
- Recording a commission brings the number that are finished up to its own, and never lowers it.

These are only tested:

- A reload, a gallery tile or a second tab carries on with the saved round. When one tab wins it, another that's showing it gets a fresh one.
- A round is read back only if moves can reach its pegs and stars. Its rings need only share an answer, even if a hint would have chosen others.
- Play opens at the level where you last made a move if that's half done, and otherwise at the first unfinished level. The gallery marks each round that's half done, and a tile shows only the given pegs until a win.
- A tab whose commission was finished elsewhere joins the current one when you next press Endless or "Next window", unless you've begun it again there.
- The studio's circles and your settings are kept too, and what earlier versions saved still opens.
- Each window, half-done round, studio circle and shared puzzle stands or falls alone, and so does the number of commissions. One that can't be read, or that breaks a rule of play, starts afresh, and the others stay. A damaged round or window doesn't cost its shared puzzle. A record in which nothing can be read is set aside, under a key that ends in `.unread`.

### The studio

These are proved:

- A circle accepts a peg in any free notch until it's glazed, and never has more than twelve.
- Each rim has its own circle, and storing one leaves the others as they were.
- Erasing empties a circle just when it has the pegs that were agreed to, in any order, and otherwise changes nothing.

It's only tested that the studio loses no peg unless it's lifted, or erased after a yes. The pegs that count as agreed to are those that showed when the question opened. So if another tab has changed them since, the page says that the circle has changed.

### Making a puzzle

"Make a puzzle" starts a draft from a copy of the studio's circle. The draft has the pegs to hide, the total in "Pieces wanted", a title and a clue. These are proved:

- Any circle of six to twelve pegs can be made into a puzzle. Any of its pegs can be hidden until three are, or brought back, and the rest are given.
- Each rim has its own draft, and starting or storing one leaves the others as they were. A draft starts afresh just when the circle's pegs, or their order, aren't as they were.
- "4 of 28" counts each way to put the hidden pegs in the notches that aren't given, once. The wins are just those whose exact count is the total, whichever total that is.
- A total is accepted just when it's a whole number, in the digits 0 to 9, that some arrangement makes. Spaces around it don't matter. The link's code then opens a puzzle that asks for exactly that number, with the same rim and given pegs, and as many to plant as were hidden.
- With the window's own total, the puzzle's hidden pegs are the ones that were chosen. With any other, they're the first answer clockwise from the top. So two windows that give the same pegs, hide as many, and ask for a total that's neither's own make one puzzle.

These are only tested:

- The maker shows the draft for the studio's rim, and draws the window, whatever the total. A draft waits while you're on another screen or rim, until a reload. The circles are compared when you press "Make a puzzle", so lifting a peg and putting it back loses nothing.
- "Pieces wanted" starts at the window's total, and stays as typed when a peg is hidden or brought back. Zeros before it don't matter. If it's empty or isn't a number, the page says so beside it. A total that no arrangement makes shows no wins, as in "0 of 153".
- A title has up to 40 characters and a clue up to 120, and a blank title becomes "Untitled". A flag, or a letter with its accents, counts as one character, and a pasted tab becomes a space.
- There's no link until a peg is hidden, the total is accepted and the words fit. The link on offer has the total and the words that were typed.

### Links and the shelf

A link holds the whole puzzle in a code after its `#`, so no server sees it. [link.stet](site/src/rules/link.stet) gives the format, which hides the answer from a glance but not from someone who decodes it. It holds no total, since the page counts that itself. The shelf is the gallery's "Shared" section. These are proved:

- Every shared puzzle, even from a save or a forged link, has six to twelve pegs in different notches of its rim, with one to three hidden. Its request is built and counted from those pegs, with the hidden ones last and clockwise, which is the order that they're hinted in. So all that's proved of rounds and hints holds for it.
- A code reads back as exactly the puzzle that was made, with its words. Cut short, or with any one byte changed, it's no puzzle at all.
- The same rim, given pegs and hidden pegs make the same puzzle, which is never on the shelf twice. Another total has other hidden pegs, so it's another puzzle.
- Adding a new puzzle puts it first, and adding one that's there changes only its words. Removing one leaves the others as they were, and its round fresh. No move takes one off.

These are only tested:

- Links keep working in later versions. The tests have links, and a line of the shelf, that have to go on being read and made.
- A parameter that's added before or after the code is ignored. Any other text after a `#` that isn't a puzzle opens the game as usual with "That link isn't a puzzle.", and saves nothing.
- The page's address is the puzzle's link just while it's showing, so a reload stays on it until you leave. A tab shows the words of the link that it opened, and a reload counts as opening that link again.
- Opening or copying a link adds its puzzle to the shelf, which keeps its window and stars through a win and any replay. Making or playing a puzzle saves nothing else, so it never changes your levels, commissions, studio circles or star total.
- Only "Remove" takes a puzzle off, after a yes. Another tab that's playing it gets a fresh round, and a move there puts it back.
- The shelf comes before the levels in the gallery, unless it's empty.

### Presses, focus and scrolling

[guards.stet](site/src/guards.stet) says which guard stops which slip. These are only tested:

- A double press on the way into a circle makes no move there, and a tap on the main button reaches no other button. The circle and that button ignore presses for 300 ms after a level opens or a dialog closes.
- After a click or a tap on anything, Space works the main button. It presses a button that you've tabbed to.
- A click or a tap on the circle never scrolls the page or moves the circle.
- A screen, a tile or a link opens at the top of the page, also after the help, a reload or Back. "Next window" and "Play again" stay on their screen, so they don't go to the top.

## Limits

Small windows:

- A round's title, figures, whole circle and main button fit the first screen of any window that's at least 320x568, or at least 640x360, in CSS pixels. The circle has 220 pixels or more, and the other buttons may need scrolling. A window that's smaller than both, such as 320x480 or 480x270, may have to be scrolled. The tests measure every level on five phones, and the wordiest at random sizes, all in one machine's fonts.
- A shared puzzle fits there too if its title has up to about 20 characters and its clue about 60. More words, wide letters or enlarged text can push the main button off the first screen, as the longest title and clue do at 340x568.

Presses:

- A double click slower than 300 ms on "Next window" plants a peg.
- A swipe on the circle, two fingers, or a click in its blank corner plants.
- A visit's first chime can be silent on a touch screen.
- When it's opened by mouse, "Start a new circle?" has neither button focused.

Saves and links:

- A commission's window goes when the next one opens, and a replay replaces a level's window.
- A browser that's killed can lose its last minute of saves, and two tabs that save within a few milliseconds can lose one of the two.
- If the browser has no room to save, the page says so, and what follows lasts only until a reload, unless a later save works.
- Outside the shelf, damage that breaks a record's JSON costs all its entries.
- "Remove" forgets whatever its puzzle has at the yes, even another tab's new win.
- A link with `.` or `)` after it is refused.
- A title can't have more than 2,560 bytes, or a clue 7,680. Only towers of accents reach that, and without it one forged link could fill the browser's storage.

Speed, as timed by hand in Chromium on a desktop machine:

- The longest search for a hint took 90 ms, and the slowest plant that was found took 65. A test limits each level's search to 2,000 arrangements.
- The slowest count of a puzzle's winning arrangements took 320 ms, or 1.4 s with the processor slowed four times. It's made when a peg is hidden or brought back. Typing a total reuses it, and took under 10 ms a key, or 30 slowed.
- The gallery draws every shared puzzle. With 30 finished windows of twelve pegs it took about a second to open, and with 100 about two.

## The code

| In site/src | What it has |
|-|-|
| rules/ | Pegs, counting, requests, rounds, levels, what's kept of them, and shared puzzles with their drafts, links and shelf, each with its claims and tests |
| rules/proofs/ | The proof that the count is exact. None of it runs, and you needn't read it to see what's claimed |
| drawing/ | Positions, panes and colors. It uses floats, and no count depends on it |
| screens.stet, address.stet | Which screen is showing, and the address that goes with it |
| challenge.stet, rounds.stet | The three kinds of round, and the one of each that the tab is at |
| game.stet, main_button.stet | The circle that's showing, the moves on it, and which one the main button makes |
| sketching.stet, making.stet | The state of the studio and the maker |
| saved.stet | The browser's storage |
| guards.stet | Stray presses, focus and scrolling, and what a new button needs |
| chimes.stet, speaker.stet | The sound |
| app.stet, views/ | The page. [site/layout.css](site/layout.css) has its three layouts, and every size of window that it asks about |
| page_tests/ | The page's tests, with a file for each subject, and their shared steps in helpers/. They count notches from 1, and the rules count from 0 |

It uses Stet's look, icons, dialog, tooltips and shortcuts, and a toast for a link that isn't a puzzle. It leaves these parts:

- widgets/tabs, since a focused tab takes the arrow keys that steer the marker.
- widgets/toasts for any other message, since each belongs beside the count or the link that it's about.
- extra/undo, since a lift is a move of the game, which costs a star and has no redo.
- extra/zoomable, since a press on the circle plants a peg. The loupe gives the closer look.
