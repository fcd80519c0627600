# Thirty-One Slices

Join every pair of pegs on a circle, and the pieces number 1, 2, 4, 8, 16, and then 31 or fewer. In this game a marker races round a notched rim, and you plant pegs to get exactly the total that's asked for. Three lines through one point cost a piece, so symmetry is your tool. A finished circle becomes a stained glass window.

- **Play** has thirty-one windows to finish, on rims of 12 to 30 notches. Each is worth three stars, or two if you lift a peg, or one if you take a hint.
- **Endless** makes up new requests. Commission 12 is the same puzzle for everyone.
- **Studio** has no total to reach. Plant up to twelve pegs, and glaze them.
- **Gallery** shows the windows that you've finished, and opens any level.

Tap the circle or press Space to plant a peg. Backspace lifts it, H gives a hint, and the left and right arrows turn the marker round. There are three speeds, and "By hand" stops the marker so that you can point at a notch or step to it. Finished windows and settings are kept in your browser. A circle that's half done, or that's in the studio, is lost on a reload.

    stet run --watch    # serves it at http://127.0.0.1:8080
    stet test           # runs the tests, some of which need Chromium
    stet prove          # proves the claims
    stet release        # writes the site to site/dist

It's written in Stet, and needs Node 22.15 or later. Stet's pages are experimental, and this one has only been tried in Chromium.

## The rules that it keeps

**Counts are exact, and lines that merely pass close never meet.** Whether three lines meet is decided in whole numbers, with no tolerance, as [exact.stet](site/src/rules/exact.stet) explains. When lines nearly meet, a loupe shows the sliver between them. This rule is tested, and isn't proved:

- Every three lines that cross each other, on every rim, are compared with Ceva's theorem.
- Regular polygons of up to 30 pegs are compared with their published counts.
- The count is compared with the number of panes that the drawing cuts by another method. That covers every arrangement on the 12-notch rim, and random ones on the others.

**Every request comes from an arrangement that the page has built.** It's proved that a request's total is the page's count for the arrangement that it holds, and that pegs in those notches win, in any order. It's also proved that a round is won just when all its pegs are in and the count equals the total, so any other arrangement with that count wins too.

**A notch holds only one peg.** It's proved that no circle has two pegs in a notch, and that a round accepts a peg exactly when the notch is free and the player has one left.

These are proved as well:

- A round's given pegs never move, and a lift takes out only the newest peg.
- A hint is always at a notch of the request's arrangement.
- The marker is always at a notch, and each step takes it to the very next one.
- Recording a win never lowers any level's stars.

A saved window is counted again each time that it's read, and is ignored unless it makes its level's total.

The proofs are about the functions in site/src/rules, and don't rule out a panic. The rest is only tested: the drawing, the controls and their timing, saving, and that an endless commission's clue is true. Every level is won through the page in a test. The wording of the levels' clues was checked by hand, and nothing tests what the chimes sound like.

## The code

| In site/src | What it has |
|-|-|
| rules/ | Pegs, counting, requests, rounds, levels and progress, with their claims |
| drawing/ | Positions, panes and colors. It uses floats, and no count depends on it |
| game.stet, saved.stet | The state, and the moves that change it |
| chimes.stet, speaker.stet | The sound |
| app.stet, views/ | The page |

It uses Stet's look, icons, dialog, tooltips and shortcuts, and leaves these parts:

- widgets/tabs, since a focused tab takes the arrow keys that steer the marker.
- widgets/toasts, since each message belongs beside the count that it's about.
- extra/undo, since a lift is a move of the game, which costs a star and has no redo.
- extra/zoomable, since a press on the circle plants a peg. The loupe gives the closer look.
