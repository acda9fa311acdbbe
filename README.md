# The Enormous Crumb

The Enormous Crumb is a game that you play in a web browser, against the page or a friend. A crumb the size of a barn has landed between two tiny villages, Bluebell and Poppy, and each has three haulers on it. You change one hauler a turn, and then all six heave. When the crumb turns, every pull turns with it, so you can get your rivals hauling it to your barn.

## Start it

You need Stet, and Node 22.15 or later. Run this in the project's folder, and then open http://127.0.0.1:8080.

    stet run --watch

## Play a first move

On a first visit you are Bluebell, on Picnic Lawn, against a rival called Dozy. The score is 12 to 11, which is the weight on each side of the chalk line, with Bluebell's first. These steps suppose that your window is wider than it is tall.

1. Click Bruno, the blue hauler who wears a 5. Buttons appear for his moves, and the gold ones turn the crumb.
2. Point at the gold button just above him. The meadow outlines where the crumb would land, and the panel says:

   > Bruno pulls up. The crumb turns clockwise. The score would be 14 to 9.

3. Click that button. Everyone heaves, the crumb turns, and the score becomes 14 to 9.
4. Wait for Dozy to answer. Bruno is now resting, so pick Wren or Pip.

On a touch screen, tap a move once to look and again to heave. On a keyboard, that move is 1, the up arrow and Enter. The keys 1, 2 and 3 pick a hauler, and the arrows, N and P try moves.

**New game** offers five meadows, four rivals and a game for two people at one screen. **Undo** takes back your latest move and any answer from the page. **Hint** shows a good move, unless you choose for yourself before it comes. Each meadow shows a ribbon for the hardest rival that you've beaten there, with or without help.

## The rules

- **Turns.** Bluebell starts, and the villages take turns. A hauler who has moved goes on pulling, but can't be picked on their village's next turn. Without that rest, nearly every move could be cancelled at once.
- **Moves.** A move gives one hauler a new direction, or a free handhold, from which they pull straight out. A handhold is a bare side of the crumb. It's free if nobody stands in the cell beside it, so a hauler in a notch takes up both of its handholds.
- **The sums.** The haulers' strengths are 5, 3 and 2. A hauler's twist is their strength times the cells by which their line of pull misses the raisin in the middle of the crumb.
- **The heave.** A total twist of two fifths of the crumb's weight turns it a quarter round the raisin. Failing that, a total pull of a twelfth of its weight slides it one cell, along the stronger axis. A tie goes toward a barn.
- **The skid.** Frozen Puddle is Picnic Lawn in winter. A slide there skids two cells if the pull that way is a third of the crumb's present weight or more, and the sums say how much that is. If a stone is in the way of the second cell, the crumb slides just one, and nothing breaks. A stone in the way of the first acts as on any meadow.
- **Stones.** Pebbles and the wall stop the crumb, at the end of a motion or anywhere along a turn. Haulers climb over them.
- **Corners.** If only corners strike, and the effort to spare is at least their total weight, they break off, with anything that they alone held on. The crumb stays where it is, and whoever held them lets go. The raisin and the four squares beside it never break. Pieces stay where they broke, even in a cell that already has one, and aren't obstacles.
- **The end.** The game ends when a heave leaves the crumb touching a barnyard, which is the strip of straw at either end, or at sunset after 15 rounds. A tip that only swings across a barnyard doesn't end it. The village with more weight on its side of the line wins, counting the pieces. Every crumb's weight is odd, so there are no draws.

### Puzzles

**Puzzles** lists twelve positions from real games, in which you bring the crumb home for Bluebell in one, two or three moves. None can be forced in fewer, and at most two first moves solve each.

- The usual rules apply, apart from sunset. A puzzle is solved when Bluebell wins with the crumb touching its barnyard, by either village's heave. It's failed if the game ends any other way, or if your last move doesn't solve it. Poppy doesn't answer that move.
- Poppy plays an answer that stops you if there is one, and otherwise one that holds out longest. It always gives the same answer in the same position.
- Hint shows a move that solves it in the fewest moves, or says that none can. Undo stops at the puzzle's start.
- Solving it earns a mark and no ribbon. The mark is a star if that try used neither Hint nor Undo, and otherwise a tick. Asking for a hint counts, even if you don't wait for it. Try again, or picking from the list, begins a fresh try. A mark is saved as the solving move is made, and is never lost or lowered.
- Your game waits unchanged. Back to game returns to it, and so does a reload, since a try isn't saved. Starting a new game leaves the puzzle, and cancelling that dialog doesn't.

## Known limits

- Stet's pages are experimental, and this one has been tried only in Chromium.
- A double click on a hauler's hat or feet can make a move.
- A stylus that doesn't hover heaves with no preview.
- The N key does nothing on a Russian layout.
- Large text can overflow a phone's width.
- High contrast hides the score's bar and the gauges, though not their numbers.
- The rival waits for as long as the worker's download hangs.
- Setting the clock back near a crash may bring back the earlier of two games.

## What's proved

Stet's prover has checked these for every game, leaving out only numbers far too large for this meadow. That the page follows the rules, in what it draws, says and saves, is only tested.

- **The heave.** The totals are exact whole-number sums, and the crumb tries a turn, a slide or a skid just as the rules say. It moves just when no square strikes a stone. Ice changes nothing but a skid's second cell.
- **Stones.** The crumb stays in one piece and inside the wall, and never comes within 0.29 of a cell of a stone's middle. For a turn, that's proved at the angles whose sine and cosine are fractions, which come as close as you like to all the others. It's only tested that a stone clear of a turn's path doesn't stop it.
- **Breaking.** Just the squares that the rule names break off, and they stay where they broke. No weight is lost or made.
- **Moves.** A move is allowed, and listed, just when the rules say so, and a refused one changes nothing. Turns, rests and grips follow the rules. Nobody pulls twice, and no two holders stand on one spot.
- **Undo and replay.** Undo takes back just what's said above, and never leaves the page to move. A saved game is replayed in order, up to its first move that isn't allowed.
- **The end.** The game ends, the rounds are counted and the weight is shared out as the rules say. The winner has more than half.
- **The rivals.** Any move that a rival chooses is allowed. Hasty, Crafty and Cunning choose as well as a search that skips nothing would, looking one, two and four turns ahead, with twist and skids included. They rank a win above an unfinished game, and that above a loss. They prefer a sooner win or a later loss, and after that more weight. The proof supposes that a village has from 1 to 999 moves until the game ends, which is only tested.
- **Puzzles.** The searches for a hint and for Poppy's answer find what the rules promise, from any position. A try ends and earns its mark as the rules say, supposing that no crumb spans both barnyards. That Hint costs the star is only tested.
- **Saving.** The code that saves your game and its ribbon never runs while a puzzle is open. Apart from that, only marks and the sound's setting are saved.

The proofs rely on the crumb landing clear of the stones, in one piece, inside the wall, with an odd weight of at most 99, and with its haulers apart. That's checked as each game begins, and a test starts one on every meadow.

## What's only tested

- **The start.** Tests check the maps, the haulers' strengths and places, and that the pebbles lie alike for both villages. Random games on the grassy meadows still go as they did before Frozen Puddle was added.
- **The rivals' judgment.** A rival always finds a move. Dozy takes the best of five, and Crafty beats Dozy on every meadow and picks a handhold for its twist. On ice, Hint and every rival but Dozy find a skid that wins at once.
- **The twelve puzzles.** Each is as described above, and a try is replayed from its start. The hints solve each against every answer, and Poppy stops every wrong first move.
- **The page.** Tests play it by mouse, finger and keyboard, including the first move above, and read back the scores, the sums and the sentences. They check that it plays as the chosen rival and gives Cunning's move as a hint, and that it still plays if the worker's script is missing.
- **The fine points below.** Tests read the canvas's pixels, and act out two tabs, crashes and damaged saves. Scripts kill a real Chromium, restart its graphics and turn on high contrast.

Nothing tests how it sounds. A puzzle's hints and answers were timed by hand on a desktop, where the slowest took 0.6 seconds.

## Fine points

**Arrows.** Each hauler who has a hold shows an arrow, whose head is always in view while the crumb is at rest and nobody is picked. It reaches into the next cell. If someone else stands or points there, it stays in the hauler's own cell, along their side or across their feet. The preview of a turn shows each new pull as a pale arrow with its hauler's color and number, which starts from the cell's corner if someone stands there now.

**The picture.** Nothing covers a hauler's number, and no piece hides another. A skid is one glide, with the haulers riding along. By day, the cells and the chalk line stand out on ice as much as on grass. The page fits windows from 280 pixels across, and its longest known preview can be read at 320 by 568. The picture comes back after a graphics reset, and what's chosen or switched on stands out in high contrast.

**Several tabs.** The browser keeps one game, which is the one in which you last moved, took a move back or pressed Start. Any other tab goes on with its own game, which still earns its ribbon, and becomes the kept one if you move there. A rival's answer is kept only while its game is still the kept one. If two tabs have that game and both rivals answer, the first answer is kept, and a tab that you haven't played in takes it up.

**Crashes.** After a crash, the kept game, the ribbons and the marks are as they were three seconds before it, or later. They may take a moment to appear. The game that comes back drops a move that you're only choosing, and waits behind a puzzle. It gives way if you've moved, taken a move back or pressed Start meanwhile.

**Old and failed saves.** What earlier versions of the page saved still opens, but their game does so only until this version has saved one. So reload any tab that was open before an update. If the browser refuses a save, the page says so.

## Working on the code

The tests need Chromium. The last command writes the finished site to site/dist.

    stet prove
    stet test --scripts
    stet release

| In site/src | What it holds |
|-|-|
| rules/ | The game, the opponent, the puzzles and their solver, with their claims and lemmas |
| picture/ | What to draw at each moment, and the painting of it. board.tests reads its pixels |
| session.stet, standing.stet, search.stet | The game or puzzle that's being played, how it stands, and finding the page's moves and hints |
| hand.stet, navigation.stet | The move that's being chosen, and each way to change the position without a move |
| kept.stet, ribbons.stet, marks.stet, lasting.stet | What the browser saves, and the storage that outlasts a crash |
| playing.tests, rules/sample_games.tests | The helpers that the tests share |
| The rest | The views, the keys, the sentences and the sounds |

The page uses Stet's look, icons, dialog, shortcuts and data_table. It leaves out extra/undo, since a game is its list of moves, and Undo only has to shorten that. The puzzles are a list of buttons and not a data_table, since there's nothing to sort or compare.
