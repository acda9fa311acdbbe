# The Enormous Crumb

A crumb the size of a barn has landed between two tiny villages, and each has three haulers on it. You change one hauler a turn, and then all six heave. When the crumb turns, every pull turns with it, so the way to win is to get your rivals hauling it to your barn.

It's a web page, written in Stet and drawn on a canvas. Stet's pages are experimental, and this one has been tried only in Chromium.

    stet run --watch    # serves it at http://127.0.0.1:8080, with Node 22.15 or later
    stet test --scripts # the page's tests need Chromium, and so do the scripts in test/
    stet prove
    stet release        # writes the site to site/dist

## Playing

Click a hauler, and then an arrow beside them or a handhold on the crumb. Pointing at one first shows just what it would do, and the gold ones turn the crumb. On a touch screen, tap once to look and again to heave. With a keyboard, 1, 2 and 3 pick a hauler, the arrows, N and P try moves, and Enter heaves.

Each hauler who has a hold shows an arrow, whose head is always in view while the crumb is at rest and nobody is picked. It reaches into the next cell. If someone else stands there or points there, it stays in the hauler's own cell, along their side or across their feet.

The preview gives the score that the move would leave, with Bluebell's first. It outlines where the crumb would land, and for a turn it shows each hauler's new pull as a pale arrow with their color and number. If someone stands in that cell now, the arrow starts from its corner. Nothing covers a hauler's number.

**New game** has five meadows, four rivals, and a game for two people at one screen. There's **Undo**, and a **Hint**, which is dropped if you choose for yourself before it comes. Each meadow shows a ribbon for the hardest rival that you've beaten there, with hints and Undo or without.

**The browser keeps one game,** the one in which you last moved, took a move back or pressed Start. A rival's answer is kept with its game only while that's still the kept one. Any other tab goes on with its own game, which still earns its ribbon, and becomes the kept one if you move there. If two tabs have the kept game and both rivals answer, the first answer is kept, and a tab that you haven't played in takes it up. A game from an earlier version of the page opens only until this one has saved a game, so reload any tab that was open before an update.

**After a crash,** the kept game, the ribbons and the marks are as they were three seconds before it, or later. They may take a moment to appear. The game that comes back drops a move that you're only choosing, and waits behind a puzzle, but gives way if you've moved, taken a move back or pressed Start meanwhile.

## The rules

- **A move** gives one hauler a new direction, or a free handhold, from which they pull straight out. A handhold is free if nobody stands in the cell beside it, so a hauler in a notch takes up both of its handholds. That hauler goes on pulling, but can't be picked on their village's next turn.
- **The sums.** The haulers' strengths are 5, 3 and 2. A hauler's twist is their strength times the cells by which their line of pull misses the raisin.
- **The heave.** A total twist of two fifths of the crumb's weight turns it a quarter round the raisin. Failing that, a total pull of a twelfth of its weight slides it one cell, along the stronger axis. A tie goes toward a barn.
- **The skid.** Frozen Puddle is Picnic Lawn in winter. When the crumb slides there, and the total pull that way is a third of its present weight or more, it skids two cells in one heave. If a pebble or the wall is in the way of the second cell, it slides just one, and nothing breaks. If one is in the way of the first, it jams, snags or breaks as on any meadow. The sums say what pull makes it skid.
- **Stones.** Pebbles and the wall stop the crumb, at the end of a motion or anywhere along a turn. Haulers climb over them.
- **Corners.** If only corners strike, and the effort to spare is at least their weight, they break off, with anything that they alone held on. That takes the turn, and whoever held them lets go. The raisin and the squares beside it never break. Pieces stay where they broke, even in a cell that already has one, and aren't obstacles.
- **The end** comes when a heave leaves the crumb touching a barnyard, or at sunset after 15 rounds. The village with more weight on its side of the line wins, counting the pieces. Every crumb's weight is odd, so there are no draws.

The brief leaves the numbers, the ending and the resting to the builder. Resting is there because in trial games without it, nearly every move was simply cancelled by the next.

## Puzzles

**Puzzles** lists twelve positions from real games, in which you bring the crumb home for Bluebell in one, two or three moves. None can be forced in fewer, and at most two first moves solve each.

- **The end.** The usual rules apply, apart from sunset. It's solved when Bluebell wins with the crumb touching its barnyard, by either village's heave. It's failed when your last move doesn't do that, and Poppy doesn't answer that move. It's also failed if the game ends any other way.
- **Poppy** plays an answer that stops you if there is one, and otherwise one that holds out longest. In the same position it always plays the same one.
- **Hint** shows a move that solves it in the fewest moves, or says that none can. **Undo** stops at the puzzle's start.
- **Marks.** Solving a puzzle earns a tick, or a star if that try used neither Hint nor Undo. Asking for a hint counts, even if you choose before it comes. Try again, or picking from the list, begins a fresh try. A mark is saved as the solving move is made, and is never lost or lowered. Puzzles earn no ribbons.
- **Your game waits,** and nothing in a puzzle changes it. Back to game returns to it, and so does a reload, since a try isn't saved. Starting a new game leaves the puzzle, and cancelling that dialog doesn't.

## What's proved

These hold for every game, by claims in site/src/rules. The last one's claims are in session.stet and app.stet.

The proofs are about the rules. That the page follows them is only tested: what it draws and says, what each button does, and that it saves the right game, ribbon or mark. They also leave out numbers too large for an Int, which a meadow of 12 by 9 doesn't reach.

**The heave**
- The totals are the exact whole-number sums of every hauler's pull and twist, however the crumb has turned.
- The crumb tries a turn or a slide just when those totals are enough, and in the direction that they give. A tie goes toward a barn.
- A slide becomes a skid of two cells just when the game is on Frozen Puddle, the pull that way is a third of the present weight or more, and the crumb fits at both cells.
- A heave on ice does just what it would on grass, except that a skid goes one cell further than the slide would have. So a skid breaks nothing.
- The crumb never passes through a stone. All through a slide, a skid or a turn, the middle of each square stays a cell or more from the middle of each stone. So no part of the crumb comes within 0.29 of a cell of a stone's middle. For a turn, that's proved at the angles whose sine and cosine are fractions, which come as close as you like to every other angle.
- It makes the motion if no square strikes a stone, and otherwise stays where it is. A slide strikes only a stone that it would land on. It's only tested that a turn isn't stopped by a stone that's clear of its path.
- It's always in one piece, and inside the wall.

**Breaking**
- Squares break just when all that strike are corners, and the effort to spare covers their total weight. Those corners go, with whatever they alone held on, and nothing else does. The raisin and the four squares beside it never break.
- No weight is lost or made. The pieces have the weights and places of the squares that went, and stay there.

**Moves**
- Bluebell starts, the villages take turns, and a hauler rests for just their village's next turn.
- A move is allowed, and is in the list of moves, just when the rules above say so. One that's refused changes nothing.
- After a move, the mover has the grip that was asked for and the others keep theirs, except that whoever's square broke off lets go.
- A hauler who has a hold is on a bare side of the crumb. Nobody pulls twice, and no two holders stand on one spot.
- A saved game is replayed in order from the start of its own meadow, and stops short only at a move that isn't allowed. Undo drops a person's latest move and the page's answer to it, and never leaves the page to move.

**The end**
- A game ends just when a heave leaves part of the crumb in a barnyard, or 15 rounds are up. A tip that swings across a barnyard during a turn doesn't end it.
- The round's number goes up after each of Poppy's turns, and stops when the game ends.
- Each square and each piece counts for the side that it lies on. The two scores add up to what landed, and the winner has more than half.

**The opponent**
- Any move that it chooses is allowed. That it always finds one is only tested.
- Hasty, Crafty and Cunning choose as well as a search that skips nothing would, looking one, two and four turns ahead. That search plays by the rules above, twist and skids included. The proof supposes that a village always has between 1 and 999 moves until the game ends, which is only tested.
- It ranks any win above an unfinished game, and that above any loss. It prefers a sooner win and a later loss whatever the scores, and after that the greater weight. How it ranks unfinished games among themselves is a matter of judgment, and is only tested.

**Puzzles**
- From any position, the search for a hint finds a move that solves it in the fewest turns, whatever Poppy does. It finds none only if no move can in the turns that are left.
- The search for Poppy's answer finds one that stops you if any does, and otherwise one that holds out longest. It finds none only if Poppy has no move.
- A try is solved just when the crumb is in Bluebell's barnyard and Bluebell has more than half of the weight, supposing that no crumb spans both barnyards. It goes on just while the game does and you have a move left.
- A try earns a mark just when it's solved. That's a star if you had no help, and otherwise a tick. Undo counts as help. That Hint does too is only tested.
- Undo takes back your latest move and any answer, and stops at the puzzle's start.
- The code that saves your game and its ribbon never runs while a puzzle is open. The only other code that saves anything is for marks and the sound's setting. That Back to game finds your game as you left it is only tested.

## What's checked as each game begins

The proofs rely on how the crumb lands: clear of the stones, in one piece, inside the wall, with an odd weight of at most 99, and with its haulers apart. A game that didn't would panic, and a test starts one on every meadow.

## What's only tested

- **The start.** Reading the pebbles and the crumb from a map, the haulers' strengths, and where they first stand. The pebbles lie alike for both villages, and Frozen Puddle starts as Picnic Lawn does.
- **Whole games.** Random ones always have a move until they end. Forty on each of the four grassy meadows go just as they did before Frozen Puddle was added.
- **The opponent's play.** Dozy takes the best of five moves, and Crafty beats Dozy on every meadow. Crafty picks a handhold whose twist turns your strength toward its barn. On ice, Hint and every rival but Dozy find a skid that wins at once.
- **The twelve puzzles.** A real game reaches each, long before sunset. The proved search shows that each takes just its number of moves, and has one or two solutions. Following the hints solves each against every answer, and Poppy stops every wrong first move. A search that skips nothing agrees on those of one and two moves. Replaying a try from its puzzle's start is only tested, too.
- **The page.** Tests play it by mouse, finger and keyboard, and read back the score, the sums, the sentences and the canvas's pixels. They check that it plays as the rival that was chosen, and gives Cunning's move as a hint. They also interrupt it with Undo, a new game, a reload, a second tab and a damaged save. They play puzzles in the same ways, and open and leave them in mid-heave and while Poppy is thinking.
- **Saving.** Whatever is done in two tabs, and whenever their rivals answer, the game that a person last changed is the one that's kept. Marks outlast a reload, a worse try and another tab's saves. If the browser refuses to save one, the page says so. A script kills Chromium three seconds after a move, and finds the game, its ribbon and a star on reopening. In crashes that a test acts out, nothing that comes back replaces what was done since. What earlier versions saved still opens.
- **The picture.** No piece hides another, and the page fits windows from 280 pixels across. For any two haulers, and all through random games, each arrow touches its own hauler, and its head is on the canvas and clear of the other arrows and the numbers. In some of those games, the pixels show that nothing is painted over a head. In one preview of a turn, the outline, the arrows and the haulers' numbers all show, and in random games no turned pull's number lands on another. The longest preview that a random search found fits a window of 320 by 568. A skid is one glide with the haulers riding along, and its preview is outlined where it ends. By day, the cells and the chalk line stand out on ice as much as on grass. A script restarts Chromium's graphics, in a game and a puzzle, and finds the same picture a second after the canvas is given back.
- **High contrast.** A script turns on Chromium's forced colors, dark and light, and clicks each card of New game, each hauler's button and Sound. Just what's chosen or switched on stands out, and all of them can be read.

Nothing tests how it sounds, or the search that the page falls back on if its worker can't be loaded. A puzzle's hints and answers were timed by hand, in Chromium on a desktop, where the slowest took 0.6 seconds.

## The code

| In site/src | |
|-|-|
| rules/ | The game, the opponent, the puzzles and their solver, as plain functions on whole numbers |
| rules/clearance.stet, rules/proofs/ | What it means to pass clear of a stone, and the lemmas for that and for the search |
| picture/ | What to draw at each moment, and the painting of it |
| session.stet, hand.stet | The game or the puzzle that's being played, and the move that's being chosen |
| kept.stet, ribbons.stet, marks.stet | The game that the browser keeps, and what the player has earned |
| The rest | The views, the keys, the sentences and the sounds |

It uses Stet's look, icons, dialog, shortcuts and data_table. It leaves out extra/undo, since a game is its list of moves, and Undo only has to shorten that. The puzzles are a list of buttons and not a data_table, since there's nothing to sort or compare.
