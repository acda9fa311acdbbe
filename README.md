# The Enormous Crumb

A crumb the size of a barn has landed between two tiny villages, and each has three haulers on it. You change one hauler a turn, and then all six heave. When the crumb turns, every pull turns with it, so the way to win is to get your rivals hauling it to your barn.

It's a web page, written in Stet and drawn on a canvas. Stet's pages are experimental, and this one has been tried only in Chromium.

    stet run --watch    # serves it at http://127.0.0.1:8080, with Node 22.15 or later
    stet test           # the page's tests need Chromium
    stet prove
    stet release        # writes the site to site/dist

## Playing

Click a hauler, and then an arrow beside them or a handhold on the crumb. Pointing at one first shows just what it would do, and the gold ones turn the crumb. On a touch screen, tap once to look and again to heave. With a keyboard, 1, 2 and 3 pick a hauler, the arrows, N and P try moves, and Enter heaves.

**New game** has four meadows, four rivals, and a game for two people at one screen. There's **Undo** and a **Hint**. The browser keeps the game that you last moved in, and a ribbon for each rival that you've beaten on each meadow, with hints or without.

## The rules

- **A move** gives one hauler a new direction, or a free handhold, from which they pull straight out. That hauler goes on pulling, but can't be picked on their village's next turn.
- **The sums.** The haulers' strengths are 5, 3 and 2. A hauler's twist is their strength times the cells by which their line of pull misses the raisin.
- **The heave.** A total twist of two fifths of the crumb's weight turns it a quarter round the raisin. Failing that, a total pull of a twelfth of its weight slides it one cell, along the stronger axis. A tie goes toward a barn.
- **Stones.** Pebbles and the wall stop the crumb, at the end of a motion or anywhere along a turn. Haulers climb over them.
- **Corners.** If only corners strike, and the effort to spare is at least their weight, they break off, with anything that they alone held on. That takes the turn, and whoever held them lets go. The raisin and the squares beside it never break. Pieces stay where they broke, and aren't obstacles.
- **The end** comes when the crumb touches a barnyard, or at sunset after 15 rounds. The village with more weight on its side of the line wins, counting the pieces. Every crumb's weight is odd, so there are no draws.

The brief leaves the numbers, the ending and the resting to the builder. Resting is there because in trial games without it, nearly every move was simply cancelled by the next.

## What's proved

These hold for every game, by claims in site/src/rules. They say nothing of numbers too large for an Int, which a meadow of 12 by 9 doesn't reach.

- The totals are the exact whole-number sums of every hauler's pull and twist, however the crumb has turned.
- The crumb tries a turn or a slide just when those totals are enough, and in the direction that they give. It makes that motion if the way is clear, and otherwise stays where it is. Which way a tie goes is only tested.
- The crumb never lies on an obstacle, and never moves if one is in a square's path. Which cells a turn's path covers is only tested, against a square that swings a degree at a time, and so is reading the pebbles from a map.
- No weight is lost or made. Each piece has the weight and the place of a square that the crumb had, and the two villages' scores add up to what landed. Which squares break, and when, is only tested.
- A hauler who has a hold is on a bare side of the crumb. Nobody pulls twice, and no two holders stand on one spot.
- A move that's refused changes nothing. Whose turn it is and who's resting are only tested.

That the crumb starts clear of the pebbles, with its haulers apart, is checked as each game begins.

## What's only tested

- **The opponent.** It searches by the game's own rules, so it sees a handhold's twist as well as its pull. Tests compare it with a search that skips nothing, and have it pick a handhold whose twist turns your strength toward its barn.
- **Whole games.** Random ones always have a move, keep the crumb in one piece and inside the wall, and end with the right winner.
- **The page.** Tests play it by mouse, finger and keyboard, and read back the score, the sums, the sentences and the canvas's pixels. They also interrupt it with Undo, a new game, a reload, a second tab and a damaged save.

Nothing tests how it sounds.

## The code

| In site/src | |
|-|-|
| rules/ | The game and the opponent, as plain functions on whole numbers |
| picture/ | What to draw at each moment, and the painting of it |
| session.stet, hand.stet | The game that's being played, and the move that's being chosen |
| The rest | The views, the keys, the sentences and the sounds |

It uses Stet's look, icons, dialog, shortcuts and data_table. It leaves out extra/undo, since a game is its list of moves, and Undo only has to shorten that.
