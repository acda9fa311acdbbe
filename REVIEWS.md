# Reviews

## 2027-01-09, after Frozen Puddle (05e2d12)

One bug, in saving with two tabs. I found none in the rules, the skid, the rivals or the puzzles.

### Bug: looking at an old tab replaces the game that you last moved in

**Input.**
1. On a first visit, open the page in two tabs, A and B.
2. In A, which is Picnic Lawn against Dozy, have Wren pull up. Switch to B within a second, while the heave plays out.
3. In B, start a game on Frozen Puddle against a friend. Play Wren down, Marge down and Pip down.
4. Look at A for three seconds, and press nothing.
5. Go back to B and reload it.

**The right answer** is the Frozen Puddle game, with its three moves. README.md says under Playing that the browser keeps "the one that you last moved in", and that's B's.

**What it did.** It opened Picnic Lawn against Dozy, in round 2. Dozy had answered in A at step 4, and that game was the one saved. The Frozen Puddle game was gone, with no warning. The same happens if B is closed before step 4. (Under "What's only tested", README.md says that the game "last changed" is kept, which is a weaker promise.)

### For the owner to decide

- **Should a tip that swings across a barnyard end the game?** On Garden Path, for two people in a wide window, play Wren right, Otto up, Pip right and Marge up. As the crumb turns, its tip is drawn well onto Poppy's straw, with Poppy ahead by 25 to 0. It swings off again, and the game goes on. How to play says that the game ends "when it touches the straw of a barnyard", and a stone does count anywhere along a turn. The preview promises no win, so changing the words may be enough.
- **Should a ribbon outlast a crash, as a mark does?** I beat Dozy, earned a star in a puzzle, and killed the browser three seconds later. The star came back, but the ribbon and the winning move didn't. README.md says that the game is kept "from the moment that you move".

### What I tried

I played the built page in Chromium, against a model that I wrote from README.md's rules.

- **The rules.** 69 random games, of 1,954 moves, on all five meadows, by mouse in a wide and a tall window and by finger, with Undo and reloads mixed in. Each preview, sum, account, score, save and ending agreed with the model. They had 126 skids, 36 that a stone cut to one cell, and 102 whose first cell was blocked.
- **The rivals.** In 74 positions, Hasty, Crafty and Cunning chose as well as the model's search. The slowest answer took about 2 seconds. On Frozen Puddle, Bluebell can't force a win in three moves, and only one of its 33 first moves loses at once.
- **The puzzles.** The model agrees on each one's length, and finds one or two solutions. Following Hint solved all twelve, and left the waiting game alone.
- **Doing things twice.** Double clicks on the buttons that close a dialog or leave a puzzle, in twelve sizes of window. Enter after the last move, keys inside each dialog, winning the same ribbon twice, and 30 hints asked for and dropped. None did harm.
- **Saving and failures.** Saves that were cut short or empty, or had huge numbers or 20,000 moves, all opened. With storage full, the page says that it couldn't save. A tab left open on the version before Frozen Puddle didn't overwrite the newer game or ribbons. With the worker's script blocked, Cunning and a puzzle's Hint still answered.

I didn't try another browser, a real phone or the sound.
