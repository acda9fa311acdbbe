# Reviews

## 2027-01-09, after Frozen Puddle (05e2d12)

One bug, in saving with two tabs. I found none in the rules, the skid, the rivals or the puzzles.

### Bug: looking at an old tab replaces the game that you last moved in

**Input.**
1. On a first visit, open the page in two tabs, A and B.
2. In A, which is Picnic Lawn against Dozy, have Wren pull up. Switch to B within a second, while the heave plays out.
3. In B, start a game on Frozen Puddle against a friend. Play Wren down, Marge down and Pip down.
4. Look at A for three seconds, and press nothing.
5. Go back to B and reload it.

**The right answer** is the Frozen Puddle game, with its three moves. README.md says under Playing that the browser keeps "the one that you last moved in", and that's B's.

**What it did.** It opened Picnic Lawn against Dozy, in round 2. Dozy had answered in A at step 4, and that game was the one saved. The Frozen Puddle game was gone, with no warning. The same happens if B is closed before step 4. (Under "What's only tested", README.md says that the game "last changed" is kept, which is a weaker promise.)

### For the owner to decide

- **Should a tip that swings across a barnyard end the game?** On Garden Path, for two people in a wide window, play Wren right, Otto up, Pip right and Marge up. As the crumb turns, its tip is drawn well onto Poppy's straw, with Poppy ahead by 25 to 0. It swings off again, and the game goes on. How to play says that the game ends "when it touches the straw of a barnyard", and a stone does count anywhere along a turn. The preview promises no win, so changing the words may be enough.
- **Should a ribbon outlast a crash, as a mark does?** I beat Dozy, earned a star in a puzzle, and killed the browser three seconds later. The star came back, but the ribbon and the winning move didn't. README.md says that the game is kept "from the moment that you move".

### What I tried

I played the built page in Chromium, against a model that I wrote from README.md's rules.

- **The rules.** 69 random games, of 1,954 moves, on all five meadows, by mouse in a wide and a tall window and by finger, with Undo and reloads mixed in. Each preview, sum, account, score, save and ending agreed with the model. They had 126 skids, 36 that a stone cut to one cell, and 102 whose first cell was blocked.
- **The rivals.** In 74 positions, Hasty, Crafty and Cunning chose as well as the model's search. The slowest answer took about 2 seconds. On Frozen Puddle, Bluebell can't force a win in three moves, and only one of its 33 first moves loses at once.
- **The puzzles.** The model agrees on each one's length, and finds one or two solutions. Following Hint solved all twelve, and left the waiting game alone.
- **Doing things twice.** Double clicks on the buttons that close a dialog or leave a puzzle, in twelve sizes of window. Enter after the last move, keys inside each dialog, winning the same ribbon twice, and 30 hints asked for and dropped. None did harm.
- **Saving and failures.** Saves that were cut short or empty, or had huge numbers or 20,000 moves, all opened. With storage full, the page says that it couldn't save. A tab left open on the version before Frozen Puddle didn't overwrite the newer game or ribbons. With the worker's script blocked, Cunning and a puzzle's Hint still answered.

I didn't try another browser, a real phone or the sound.

## 2027-01-09, a second look at the same code (2d4ce4d)

Two more bugs, both in what the page shows. Neither loses a saved game or changes a score. The bug above hasn't been fixed.

### Bug: after a graphics reset, the meadow is gone and everything that moves smears

**Input.**
1. Open the page in Chromium with graphics acceleration on, and start Frozen Puddle against a friend. In a wide window, play Wren down.
2. Make the browser restart its graphics process, as it does when a driver resets. I sent the DevTools command `Browser.crashGpuProcess`. With no graphics card, start Chromium with `--enable-gpu --use-angle=swiftshader --enable-unsafe-swiftshader --ignore-gpu-blocklist`.
3. Wait a few seconds, and play Marge down and Pip down.

**The right answer** is the same picture as without step 2. The browser gave the canvas back, with `contextrestored`, and the game goes on. Nobody can play it without seeing the stones, the line and the barnyards.

**What it did.** The ice, cells, chalk line, pebbles, wall and barns all vanished, leaving plain green. Each frame then stayed on the canvas, so there were dozens of overlapping crumbs and haulers. The page said nothing. The meadow vanished all three times that I tried, twice on Picnic Lawn. Undo and a new game on the same meadow didn't bring it back, but resizing the window or reloading did.

### Bug: in high contrast, New game doesn't show what you've chosen

**Input.** Turn on forced colors, as Windows' contrast themes do. I emulated `forced-colors: active`, in dark. Open New game, and click Narrow Gate and then Cunning.

**The right answer** is that those two cards stand out, as they do in ordinary colors. Start replaces the saved game, so you need to see what it will start.

**What it did.** All ten cards have the same border and background, and no radio button shows. The Sound button and the chosen hauler's button do show their state in this mode.

### For the owner to decide

- **Should a hauler's arrow always show?** On Picnic Lawn in a wide window, open with Wren down. Bruno stands in the next cell and hides Wren's whole arrow, so on the meadow Wren seems not to be pulling. The sums are right. README.md promises only that numbers aren't covered.
- **Should a stylus tap once to look?** With an emulated pen that doesn't hover, tap Bruno and then the arrow below him. It heaves at once, with no preview. README.md says "On a touch screen, tap once to look and again to heave", which holds for a finger.
- **Should a double click on a hauler's hat make a move?** On Picnic Lawn, double-click Bruno's hat. The first click picks him, and the second plays Bruno up, whose arrow has just appeared there. On his face it only picks him. In a puzzle, taking a move back costs the star.
- **Should the rival give up on a download that hangs?** When the request for the worker's script got no answer, even Dozy was still "putting their heads together" a minute later. It moved once the connection was dropped.
- **Should the page fit a phone with large text?** With the browser's font at 24 pixels, in a window of 360 by 640, it scrolls sideways, and New game and "Heave to confirm" are cut off. At 20 pixels it overflows at 320 across.

### What I tried

The last review covered the rules, so I only read those, and played the built page in Chromium under other conditions. Apart from the above, none did harm.

- **Random input.** About 3,500 clicks, taps, keys, hints, pauses, resizes and changes of game or puzzle, without waiting for heaves to end. It never stuck or logged an error, and each of 101 reloads showed the same game.
- **Settings.** Dark mode, reduced motion, blocked storage, and 23 sizes of window at three sizes of font. With reduced motion, a double click on the last Heave didn't press the button that took its place.
- **Interruptions.** Leaving in mid-heave and coming Back, and freezing the tab during the rival's turn. Memory stayed near 3 MB over five idle minutes.
- **Fingers and keys.** A swipe or a pinch that starts on a planned move doesn't make it. Caps Lock, the number pad and AZERTY's shifted digits work. On a Russian layout, the N key does nothing.
- **Sound.** Tones start even if Escape was the first key pressed, and muting outlasts a reload. I didn't listen to them.

I didn't try another browser, a real phone or pen, or a screen reader.
