# Reviews

The four bugs below have been fixed, and so have the blank plan and the chalk that came back under a press. README.md says what holds today.

## 2027-01-09, at c746ac3

I played the built page in Chromium, with a mouse, keys and emulated touch. There are two bugs. Neither loses a wall or a star, and no proved rule failed.

### Bugs

**1. On a phone that's held sideways, the page all but stops scrolling, and trying builds a wall.**

- Input: on a touch screen of 844 × 390, open mound 1. Swipe up on the story until it has gone, and then swipe up again to reach the chamber, Undo or Hint. It's the same at 740 × 360.
- Right answer: an ordinary swipe reaches the tools and the ring, or they're in view. The game can't be played without them. README.md also says that a sightline is only useful while both of its ends are in view.
- What it did: the plan is 824 × 687 px, so it fills the screen. A swipe on it scrolls nothing, and builds a wall or moves the sun. A swipe 1, 5 or 9 px from the left edge, in the 10 px margin, didn't scroll either, and the first built and saved a wall that took all 6.0 m of stone. Undo was then off the screen. Two fingers didn't scroll, and a flick from the story stopped with the plan still filling the screen. Only the outermost pixel on the left scrolled.

**2. After the browser is killed, the page forgets the friend's puzzle, and opens the wrong one.**

- Input: open mound 2, and kill the browser 2 seconds later. Start it again on the link `?walls=a602-901-799-903z`, wait 2 seconds, and draw (600, 900) to (800, 900). Quit normally, and then visit the plain address.
- Right answer: the friend's puzzle opens, and is in the row. README.md says that a visit opens the puzzle that was opened last, and that the one whose link was followed last stays in the row. That's what happens if the first quit is a normal one too.
- What it did: mound 2 opened, and the row had no friend's puzzle, even after a reload. The link was followed *after* the crash, and was still forgotten. Only following it again brought back the puzzle and its wall.
- The other way round fails too. Follow the link, kill the browser 2 seconds later, and visit the plain address. Mound 1 opens, and the friend's puzzle isn't in the row until a reload. If an older link had been followed, that older puzzle opens in its place.
- The kill needn't be so prompt. After 70 seconds of play, one that came 15 seconds after the last choice of mound did the same as the first case.

### For the owner to decide

README.md names each of these gaps, and I saw each one.

- **One rough tracing can stop "Build the chalk" altogether.** On mound 6, draw (775, 1070) to (830, 1030), which is 35 cm short of the first mark, and (1040, 1025) to (945, 960). Press Hint twice, and C. It says "There isn't enough stone for that.", and builds nothing. It doesn't say which wall to remove, and this is the stuck player that the button is for.
- **A reload makes "Start again" and "Clear all walls" final.** Each takes one press, and doesn't ask. A shaped site that hasn't been shared is then gone for good. So are the walls that earned a star, though the star stays.
- **Two tabs that save at the same moment lose one's wall, with no warning,** even on different mounds. It happened at up to 7 ms apart, and not at 14 ms, so it took a script.

Refused gaps of 60 to 74 cm, a believed best, walls off the steps and cut early links are as README.md says, and the owner has settled them.

### Smaller things

- "Next mound" appears under the right-hand part of "Build the chalk". At 1280 px, a double click there solves mound 1 and leaves it at once. The work is saved.
- If a mound's best can't be read and its walls solve it, the page says "The passage is true." but gives no best or star for them as it opens.

### What held

- 149 random links with shaped sites, up to the limits on hills, boulders and marshes. Every cell of the ring, and each verdict, agreed with a separate model that uses exact fractions.
- 408 presses of C on those puzzles, among rough tracings and marks that nearly coincide. Each agreed with a model of the ticket, and so did Undo and Redo.
- All eight mounds by their hints, and some 2,300 random drags, keys and reloads in two tabs, with no panic and no step over 0.3 s.
- Back to a cached page after another had built, full storage, damaged and cut records, cut and overlong links, and the help opening in the middle of a drag. Walls and stars outlasted every kill.

I didn't try a real phone, or another browser.

## 2027-01-09, again, at d2cf017

The code is the same, so the two bugs above still stand. I looked where that review didn't: what a press takes hold of, the layout under the pointer, keyboards, and unusual browser settings. There are two more bugs. Each changes the walls in a way that the player didn't ask for, and Undo takes it back. No proved rule failed.

### Bugs

**1. On a phone, a finger that's right on one wall picks up another.**

- Input: on a touch screen of 390 × 844, open mound 8, press Hint five times, and build the chalk. Touch the very middle of the upright wall, at (917, 705). Then press "Remove the wall", or drag a meter down instead.
- Right answer: that wall, the fifth, is removed or moved. It's the only stone under the touch. README.md says "Drag a wall or one of its ends to move it", and that a gesture asks for "the right change to the right wall".
- What it did: it took "Wall 4, end B", which is 76 cm away across bare ground. Remove took away the fourth wall. The drag pulled that wall's end from (985, 740) to (985, 840), left 4 mornings wrong, and was saved. The fifth wall never moved.
- At 360 px I tapped every 10 cm along the fifth wall. Eight of the 16 taps took the third or the fourth wall, and none took the fifth as a whole. At 390 and 430 px, six and five took the fourth.
- It needn't be an end. On mound 2 at 390 px, draw (700, 600) to (700, 900), draw another at x = 900, and drag that to x = 780. A tap on the middle of the first takes the second.
- A mouse does it only when walls are very close. At 1280 × 800, with walls along y = 900 and y = 930, a click on the first at (400, 905) takes the second.

**2. At some window heights, a click on a wall moves it 20 to 25 cm, and spoils a true passage.**

- Input: use a mouse, and scroll bars that take up room, in a window whose inside is 1366 × 702. On mound 8, press Hint five times, build the chalk, and let the year finish playing. Click the third wall, at (747, 662), letting the mouse slip 1 px before the button comes up.
- Right answer: the wall is selected and stays where it is, as it does at a height of 698 or 708. A slip of 1 px is under 3 cm.
- What it did: as the button went down, a scroll bar appeared and the plan jumped 7.5 px to the left. The wall went from (670, 660)–(825, 665) to (695, 660)–(850, 665), and was saved there. "The passage is true." became "6 mornings are still wrong."
- The range is narrow. It happened at heights of 700 to 706 on Midwinter. At 1280 × 720 it happened on five days of the 48, such as "2 days before Spring Equinox", and moved the wall 20 cm. A click with no slip moves nothing, and I didn't see it on mounds 6 and 7. The heights will depend on the fonts.

### For the owner to decide

- **On a phone, a new wall can't begin within about 90 cm of another.** The drag takes hold of the old one. At 390 px on mound 8, draw (1105, 710) to (985, 740), and then (920, 780) to (915, 630), which are the last two hints. There's still one wall, and it now ends at (980, 590). A finger needs room, so this may be wanted, but neither the help nor README.md mentions it.

### Smaller things

- If the browser's graphics process crashes, the plan goes blank, and stays so until something on it changes, such as the day.
- While the button is held down on a true passage, its chalk comes back, although README.md says that it's hidden then.
- A nudge right and then left is a step for Undo, and undoing it changes nothing.
- A wall whose end is dragged onto its other end can then only be picked up by an end, so a drag stretches it and doesn't move it.
- On a Russian keyboard, the key in W's place adds no wall. With forced colors on white, the ring's four main names all but vanish.

### What held

- With storage blocked, the game, Undo and links all work, and it says that changes couldn't be saved. Clearing the site's data while the page is open gives a fresh start, with no panic.
- Some 6,000 random steps of up to three fingers, cancelled touches and buttons, on mounds 7 and 8 and open ground, gave no panic and left no gesture stuck.
- The largest design, of 24 walls, 12 boulders and 8 marshes, was made by keys, shared, and solved by its hints. With the processor slowed six times, a nudge on it took 0.16 s.
- Links with a tracking parameter, a fragment or escaped dashes open. Those with bad escapes, huge numbers or a trailing full stop give the warning.
- Keys don't reach the plan from behind the Share dialog. Caps Lock, a right click in the middle of a drag, and letting go outside the plan do no harm. W works on every mound, and Undo keeps 200 steps.
- The beam still shows through a slit of about a centimeter. Nothing scrolls sideways at nine widths from 360 to 2560 px, though at 320 px, with a friend's puzzle in the row, the page is 2 px too wide.

It was all in Chromium, and touch was emulated.
