# Reviews

## 2027-01-09, at c746ac3

I played the built page in Chromium, with a mouse, keys and emulated touch. There are two bugs. Neither loses a wall or a star, and no proved rule failed.

### Bugs

**1. On a phone that's held sideways, the page all but stops scrolling, and trying builds a wall.**

- Input: on a touch screen of 844 × 390, open mound 1. Swipe up on the story until it has gone, and then swipe up again to reach the chamber, Undo or Hint. It's the same at 740 × 360.
- Right answer: an ordinary swipe reaches the tools and the ring, or they're in view. The game can't be played without them. README.md also says that a sightline is only useful while both of its ends are in view.
- What it did: the plan is 824 × 687 px, so it fills the screen. A swipe on it scrolls nothing, and builds a wall or moves the sun. A swipe 1, 5 or 9 px from the left edge, in the 10 px margin, didn't scroll either, and the first built and saved a wall that took all 6.0 m of stone. Undo was then off the screen. Two fingers didn't scroll, and a flick from the story stopped with the plan still filling the screen. Only the outermost pixel on the left scrolled.

**2. After the browser is killed, the page forgets the friend's puzzle, and opens the wrong one.**

- Input: open mound 2, and kill the browser 2 seconds later. Start it again on the link `?walls=a602-901-799-903z`, wait 2 seconds, and draw (600, 900) to (800, 900). Quit normally, and then visit the plain address.
- Right answer: the friend's puzzle opens, and is in the row. README.md says that a visit opens the puzzle that was opened last, and that the one whose link was followed last stays in the row. That's what happens if the first quit is a normal one too.
- What it did: mound 2 opened, and the row had no friend's puzzle, even after a reload. The link was followed *after* the crash, and was still forgotten. Only following it again brought back the puzzle and its wall.
- The other way round fails too. Follow the link, kill the browser 2 seconds later, and visit the plain address. Mound 1 opens, and the friend's puzzle isn't in the row until a reload. If an older link had been followed, that older puzzle opens in its place.
- The kill needn't be so prompt. After 70 seconds of play, one that came 15 seconds after the last choice of mound did the same as the first case.

### For the owner to decide

README.md names each of these gaps, and I saw each one.

- **One rough tracing can stop "Build the chalk" altogether.** On mound 6, draw (775, 1070) to (830, 1030), which is 35 cm short of the first mark, and (1040, 1025) to (945, 960). Press Hint twice, and C. It says "There isn't enough stone for that.", and builds nothing. It doesn't say which wall to remove, and this is the stuck player that the button is for.
- **A reload makes "Start again" and "Clear all walls" final.** Each takes one press, and doesn't ask. A shaped site that hasn't been shared is then gone for good. So are the walls that earned a star, though the star stays.
- **Two tabs that save at the same moment lose one's wall, with no warning,** even on different mounds. It happened at up to 7 ms apart, and not at 14 ms, so it took a script.

Refused gaps of 60 to 74 cm, a believed best, walls off the steps and cut early links are as README.md says, and the owner has settled them.

### Smaller things

- "Next mound" appears under the right-hand part of "Build the chalk". At 1280 px, a double click there solves mound 1 and leaves it at once. The work is saved.
- If a mound's best can't be read and its walls solve it, the page says "The passage is true." but gives no best or star for them as it opens.

### What held

- 149 random links with shaped sites, up to the limits on hills, boulders and marshes. Every cell of the ring, and each verdict, agreed with a separate model that uses exact fractions.
- 408 presses of C on those puzzles, among rough tracings and marks that nearly coincide. Each agreed with a model of the ticket, and so did Undo and Redo.
- All eight mounds by their hints, and some 2,300 random drags, keys and reloads in two tabs, with no panic and no step over 0.3 s.
- Back to a cached page after another had built, full storage, damaged and cut records, cut and overlong links, and the help opening in the middle of a drag. Walls and stars outlasted every kill.

I didn't try a real phone, or another browser.
