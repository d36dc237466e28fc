# A Passage for Midwinter

This is a puzzle game about aiming a stone passage at the sunrise. Each carving in a chamber asks for light on certain mornings, and on no others. You draw walls, with too little stone, until every morning of the year is right.

There are eight mounds, each with hints and a star for thrift. After them comes open ground, where you can shape a mound of your own, build on it, and send it to a friend as a new puzzle.

## Starting it

The game is a web page written in Stet. With Stet and Node 22.15 or later, run this in the project's folder, and then open http://127.0.0.1:8080.

    stet run --watch

The first mound, The Fallen Passage, lets in too much light. The page says:

    Spiral    9 of 9 mornings lit, 16 stray
    16 mornings are still wrong.
    Use 1.6 m of stone or less to earn a star.

Press **Hint**, which chalks a wall on the ground, and then press **Build the chalk**. The year plays once round, and the page says:

    Spiral    9 of 9 mornings lit, no others
    The passage is true.
    Your best is 3.6 m. A star takes 1.6 m or less.

To earn the star, press Undo and find a shorter wall. Drag on the ground to draw one, and drag it or one of its ends to move it. Each line on the plan runs from a carving to one day's sunrise, so block the red ones and leave the gold ones open. Drag round the calendar ring, or along the sky, to watch the beam through the year.

Everything can be done from the keyboard too, and `?` lists the keys. Your work is saved in the browser.

## What's proved, and what's only tested

These things are proved, for any walls on any mound:

- A carving is lit exactly when the line to that day's sunrise clears every stone, and a mound is solved exactly when all 48 mornings are right.
- Your walls always leave a way in, and never take more stone than there is.
- A save only gives a best or a star to walls that solve that mound, and never makes a best worse.
- A link's code gives a friend the very puzzle that you made, and your own walls solve it.

Other things are only tested: where the sun rises, that the eight mounds can be solved, that a press or a key asks for the right change, that Undo brings back the right walls, that each change is saved, which puzzle opens, and everything that's shown.

The proofs don't rule out a panic or a hang. They use the code's own figures for a wall's thickness and least cost, a person's width, the field's edges and the size of a step. That those figures are right is only tested.

## The rules

A rule that's marked as proved names the files in site/src that have its claims. The others are only tested. Sites and walls that come from storage or from a link go through the same checks as those that you make.

### Light

- The year has 48 days, and east is up. The sun climbs at a slant, so a hill moves its rising to the right. It passes each place on the skyline twice a year, so mornings come in pairs. A sunrise is a point on the hills, so the line that you see is the very line that's checked.
- **Proved:** A carving is lit exactly when the straight line from its middle to that day's sunrise clears every wall and boulder. That's about every point of the line and the stone, with no rounding or sampling, and light that only grazes a stone is stopped. (rules/light.stet, rules/geometry.stet)
- **Proved:** The calendar that's worked out is right about each carving on all 48 days. A mound is solved exactly when every one of those mornings is as the carving asks. (rules/light.stet)

### Walls

- A wall is 30 cm thick. Its least cost is a meter, or scattered posts would always beat a passage. A person is 60 cm wide, and can wade through a marsh.
- **Proved:** A wall costs its length from tip to tip, rounded up to 10 cm, or the least cost if that's more. The walls never cost more stone than there is. Their ends stay in the field, and they keep off the chamber's floor and the marshes. (rules/layout.stet)
- **Proved:** They always leave a route from the gate to the middle of the chamber. A person on it touches no stone, and stays wholly on the plan and below the skyline. (rules/corridor.stet, rules/layout.stet)
- **Proved:** Walls are only refused if they break one of those limits, or if nobody 74 cm wide could walk in, whatever the shape of the gap. The reason that's given is true of them. Routes are searched for on a 10 cm grid, and the 74 cm needs the chamber's middle to be on it. (rules/layout.stet, rules/corridor.stet, rules/pathfinder.stet)
- **Proved:** The walls that stand were checked against the mound that's open, and a change that's refused alters nothing. (puzzles/session.stet)
- **Proved:** Moving, adding or removing one wall leaves every other as it was. A wall that's moved keeps its shape, and moving one end leaves the other in place. What's moved goes just where it's asked to, or else stops at the field's edge or the last of the stone. A new wall that ends in the field ends under the pointer, unless its stone runs out. (rules/sketch.stet)
- **Proved:** Walls that are all on the 5 cm steps still are after one is drawn, added or moved by whole steps, even if a limit stops it. (rules/sketch.stet)
- A drag or a nudge asks for whole steps, and a wall that runs out of stone keeps its heading.

### Mounds and stars

- **Proved:** Walls are scored when they're saved, and only if they solve that very mound. Your best is the least stone that such walls have used, so no save makes it worse. They earn the star exactly when they use no more stone than it allows. (puzzles/scores.stet)
- Each of the eight mounds can be solved by its hints, and each star can be earned. Every chamber is on the search's grid, and each mound has an id of its own that never changes.

### Pressing and swiping

- **Proved:** A press takes a wall exactly when one is within its reach. It takes the nearest, measured exactly to the line down its middle, and the later one in a tie. (rules/wall_grip.stet, rules/geometry.stet)
- It takes an end of that wall if one is within reach and no further than the wall's middle, and otherwise all of it. The reach is 12 px for a mouse and 18 px for a finger, and always between 20 and 120 cm.
- A click only selects. A press becomes a drag once the pointer has gone a third of its reach. Until then a true passage stays true.
- The page holds still while a pointer is down on the plan or the ring. The wheel doesn't scroll it, a key's scroll is taken back at once, and no scroll bar comes or goes.
- On a touch screen, the whole plan fits, and there's always a patch at least 44 px square that a swipe will scroll. On a phone that's held sideways, the plan stays on the left while the rest scrolls beside it. A swipe that begins off the plan never changes a wall.

### Building the chalk

A *tracing* of a chalk mark is a wall whose ends are each at most 30 cm from the mark's, in a straight line and either way round, unless it lies exactly on a mark that's showing.

- Chalk is hidden while the passage is true, and open ground has none. While it shows, "Build the chalk" is beside Hint, and C does the same. One press takes just the marks that are showing, in the order of the hints, and of several tracings it moves the one that was built first. The button is disabled when they all have their walls.
- **Proved:** Unless it's refused, a press leaves a wall on every mark, and it changes nothing if each has one already, either way round. It removes no wall, and moves only tracings. Whatever it moves or adds lies exactly on a mark, end for end, and is the only wall there. It never adds a wall where it could move a tracing. (rules/chalk.stet, puzzles/session.stet)
- What's built are ordinary walls, which cost the usual stone, are saved, and count toward a best and a star. If your other walls leave too little stone, or would close the way in with the chalk, the whole press is refused.

### Shaping the mound

The hills, carvings, boulders and marshes together are the *site*. Open ground has a "Shape the mound" switch, which goes off when you leave. While it's on, the plan has a blue frame, and a drag moves whatever is ringed in blue. Knobs set the hills, and the width of the boulder or marsh that's selected. The buttons under the plan, or their keys, do all of it too.

| | What you can do | Its limits |
|-|-|-|
| Carvings | Move, remove and put back | At least one, and at most one of each kind. Its middle is at most 185 cm from the chamber's, and at least 70 cm from any other's |
| Boulders | Add, move, resize and remove | At most 12, each 60 to 200 cm across. They stop light and people, and cost no stone |
| Marshes | The same | At most 8, each 120 to 500 cm across. None touches a wall |
| Hills | Raise and lower each of 13 heights | 0 to 220 cm |

A boulder or marsh lies wholly within the field, and doesn't touch the chamber's floor. They may overlap each other, and a boulder may overlap a wall. Places and heights are in steps of 5 cm, and widths in steps of 10. The three first boulders are 128, 104 and 64 cm across, and each goes to a multiple of 10 when it's resized.

- **Proved:** Only open ground is ever shaped. Whether its site came from the hand, Undo or storage, it keeps to those limits, and the rules about walls hold on it. (rules/site.stet, puzzles/session.stet)
- **Proved:** A site is only refused if it breaks a limit, or if its walls can't stand there or leave no way in. The reason that's given is true of it, and nothing is altered. (puzzles/ground.stet, puzzles/session.stet)
- **Proved:** The mound that you play on has just that site's heights, carvings, boulders and marshes. Its floor, its slabs and its 24 m of stone never change. (puzzles/ground.stet)
- **Proved:** Moving, resizing, adding or removing one feature leaves every other as it was. One that's moved goes just where it's asked to. (rules/shaping.stet)
- **Proved:** Shaping never changes a wall. Building never changes the site, even to "Clear all walls". "Start again" brings back the first site with no walls. (puzzles/session.stet)
- A drag stops at the field's edge, and a knob stops at the end of its range. "Clear all walls" waits until the switch is off. The gate never moves, and the first site is open ground as it always was.
- A new boulder or marsh is put on free ground, if there is any. A carving that's put back goes where it began, or as near to there as it can.

### Undo and Redo

- Each puzzle has its own steps, up to 200, which shaping and walls share. They last as long as the page stays open, so a reload forgets them. A mound is set aside when you leave it, and another tab's changes to it are noticed even then.
- A drag is one step, and so is "Start again", or a press of "Build the chalk", whose chalk stays after an Undo. So is a run of nudges to one thing, or of changes to its width. A click ends a run, and a refusal doesn't.
- **Proved:** A mound that's opened afresh has nothing to undo. When you come back to one that was set aside, it has the steps that you left it with, unless its saved site or walls have changed since. Then it has none. It never gets another mound's. (puzzles/session.stet, puzzles/shelf.stet)

### Links

- **Proved:** A puzzle can be made for a friend exactly when the walls shade a morning. It has the maker's hills, floor, boulders, marshes and carvings. Their walls may stand on it, solve it and earn its star, and an empty field doesn't solve it. (puzzles/gift.stet)
- **Proved:** A link's code, new or early, gives the very puzzle that the maker's site and walls make. Puzzles that were made from different sites or walls never share a saved record. A new code that's cut short anywhere gives no puzzle, and nor does one whose site breaks a limit. (puzzles/gift.stet, puzzles/site_code.stet)
- Share writes the site that's on the plan, unless it's the first site. A link that gives no puzzle gives a warning. Following a link never changes your own open ground.
- An early link, whose code begins with a digit, asks for the mornings that it always did. It shares its saved walls and star with a new link for the same walls.

### Which puzzle opens

The page opens the first of these that there is, or the first mound if there's none or it's no longer in the row:

1. The puzzle in the link. The link leaves the address when you go to another.
2. After a reload, the one that this tab had open.
3. The one that was opened last, in any tab.
4. The one that an earlier release had open last.

The friend's puzzle whose link was followed last stays in the row on later visits, even after a bad link. An older one that's open keeps its place until you leave it, and then its walls and star wait for its link.

After the browser is killed, the next visit may open on an earlier puzzle, and go to the right one a moment later. It stays where it is if you've followed a link, or pressed anything on the page. The friend's puzzle comes to the row either way.

### Saving

- **Proved:** A save keeps the site with its walls, and changes no other mound's record. (puzzles/scores.stet)
- The compiler checks that only the five functions that save progress and your place write to storage.
- Each change is saved, and what earlier releases saved is carried over. The game goes on when storage is full.
- Damage to one mound's record costs nothing on any other. A mound whose saved walls can't be read, or break a rule, opens empty, and keeps its best if that can be read. One whose best can't be read keeps its walls.
- If open ground's site can't be read, or breaks a rule, it opens as the first site with no walls. If only its walls are at fault, it keeps its site.
- A notice on a damaged mound's plan says that saved work was left out, until new work is saved there. If the saved text as a whole is broken, whatever records can be found in it are kept, and every mound has a notice until the next save.

### Checked as the page runs

The page would panic if one of these failed: that a mound has a way in before it's shaped or built on, that a site and walls which Undo or Redo brings back may still stand, that the puzzle that's open is in the row, that the switch is only ever on for open ground, and that there's room to put back a carving.

## Known limits

- Stet's pages are experimental, and this one has only been tried in Chromium. Touch was emulated, and no real phone has been tried.
- Shadows fan out more than real ones would, since the hills are close. The visitor may cross the painted foothills, below the skyline.
- A gap of between 60 and 74 cm may be refused, depending on where it lies on the search's grid.
- On a phone, a new wall can't begin within about 90 cm of another, or a little more on a small one. Draw it from its other end, or draw it further off and then drag or nudge it into place.
- A swipe that begins within a few pixels of the plan may not scroll.
- A wall whose two ends are on one spot can only be dragged by an end, which stretches it.
- On a keyboard with another alphabet, such as Russian, the key in W's place adds no wall.
- With forced colors on white, the ring's four main names all but vanish, and so do its hand and two of its key's three swatches.
- One rough tracing can leave too little stone for "Build the chalk". It then builds not even the marks that would fit, and doesn't say which wall to remove.
- "Next mound" appears under the right-hand part of "Build the chalk", so a double click there can solve a mound and leave it at once. The work is saved.
- A nudge right and then left is a step for Undo, though undoing it changes nothing.
- "Start again" and "Clear all walls" don't ask first, and a reload makes them final.
- Walls from storage or a link are accepted even if they're off the 5 cm steps, as they can be if an early release made them or they were written by hand. Moving them may leave them so, and a friend may only be able to copy them by building the chalk.
- An early link that's cut just after a wall opens as a different puzzle.
- A best that's read from storage is believed, and damage that leaves a sound record, such as a changed digit or id, isn't noticed.
- If a mound's best can't be read and its walls solve it, it opens as true, but with no best or star for them.
- A browser has no lock on its storage, so if two tabs save within a few milliseconds, one's change may be lost with no warning, even on different mounds.
- If another tab changes a mound's walls and puts them back exactly, all while this one is frozen, this one keeps its steps.
- A kill can lose a choice of puzzle, a link or a wall from the last second or so before it. If you build in the moment before things come back on the next visit, that's saved in place of the walls and stars of the minute before the kill.
- If the device's clock is set back between a kill and the next visit, that visit may not go to the right puzzle.

## The code and its tests

    stet test           # the page's tests need Chromium
    stet test --scripts # these also kill a browser, and crash its graphics
    stet prove
    stet release        # writes the site to site/dist

| In site/src | |
|-|-|
| rules/ | The geometry, the year, the light, the way in, a site's limits and what a hand can do. It has no vars or views. |
| puzzles/ | The mounds and open ground, the one that's open and those set aside, the scores and their salvage, and puzzles that come in a link. It has none either. |
| state/ | The vars: what's open, what's in hand, which day it is and what's saved. opening.stet says which puzzle opens. |
| paint/ | The canvas, a layer to a file. |
| views/ | The markup, its handlers and its styles. The page's layouts are in site/style.css. |

A file's tests are beside it. Those of the chalk, and of how the page fits and scrolls, are at the top of site/src with the helpers that page tests share.

- Undo and Redo, which puzzle opens, and which tracing goes to which mark are compared with plain models. Damage to saved work is generated.
- The beam is painted from rays a few centimeters apart. It's compared with the rule on every day of each mound's solution, apart from lines that pass within 3 cm of a stone's edge.
- Page tests read back the ring, the figures, the stars, the shadows and the words of each refusal. They also try touch, interrupted gestures, which control gets the arrow keys, and two tabs at once. Swipes are tried at 15 sizes from 320 px up.
- The scripts in test/ drive a Chromium of their own. They check the cursors and the right button, that the page holds still under a mouse, that the plan is painted again after the graphics crash, and that your place outlasts a kill. That walls and stars outlast one was tried by hand, and a test only checks where they're kept.

The page uses Stet's look, tabs, dialog, toasts, tooltips, shortcuts and icons, and extra/undo. It leaves out extra/zoomable and extra/gestures. They take a one-finger drag for panning, which here draws a wall, and a sightline is only useful while both of its ends are in view. On a small screen, the nudge buttons do the fine work.
