# A Passage for Midwinter

A puzzle about aiming a stone passage at the sunrise. Each carving in a chamber asks for light on certain mornings, and on no others. You draw walls, with too little stone, until the calendar ring agrees.

There are eight mounds, each with hints and a star for thrift. After them comes open ground, where you can shape a mound of your own, build anything on it and send its calendar to a friend as a new puzzle.

It's a web page written in Stet, whose pages are experimental. It has only been tried in Chromium.

## How to play

- **Drag on the ground** to draw a wall. Drag a wall or one of its ends to move it, or nudge it with the arrows.
- **Block the red lines, and leave the gold ones open.** Each runs from a carving to one day's sunrise.
- **Drag round the ring,** or along the sky, to watch the beam through the year.
- **Stuck?** Hint chalks a wall on the ground, and "Build the chalk", or the C key, builds it.
- Everything can be done from the keyboard too, and `?` lists the keys. Your work is saved in the browser.

To run it, with Node 22.15 or later:

    stet run --watch    # serves it at http://127.0.0.1:8080
    stet test           # the page's tests need Chromium
    stet test --scripts # these also kill a browser, and crash its graphics
    stet prove
    stet release        # writes the site to site/dist

## The model

The year has 48 days, and east is up. The sun climbs at a slant, so a hill moves its rising to the right. It passes each place on the skyline twice a year, so mornings come in pairs.

The hills are drawn close, and a sunrise is a point on them. So the line that you see is the very line that's checked, though shadows fan out more than real ones would. A carving is the point at its middle. Light that only grazes a stone is stopped.

A wall is 30 cm thick, and costs its length from tip to tip, rounded up to 10 cm. None costs less than a meter, or scattered posts would always beat a passage. A person is 60 cm wide, and can wade through a marsh.

## Pressing and swiping

- **A press takes the nearest wall within its reach,** and the later one in a tie. It takes an end of that wall if one is within reach and no further than the wall's middle, and otherwise all of it.
- **The reach** is 12 px for a mouse and 18 px for a finger, and always between 20 and 120 cm. So on a phone, a new wall can't begin within about 90 cm of another, or a little more on a small one. Draw it from its other end, or draw it further off and then drag or nudge it into place.
- **A click only selects.** A press becomes a drag once the pointer has gone a third of its reach. Until then a true passage stays true, with its chalk hidden.
- **The page holds still** while a pointer is down on the plan or the ring. The wheel doesn't scroll it, a key's scroll is taken back at once, and no scroll bar comes or goes until the pointer is up.
- **On a touch screen,** the whole plan fits, and there's always a patch at least 44 px square that a swipe will scroll. On a phone that's held sideways, the plan stays on the left while the rest scrolls beside it.
- **A swipe that begins off the plan** never changes a wall. If it begins within a few pixels of the plan, it may not scroll either.

## Building the chalk

While chalk is showing, "Build the chalk" is beside Hint, and C does the same. Chalk is hidden while the passage is true, and open ground has none. One press takes the marks that have been chalked so far, in the order of the hints:

- If a wall already has the mark's two ends, either way round, nothing is done for that mark. The button is disabled when that's so of every mark.
- Otherwise, a wall whose ends are each at most 30 cm from the mark's, in a straight line and either way round, is a *tracing* of it, unless it lies exactly on another mark that's showing. The tracing that was built first is moved onto the mark.
- A mark with no tracing gets a new wall.

Your other walls stay where they are. A press is one step for Undo and Redo, and the chalk stays after an Undo. What it builds are ordinary walls, which cost the usual stone, are saved, and count toward a best and a star.

If your other walls leave too little stone for the chalk, or would close the way in with it, the whole press is refused with its reason, and alters nothing. That's a choice: it could instead build just the marks that fit.

## Shaping the mound

Open ground, and only open ground, has a "Shape the mound" switch. While it's on, the plan has a blue frame, a drag moves whatever is ringed in blue, and the walls stay put. Knobs set the hills, and the width of the boulder or marsh that's selected. The buttons under the plan, or their keys, do all of it too. The hills, carvings, boulders and marshes together are the *site*.

| | What you can do | Its limits |
|-|-|-|
| Carvings | Move, remove and put back | At least one, and at most one of each kind. Its middle is at most 185 cm from the chamber's, and at least 70 cm from any other's |
| Boulders | Add, move, resize and remove | At most 12, each 60 to 200 cm across. They stop light and people, and cost no stone |
| Marshes | The same | At most 8, each 120 to 500 cm across. None touches a wall |
| Hills | Raise and lower each of 13 heights | 0 to 220 cm |

- A boulder or marsh lies wholly within the field, and doesn't touch the chamber's floor. They may overlap each other, and a boulder may overlap a wall. The floor, its slabs, the gate and the 24 m of stone don't change.
- Places and heights are in steps of 5 cm, and widths in steps of 10. The three boulders that you start with are 128, 104 and 64 cm across, so the first time that one is resized, it goes to a multiple of 10.
- A change that would break a limit, let a marsh touch a wall or close the way in is refused with its reason, and alters nothing. A drag stops at the field's edge instead, and the knob of a height or a width stops at the end of its range.
- A new boulder or marsh is put on free ground, if there is any. A carving that's put back goes where it began, or as near to there as it can.
- Shaping and walls share one Undo and Redo. A drag is one step, and so is a run of nudges to one thing, or of changes to its width.
- "Clear all walls" leaves the site, and waits until the switch is off. "Start again" brings back the first site with no walls, in one step. The switch goes off when you leave open ground.

## What's kept

- **Undo and Redo.** Each mound, open ground and the friend's puzzle has its own, of up to 200 steps, for as long as the page stays open. A reload forgets them. If another tab changes a mound's walls or site, this tab forgets that mound's steps, even while it's showing another.
- **The site.** It's saved with its walls. A link carries it too, unless it's the first site, and the same walls on another site are another puzzle, with its own saved walls and star. Following a link never changes your own open ground.
- **Links.** A new one that's cut anywhere in its code, or whose site breaks a rule, gives a warning, and opens no puzzle of its own. Early links, whose code begins with a digit, still open, and share their saved walls and star with a new link for the same walls. A cut in one of those can't always be noticed: if it falls just after a wall, the link opens as a different puzzle.
- **What's open.** Following a link opens its puzzle, and the link leaves the address when you go to another. A reload stays on whatever that tab had open. Any other visit opens the puzzle that was opened last, or the first mound if that's no longer in the row.
- **A friend's puzzle.** The one whose link was followed last stays in the row on later visits, even after a bad link. An older one's walls and star wait for its link.
- **After the browser is killed,** the next visit may open on an earlier puzzle, and go to the right one a moment later. It stays where it is if you've followed a link, or pressed anything on the page. The friend's puzzle comes to the row either way, though an older one that's open keeps its place until you leave it.
- **What a kill can lose.** A choice of puzzle, a link or a wall can be lost if it came in the last second or so before the kill. If you build in the moment before things come back on the next visit, that's saved in place of the walls and stars of the minute before the kill.
- **Damaged progress.** Damage to one mound's record costs nothing on any other. A mound whose saved walls can't be read, or break a rule, opens empty, and keeps its best if that can be read. One whose best can't be read keeps its walls. If open ground's site can't be read, or breaks a rule, it opens as the first site with no walls. If only its walls are at fault, it keeps its site. A notice on that mound's plan says that saved work was left out, until new work is saved there. If the saved text as a whole is broken, whatever records can be found in it are kept, and every mound has a notice until the next save. Damage that leaves a sound record, such as a changed digit or id, isn't noticed.

## Its rules

These are proved, for any walls on any mound. The proofs don't rule out a panic or a hang. They use the code's own figures for a wall's thickness and least cost, a person's width, the field's edges and the size of a step. That those figures are right is only tested.

| Rule | Where, in site/src |
|-|-|
| A carving is lit exactly when the straight line to that day's sunrise clears every wall and boulder. | rules/light.stet |
| "Clears" is exact. It's about every point of the line and of the stone, with no rounding or sampling. | rules/geometry.stet |
| The calendar that's worked out is right about each carving on all 48 days. A mound counts as solved exactly when every one of those mornings is as the carving asks. | rules/light.stet |
| The walls that stand always leave a route from the gate to the middle of the chamber. A person on it touches no stone, and stays wholly on the plan and below the skyline. | rules/corridor.stet, rules/layout.stet |
| If someone 74 cm wide could walk in, a route is always found, whatever the shape of the gap. Routes are searched for on a 10 cm grid, and the rules about 74 cm need the chamber's middle to be on it. | rules/corridor.stet, rules/pathfinder.stet |
| The walls never cost more stone than there is, and each is charged just as described above. Their ends stay in the field, and they keep off the chamber's floor and the marshes. | rules/layout.stet |
| Walls are only refused if they break one of those limits, or if nobody 74 cm wide could walk in. The reason that's given is true of them. | rules/layout.stet |
| Moving, adding or removing one wall leaves every other as it was. A wall that's moved keeps its shape, and moving one end leaves the other in place. What's moved goes just where it's asked to, or else stops at the field's edge or the last of the stone. A new wall that ends in the field ends under the pointer, unless its stone runs out. | rules/sketch.stet |
| A press takes a wall exactly when one is within its reach. It takes the nearest, measured exactly to the line down its middle, and the later one in a tie. The reach, and whether it takes an end, are only tested. | rules/sketch.stet, rules/geometry.stet |
| Unless it's refused, building the chalk leaves a wall on every mark. It removes no wall, and moves only tracings. Whatever it moves or adds lies exactly on a mark, end for end, and is the only wall there. It never adds a wall where it could move a tracing, and it changes nothing if every mark has its wall already. That it takes just the marks that are showing is only tested. | rules/chalk.stet, puzzles/session.stet |
| If all the walls are on the 5 cm steps, they still are after one is drawn, added or moved by whole steps, even if a limit stops it. | rules/sketch.stet |
| A site is only accepted if it keeps to the limits and the steps above. It's only refused if it breaks one, or if its walls can't stand there or leave no way in, and the reason that's given is true of it. The mound that you play on has just that site's heights, carvings, boulders and marshes, and its floor, slabs and stone never change. | rules/site.stet, puzzles/ground.stet |
| Moving, resizing, adding or removing one feature leaves every other as it was. One that's moved goes just where it's asked to. | rules/shaping.stet |
| Only open ground is ever shaped. Whether its site came from the hand, Undo or storage, it keeps to the limits, and the rules above about walls and the way in hold on it. Shaping never changes a wall, building never changes the site, and "Start again" leaves the first site with no walls. | puzzles/session.stet |
| The walls that stand were checked against the mound that's open. A change that's refused alters nothing, and a mound that's opened afresh has nothing to undo. | puzzles/session.stet |
| When you come back to a mound, it has the Undo and Redo that you left it with, unless its saved site or walls have changed since. Then it has none. It never gets another mound's. | puzzles/shelf.stet |
| Walls are scored when they're saved, and only if they solve that very mound. Your best is the least stone that such walls have used, so no save makes it worse. They earn the star exactly when they use no more stone than it allows. A save keeps the site with its walls, and changes no other mound's record. | puzzles/scores.stet |
| A puzzle can be made for a friend exactly when the walls shade a morning. It has the maker's hills, floor, boulders, marshes and carvings. Their walls may stand on it, solve it and earn its star, and an empty field doesn't solve it. | puzzles/gift.stet |
| A link's code, new or early, gives a friend the very puzzle that the maker's site and walls make. Friends' puzzles that were made from different sites or walls never share a saved record. A new code that's cut short anywhere gives no puzzle, and nor does one whose site breaks a limit. | puzzles/gift.stet, puzzles/site_code.stet |

Sites and walls that come from storage or from a link go through the same checks as those that you make. The compiler also checks that only the five functions that save progress and your place write to storage.

The rules have these limits:

- A gap of between 60 and 74 cm may be refused, depending on where it lies on the search's grid. One that's narrower is never allowed.
- A best that's read from storage is believed.
- Walls from storage or a link are accepted even if they're off the 5 cm steps, as they can be if an early release made them or they were written by hand. Moving them may leave them so, and a friend may only be able to copy them by building the chalk.
- The visitor may cross the painted foothills, below the skyline.

These are checked as the page runs, and it would panic if they failed: that a mound has a way in before it's shaped or built on, that a site and walls which Undo or Redo brings back may still stand, that the puzzle that's open is in the row, that the switch is only ever on for open ground, and that there's room to put back a carving.

These are only tested:

- Where the sun rises on each day, and so that the sunrises move with the hills.
- That each of the eight mounds can be solved, by its hints, and that each star can be earned. That every chamber is on the search's grid, that each mound has its own id, and that the ids and an old link's mornings haven't changed.
- That a gesture or a key asks for the right change to the right wall, in whole steps, and that a wall which runs out of stone keeps its heading.
- That building the chalk gives away no hint that you haven't asked for, and when its button shows. Which tracing goes to which mark, when there's a choice, is compared with a plain model.
- That a pointer picks up the right feature and asks for the right change to it, where a new one is put, and that the first site is open ground as it always was.
- That Undo and Redo bring back the right site and walls, that a mound is set aside when you leave it, and that another tab's changes are noticed. They're compared with a plain list. If another tab changes the walls and puts them back exactly, all while this one is frozen, this one keeps its steps.
- That each change is saved, that Share writes the site that's on the plan, that what early releases saved is carried over, that a link gets into the address and out again, and which puzzle is opened and listed after a link, a reload or a visit.
- That what's open and the friend's puzzle outlast a killed browser, and never replace what you've opened since. A script kills a real one. That walls and stars outlast one was tried by hand, and a test only checks where they're kept. If the device's clock is set back between the kill and the next visit, that visit may not go to the right puzzle.
- That damage to one record leaves the others alone, which is tried on generated damage, that walls aren't kept when their site can't be read, and that the player is told.
- Everything that's shown: the ring, the figures, the stars, the words of each refusal, the shadows and the beam. The beam is painted from rays a few centimeters apart, and is compared with the rule on every day of each mound's solution, apart from lines that pass within 3 cm of a stone's edge.
- That swipes reach everything on a touch screen, which is tried at 15 sizes from 320 px up, and that one which begins off the plan builds nothing. That a click moves no wall, that the page holds still under a mouse, and that the plan is painted again after the browser's graphics crash. Touch is emulated, and no real phone has been tried.
- Touch, interrupted gestures, which control gets the arrow keys, full storage and two tabs at once. A browser has no lock on its storage, so if two tabs save within a few milliseconds, one's change may be lost.

## The code

| In site/src | |
|-|-|
| rules/ | The geometry, the year, the light, the way in, a site's limits and what a hand can do. It has no vars or views. |
| puzzles/ | The mounds and open ground, the one that's open and those set aside, the scores and their salvage, and puzzles that come in a link. It has none either. |
| state/ | The vars: what's open, what's in hand, which day it is and what's saved. |
| paint/ | The canvas, a layer to a file. |
| views/ | The markup and its handlers. |

The scripts in test/ drive a Chromium of their own, for what a page test can't do.

It uses Stet's look, tabs, dialog, toasts, tooltips, shortcuts and icons, and extra/undo. It leaves out extra/zoomable and extra/gestures. They take a one-finger drag for panning, which here draws a wall, and a sightline is only useful while both of its ends are in view. On a small screen, the nudge buttons do the fine work.
