# A Passage for Midwinter

A puzzle about aiming a stone passage at the sunrise. Each carving in a chamber asks for light on certain mornings, and on no others. You draw walls, with too little stone, until the calendar ring agrees.

There are eight mounds, each with hints and a star for thrift. After them comes open ground, where you can build anything and send its calendar to a friend as a new puzzle.

It's a web page written in Stet, whose pages are experimental. It has only been tried in Chromium.

## How to play

- **Drag on the ground** to draw a wall. Drag a wall or one of its ends to move it, or nudge it with the arrows.
- **Block the red lines, and leave the gold ones open.** Each runs from a carving to one day's sunrise.
- **Drag round the ring,** or along the sky, to watch the beam through the year.
- Everything can be done from the keyboard too, and `?` lists the keys. Your walls are saved in the browser.

To run it, with Node 22.15 or later:

    stet run --watch    # serves it at http://127.0.0.1:8080
    stet test           # the page's tests need Chromium
    stet prove
    stet release        # writes the site to site/dist

## The model

The year has 48 days, and east is up. The sun climbs at a slant, so a hill moves its rising to the right. It passes each place on the skyline twice a year, so mornings come in pairs.

The hills are drawn close, and a sunrise is a point on them. So the line that you see is the very line that's checked, though shadows fan out more than real ones would. A carving is the point at its middle. Light that only grazes a stone is stopped.

A wall is 30 cm thick, and costs its length from tip to tip, rounded up to 10 cm. None costs less than a meter, or scattered posts would always beat a passage. A person is 60 cm wide, and can wade through a marsh.

## Its rules

These are proved, for any walls on any mound.

| Rule | Where, in site/src |
|-|-|
| A carving is lit exactly when the straight line to that day's sunrise clears every wall and boulder. | rules/light.stet |
| "Clears" is exact. It's about every point of the line and of the stone, with no rounding or sampling. | rules/geometry.stet |
| The calendar that's worked out is right about each carving on all 48 days. A mound counts as solved exactly when every one of those mornings is as the carving asks. | rules/light.stet |
| The walls that stand always leave a route from the gate to the middle of the chamber, along which a person touches no stone. A search proposes the route, and a proved check passes it on every change. | rules/corridor.stet, rules/layout.stet |
| They never cost more stone than there is, and each is charged as described above, to within the 10 cm. They stay in the field, and off the chamber's floor and the marshes. | rules/layout.stet |
| Walls are only refused if they break one of those limits, or if the search finds no route. | rules/layout.stet |
| In a puzzle that's made for a friend, the maker's walls light just the right mornings, and there's stone enough for them. | puzzles/gift.stet |

Walls that come from storage or from a link go through the same checks as walls that you draw.

These are only tested:

- That the search finds a way in when there is one. It works on a 10 cm grid, so it may refuse a gap of between 60 and 75 cm. It's tested on corridors of 75 cm at 48 angles.
- Where the sun rises on each day.
- That each of the eight mounds can be solved, by its hints, and that each star can be earned.
- That a link carries its walls unchanged.
- Everything that's shown: the ring, the figures, the shadows and the beam. The beam is painted from rays a few centimeters apart, and is compared with the rule on every day of each mound's solution, apart from lines that pass within 3 cm of a stone's edge.
- Dragging, touch, the keys, undo and saving, including interrupted gestures and two tabs at once.

## The code

| In site/src | |
|-|-|
| rules/ | The geometry, the year, the light and the way in. It has no vars or views. |
| puzzles/ | The mounds, and puzzles that come in a link. |
| state/ | What's open, what's in hand, which day it is and what's saved. |
| paint/ | The canvas, a layer to a file. |
| views/ | The markup and its handlers. |

It uses Stet's look, tabs, dialog, toasts, tooltips, shortcuts and icons, and extra/undo. It leaves out extra/zoomable and extra/gestures. They take a one-finger drag for panning, which here draws a wall, and a sightline is only useful while both of its ends are in view. On a small screen, the nudge buttons do the fine work.
