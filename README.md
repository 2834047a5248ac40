# The Dinosaur Commute

A packing puzzle in space and time. Fit long-necked and spiky commuters into one train car, using the
same floor again as they get on and off along the line. When everyone fits, the journey plays out
with doors, yawns and newspapers.

It's a web page of HTML and SVG, written in Stet. Stet's pages are experimental, and this one has
only been tried in Chromium.

    stet run --watch    # serves it at http://127.0.0.1:8080
    stet test           # the page tests need Node 22.15 or later, and Chromium
    stet prove

## Playing

- **Drag** a commuter from the platform into the car, or tap it and then tap the floor.
- **Turn** it with a second tap, a right click or R. During a drag, a second finger turns it too.
- **Scrub** along the line above the timetable to see who is aboard when. The floor that leads to a
  door is lit.
- **Depart** once everyone has a seat and nobody is boxed in.

It can all be done from the keyboard, and the question mark lists the keys. A hint seats one
commuter, and keeps your work if a short search finds a way to.

There are five trains, with 4 to 12 commuters, and each has a new puzzle for every numbered day. The
address names the puzzle, so a link shares it. The browser remembers each train's seats. If two tabs
work on the same train, it remembers the last one to make a move.

## The rules

1. Two passengers may share a cell only if their rides have no stretch of track in common. One may
   board at the very stop where the other leaves. Nobody sits in a wall or on a potted fern.
2. Each passenger must touch free floor that's connected to a door, when boarding and when leaving.
   Corners don't count as touching.
3. Every timetable is generated from a seating that keeps both.

The brief doesn't say who goes first when several use the same stop. Here nobody makes way: to board,
a passenger has to get past everyone who rides its first stretch, and to leave, everyone who rides
its last. That's the strict reading, and it means that one floor plan for each stretch tells all.

A seat that breaks the first rule is never taken. The passenger is held over it, with the trouble
marked in red, until it's moved or let go. The second rule may be broken while planning, but the
train won't leave until it's mended.

## What's proved, and what's only tested

These are proved, for every call that returns:

- No plan has two passengers on one cell along the same stretch, or anyone off the floor. That
  includes a plan that's restored from storage or made by a hint. A seat is refused only for one of
  those reasons, and seating one passenger moves nobody else. ([plan.stet](site/src/rules/plan.stet))
- A seated passenger is found to be boxed in exactly when no walk over free floor leads from a door
  to its side. A plan counts as solved exactly when everyone has a seat and nobody is boxed in.
  ([aisle.stet](site/src/rules/aisle.stet), [access.stet](site/src/rules/access.stet))
- A journey is made for every solved plan, and for no other. ([film.stet](site/src/art/film.stet))
- Every timetable holds a solved seating of its own passengers. This is checked on every call: the
  generator tests its answer, and would panic rather than return a bad one.
  ([timetable.stet](site/src/rules/timetable.stet))

These are only tested:

- Which cells a shape covers once it's turned and placed, which stretches a ride covers, and which
  cells are floor or are at a door. The proofs take those as given.
- That the generator does return, with the full number of commuters and more dinosaur than floor. The
  tests try twelve days of each train, and check the seatings with a separate, plain model.
- That hints end in a solution.
- That in the journey, passengers walk only through open doors and along the aisle.
- All that the page draws and says, the mouse, touch and keys, saving, and the layout on a phone.

## The code

| In site/src | |
|-|-|
| rules/ | Shapes, the two rules, the generator and hints, with no vars or views |
| art/ | The drawings, where they go, and the journey as a function of time |
| state/ | The player's work, the pointer, the keys, playback and saving |
| views/ | The parts of the page, whose styles are in site/css |

A train's puzzle comes from its name and its day alone, so a change to the generator changes what old
links and saved seats refer to.

Of Stet's own parts, it uses the look, icons, widgets/dialog, widgets/shortcuts, extra/gestures and
extra/undo. It leaves extra/data_table, since the timetable is a chart of bars with no columns to sort
or filter, and widgets/toasts, since the conductor's words have to stay for as long as they're true.
