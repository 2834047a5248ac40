# The Dinosaur Commute

This web page is a packing puzzle. You fit long-necked and spiky commuters into one train car, using
the same floor again as they get on and off along the line. When everyone fits, the journey plays
out with doors, yawns and newspapers.

## Solve your first puzzle

You need Stet, and Node 22.15 or later. Start the page from this folder:

    stet run --watch

Open <http://127.0.0.1:8080/?train=dawn&day=1>. Four commuters wait on the platform, and their
tickets say where they get on and off. If you've played this puzzle before, press Clear and reload.
Then press these keys, a row at a time. N chooses the next commuter, R turns it, and the arrows
bring it in and move it.

| To seat | Press |
|-|-|
| Terry | N R R ↑ → → |
| Val | N ↑ ← ← |
| Percy | N R R ↑ ↑ ← |
| Hank | N R ↑ → |

The car now looks like this on the line's two stretches. Hank can use Terry's squares, because Terry
gets off at B, where Hank gets on.

      A to B        B to C
    P P . . T     P P . H H
    V P P T T     . P P H .
    V V . . T     . . . H H
        ^ door        ^ door

The conductor says "Everyone fits, and everyone can reach a door. All aboard!" Press D to depart.
You earn three stars, since you took no hint and Val has the corner that she wished for.

## Playing

- **Drag** a commuter from the platform into the car, or tap it and then tap the floor.
- **Turn** it with a second tap, a right click or R. During a drag, a second finger turns it too.
- **Scrub** along the line above the timetable to see who is aboard when. The floor that leads to a
  door is lit. The count of those seated is of the whole train.
- **Depart** once everyone has a seat and nobody is boxed in. The desk shows the stars that you
  would earn. Next train then waits for two seconds, or until you skip to the journey's end.
- **Choose the day's number** to open the season ticket, a table of ten days by five trains. Each
  entry opens its puzzle, and shows its stars, or else whether anyone is seated. The ticket also
  totals your stars, and goes to a typed day on the open train.

You can do it all from the keyboard, and the question mark lists the keys.

On every screen that's wider than it's tall, from 667 by 375 pixels up, the scene, the conductor's
words and the buttons show at once, with floor squares at least 28 pixels wide. If it's no more than
480 pixels tall, only the list of rides and wishes scrolls, and the rules are left to the help.

## The rules

### Seats

1. Two commuters may share a square only if their rides have no stretch of track in common. One may
   board at the very stop where the other leaves. Nobody sits in a wall or on a potted fern.
2. Each commuter must touch free floor that's connected to a door, when boarding and when leaving.
   Nobody makes way, so it has to get past everyone who rides its first stretch, and everyone who
   rides its last.
3. Nobody moves once settled. A commuter has one seat for its whole ride, and no seat can be changed
   while the journey plays.

Touching always means side to side, so corners don't count.

A seat that breaks the first rule is never taken. The commuter is held over it, with the trouble
marked in red, until it's moved or let go. You may break the second rule while you plan, but the
train won't leave until it's mended. If every door's square is sat on where someone is boxed in, the
conductor says who is in the doorways.

### Trains and wishes

The five trains have from 4 to 12 commuters, and 1, 2, 3, 4 and 5 wishes. Each has a puzzle for
every numbered day, though some days repeat an earlier one, mostly on the Dawn Shuttle. A day's
puzzle and wishes never change. Every puzzle is made from a seating that keeps the rules, and has a
solution that grants all of its wishes.

| A wish for | is to |
|-|-|
| a corner | cover one of the car's four corner squares |
| a snack | touch a fern |
| a chat | touch a named commuter whose ride shares a stretch with theirs |
| peace | not touch such a commuter |
| a warm seat | share a square with a named commuter who leaves at the stop where they board |

No commuter has two wishes, and no two name each other. A wish is open until everyone it concerns is
seated, and is then granted or missed, whichever stretch is showing. Wishes never refuse a seat or
hold up Depart.

Choose a commuter that has a mark to read its wish, or look under the rides. On the platform, the
mark is inside its commuter's patch. In the car, a mark is always the wish of the commuter that it's
seen on, and goes with it even in a drag. So there's none on a commuter that shows only faintly, or
while somebody is held over the mark's square. A held commuter passes over everyone else's marks and
alarms.

### Hints

If some solution has everyone who's seated on the same squares, a hint seats a waiting commuter and
moves nobody. If every wish can still be granted, it keeps that possible, and otherwise the
conductor says that not every wish can be granted from here.

If there's no such solution, the conductor says that these seats can't work, and moves someone. That
hint tries to bring every wish back within reach, but doesn't promise to.

Every device gives the same hint, which should come within two seconds. On the rare occasions that
it can't tell in time, the conductor says that it isn't sure, about the seats or about the wishes.
It moves someone out of seats that can work only while saying that it isn't sure of them. It never
says that seats can't work when they can, or that a wish must be missed when none need be.

### Stars

Only a departure earns stars. It earns one if a hint counts, two if none does, and three if none
does and every wish is granted. Each puzzle keeps its best, which never falls.

A hint counts from when it's taken until the car is next empty, even after Undo, after a reload and
in other tabs. Seats that Undo or Redo brings back bring back any hint that counted with them.

A puzzle that was solved before the page had stars has one, and seats that were saved then count as
hinted.

### Saving and tabs

The address names the puzzle, and the browser remembers each puzzle's seats. Tabs that have the same
puzzle open show the same seats, and one that's playing the journey catches up when it goes back to
the plan.

Undo works only in the tab where you made the moves, and only until you reload, leave the puzzle or
play it in another tab. Clear doesn't ask, so after any of those it's final.

Trouble with one puzzle's saved work never costs another's. A saved entry that can't be read is
lost. The page says so once, when it next saves, and sets the old text aside under
`dinosaur-commute.replaced`. A saved seat that can be read but doesn't fit is dropped with no
message, and so are all of a puzzle's seats if their list is the wrong length.

### Sharing

Share is beside the question mark, and is ready whenever anyone is seated, during the journey too.
It copies a link to the puzzle and its seats, and says so. If the browser won't copy, the page shows
the link instead. The link is at most 60 characters longer than the puzzle's plain address. A
commuter that's held over a refused seat is shared as it was before.

A link gives exactly the seats that it was copied from, today and in later versions of the page. It
opens its puzzle, ready for planning, and never touches another's.

- An empty car takes the link's seats. One that has those very seats, facing the same way, stays as
  it is.
- Other saved seats are replaced only if you agree. The question says how long Undo can bring yours
  back, and dismissing it keeps them.
- If the link's seats are cut short, altered or another puzzle's, the page says that it can't read
  them, and keeps yours.

Taking the seats is one step for Undo, and they're saved. Once the link has been dealt with, the
address is the plain one, so neither a reload nor Back brings the seats again.

Seats that were chosen by hand can earn three stars for whoever opens them. A hint that counts with
the seats goes with the link, and counts like any other once they're taken, even if you undo that. A
hint of your own goes on counting too.

A link never makes a hint count without the page saying so. The question usually tells you. If it
didn't, or if the car was empty, a warning over the timetable says at once that the seats can earn
only one star, and that clearing the car ends that. The warning stays until you dismiss it, reload,
empty the car or open another puzzle, and neither Undo nor Redo brings it back.

## Limits

- Stet's pages are experimental. This one has only been tried in Chromium, and not on a real phone
  or with a screen reader.
- A hint may need more than two seconds on a device that's over four times slower than a desktop.
- The letter keys may not work on a keyboard that isn't Latin, nor the brackets where they're typed
  with Option. At the journey's end, `]` plays the last stretch again.
- A browser that's killed may lose its last minute of moves. If two tabs save within a few
  milliseconds, one move may be lost.
- A tab that's still open from before there were stars stops saving, and says so, once today's page
  has saved any seats. The saved seats and stars stay as they are.
- After the site's data is erased, a link in a second tab may replace the seats that are left on the
  first one's screen, without asking.
- A link that's cut off before its `s` looks like a plain address, so it opens with no message,
  perhaps on the wrong day.
- A link's checksum catches accidents. It doesn't stop someone from working out a link that hides a
  hint.
- The generator gives up after 200 tries, and that day may then have fewer commuters. It can still
  be solved, and no such day is known.

## What's proved, and what's only tested

The main rules are proved. Nobody is ever seated on anyone else, and a train leaves only when
everyone can reach a door. Every puzzle can be solved with all of its wishes granted. A hint that's
sure is right, a departure earns the stars above, and a link's code gives exactly its seats.

All that the page draws and says is only tested. So are the mouse, touch and keys, the layout,
saving in the browser, and that puzzles and links never change.

The proofs take as given which squares a placed shape covers, which stretches a ride covers, and
which squares are floor or at a door. Those are only tested. No proof says that the code can't panic
or run for ever.

- **Seats.** It's proved that a seat is refused exactly when it breaks the first rule, that taking
  one moves nobody else, and that someone is boxed in exactly when they break the second.
- **Puzzles.** It's proved that the car and the rides fit their train, that no commuter appears
  twice, and that the generator's quick check of the doors refuses no good seat. That a puzzle has
  its full number of commuters and ferns, and more dinosaur than floor, is only tested.
- **Wishes.** It's proved that a wish is open, granted or missed just as the rules say, and that it
  passes the generator's checks of who may wish for what. Those checks are only tested, as are the
  number and variety of the wishes, and that they can usually be missed.
- **Hints.** It's proved that every unsolved plan has a hint, which gives one commuter a seat from a
  solution, and moves nobody else but those in its way. It's right about the seats and the wishes
  unless it's unsure, and it's unsure of the seats only if its search gave up. It moves nobody if
  the seats are part of the generator's solution, or of the last hint's. What the search finds is
  checked on every call. That hints are seldom unsure, and end in a solution, is only tested, and
  their time was measured by hand.
- **Stars.** It's proved that recording stars raises that puzzle's best to them, never lowers it,
  and changes no other's. So is that a hint counts until the car is empty, and comes with seats that
  are restored or are another tab's. That Undo and Redo bring it back is only tested, as is the
  season ticket.
- **Saved seats.** It's proved that restoring never changes the puzzle or gives anyone a seat that
  wasn't saved, and that seats which keep the first rule all come back, in other tabs too. A tab
  keeps its own if nothing is saved. That one bad seat costs no other is proved only of the step
  that seats everyone. Finding the right puzzle's seats before each move, and reading old or damaged
  records, are only tested.
- **Links.** It's proved that a code is read whole or not at all, and only if Share could have
  written it for this puzzle. So is that a link changes nothing if it can't be read or has the same
  seats, that an empty car takes its seats, that the tab that opens it replaces others only after a
  yes, and that a hint then counts just if one did with either seating. It's proved that a link's
  new hint turns on the warning unless the question told of it, and that the warning stays until
  it's dismissed or the hint ends. The rest of sharing is only tested. That includes the checksum,
  that saved seats are loaded first, that a yes does bring the link's seats, and that a question
  which is taken to have told of a hint really did. A browser that won't copy is only faked.
- **The journey.** It's proved that the plan is always of the open train, and that a solved one has
  a journey along its whole line, during which no seat changes. Each commuter is posed in its seat
  from leaving its first stop to reaching its last. That proof allows for 100 stops and 100
  commuters, which is checked at run time. The rest of the animation is only tested, as is that the
  open train is the address's, and which seats Clear, Undo and Redo leave.

## The code

The page is HTML and SVG, written in Stet. The code calls a commuter a passenger, and a square a
cell.

    stet test     # the page tests need Chromium
    stet prove

| In site/ | |
|-|-|
| src/rules/ | shapes, seats, the generator, wishes, hints, stars and links' codes, with no vars or views |
| src/art/ | the drawings, where they go, and the journey as a function of time |
| src/state/ | the player's work, the pointer, the keys, playback, saving, sharing and the conductor's choice of what to say |
| src/views/ | the parts of the page |
| src/words.stet | what the page calls things, and the conductor's sentences |
| src/helpers/ | what the page tests share, for playing, saved records, screens and wish marks |
| css/ | a style sheet for each part, and layouts.css, which has the four layouts and their sizes |

Claims and tests are beside the code that they check. [layouts.tests](site/src/layouts.tests) tries
both sides of each size where the layout changes, and [app.tests](site/src/app.tests) plays the
example above. Keep each spec function and each plain model apart from the code that it checks,
however alike they look.

A puzzle comes from its train's name and its day alone, and old links, saved seats and stars all
refer to it. [published.tests](site/src/rules/published.tests) pins every shape, each train's first
forty days and four distant ones, and four links' codes. If it fails, undo the change, and leave the
test as it is.

### Budgets and counts

A hint's searches are limited by the seats that they try, and not by time. Using up the limits takes
about half a second on a desktop. How often they may give up is counted over the first seats of the
Express's large commuters, whose squares times stretches come to 12 or more.

| A search for | Seats tried | May give up on | Gives up on, of the 7,997 on days 1 to 60 |
|-|-|-|-|
| any solution | 100,000 | 1 in 100 | 0 |
| one that grants the wishes | 20,000 | 1 in 20 | 2 |

The generator is estimated to give up on under one Express day in ten million. Dawn repeats an
earlier day's commuters and rides on 46 of its first 365 days, 6 of them with its wish too, and on
284 of its first 1,000. Early Bird first repeats on day 843, and the other three not before day
16,000. Of these, only Dawn's counts are tested.

### Stet's parts

The page uses the look, icons, widgets/dialog, widgets/shortcuts, widgets/toasts, extra/gestures,
extra/undo and, for the season ticket, extra/data_table. It leaves that table's pagination, which
can't count as many pages as there are days for. The timetable isn't a data table, since it's a
chart of bars. The conductor's words aren't toasts, since they have to stay for as long as they're
true. Nor is the warning of a link's hint, since a toast covers the rides' buttons on a phone.
Wishes aren't in tooltips, which a finger can't open.
