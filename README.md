# The Dinosaur Commute

A packing puzzle in space and time. Fit long-necked and spiky commuters into one train car, using the
same floor again as they get on and off along the line. When everyone fits, the journey plays out
with doors, yawns and newspapers.

It's a web page of HTML and SVG, written in Stet. Stet's pages are experimental, and this one has
only been tried in Chromium.

    stet run --watch    # serves it at http://127.0.0.1:8080
    stet test           # the page tests need Node 22.15 or later, and Chromium
    stet prove

## Playing

- **Drag** a commuter from the platform into the car, or tap it and then tap the floor.
- **Turn** it with a second tap, a right click or R. During a drag, a second finger turns it too.
- **Scrub** along the line above the timetable to see who is aboard when. The floor that leads to a
  door is lit. The count of those seated is of the whole train.
- **Choose** a commuter that has a mark to read its wish. They're all listed under the rides too.
- **Depart** once everyone has a seat and nobody is boxed in. The desk shows the stars that it would earn.
  Next train takes Depart's place, so it waits for two seconds, or until the journey is skipped to its end.
- **Share**, beside the question mark, copies a link to the puzzle and its seats.

It can all be done from the keyboard, and the question mark lists the keys.

A hint seats a waiting commuter and moves nobody, if some solution has everyone who's seated on the same
squares. If none has, the conductor says that these seats can't work, and moves someone. To answer
within two seconds, it gives up after trying 100,000 seats, and may then move someone while saying that
it isn't sure. That may happen for at most one in a hundred first seats of the Express's large commuters
(squares times stretches, 12 or more). On days 1 to 60 it happens for none of the 7,997. The limit counts
seats and not time, so every device gives the same hint. The longest takes up to about half a second on a
desktop, so a device that's over four times slower may need more than two.

On every screen that's wider than it's tall, from 667 by 375 up, the scene, the conductor's words and the
buttons show at once, with floor squares at least 28 pixels wide. On one that's up to 480 pixels tall, such
as a phone on its side, only the list of rides and wishes scrolls, and the rules are left to the help.

There are five trains, with 4 to 12 commuters, and each has a puzzle for every numbered day. Some are
repeats. Of Dawn's first 365 days, 46 have the same commuters and rides as an earlier one, and 6 of those
have its wish too. Of its first 1,000, 284 are repeats. Early Bird first repeats on day 843, and the other
three not before day 16,000.

The address names the puzzle, so a link shares it. The browser remembers each train's seats. Tabs that
have the same train open show the same seats, and a move in one starts Undo afresh in the others. A tab
that's playing the journey catches up when it goes back to the plan.

A saved entry that can't be read costs only itself. The page says so once, when it next saves, and
the old text is set aside under `dinosaur-commute.replaced`. A saved seat that reads well but doesn't fit
is dropped without a message.

## The rules

1. Two passengers may share a cell only if their rides have no stretch of track in common. One may
   board at the very stop where the other leaves. Nobody sits in a wall or on a potted fern.
2. Each passenger must touch free floor that's connected to a door, when boarding and when leaving.
   Corners don't count as touching.
3. Every timetable is generated from a seating that keeps both.
4. Nobody moves once settled. A passenger has one seat for its whole ride, and no seat can be changed
   while the journey plays.
5. A train's puzzle and wishes for a given day never change, since links, saved seats and stars refer
   to them.
6. The conductor never says that seats can't work when they can, and never moves anyone out of seats
   that can work without saying that it isn't sure.
7. Trouble with one train's saved work never costs another's.
8. Some solution grants all of a train's wishes together, and the conductor never says that a wish must
   be missed when none need be.
9. Only a departure that deserves them earns new stars, and a puzzle's best never falls.
10. A link gives exactly the seats that it was copied from, today and in later versions of the page.
11. A link never replaces a player's saved seats unless they agree, and never touches another puzzle's.
12. A mark in the car is always the wish of the commuter that it's seen on.
13. A link never makes a hint count without the page saying so.

The brief doesn't say who goes first when several use the same stop. Here nobody makes way: to board,
a passenger has to get past everyone who rides its first stretch, and to leave, everyone who rides
its last. That's the strict reading, and it means that one floor plan for each stretch tells all.

A seat that breaks the first rule is never taken. The passenger is held over it, with the trouble
marked in red, until it's moved or let go. The second rule may be broken while planning, but the
train won't leave until it's mended. If every door's square is sat on where someone is boxed in, the
conductor says who is in the doorways.

## Wishes and stars

The five trains have 1, 2, 3, 4 and 5 wishes, each from a different commuter, and no two commuters name
each other. Touching means side to side.

| A wish for | is to |
|-|-|
| a corner | cover one of the car's four corner squares |
| a snack | touch a fern |
| a chat | touch a named commuter whose ride shares a stretch with theirs |
| peace | not touch such a commuter |
| a warm seat | share a square with a named commuter who leaves at the stop where they board |

A wish is open until everyone it concerns is seated, and then granted or missed, whichever stretch is
showing. Wishes never refuse a seat or hold up Depart. On the platform, a wish's mark is inside its own
commuter's patch. In the car, it goes with its commuter, even in a drag. One that shows only faintly has no
mark there, and nor has one while somebody is held over the mark's square. A held commuter passes over
everyone else's marks and alarms.

If the seats so far can be finished with every wish granted, a hint keeps that possible. If they can be
finished only by missing one, it still moves nobody, and the conductor says that not every wish can be
granted from here. If it can't tell in time, it says that it isn't sure about the wishes. That search
has 20,000 seats of its own, and may leave it unsure for at most one in twenty of the Express first seats
above. On days 1 to 60 it does for 2 of the 7,997. A hint that has to move someone tries to bring every
wish back within reach, but doesn't promise to.

A departure earns one star if a hint counts, two if none does, and three if none does and every wish is
granted. A hint counts from when it's taken until the car is next empty, even after Undo, after a reload
and in other tabs. Seats that Undo or Redo brings back bring back any hint that counted with them. Each
puzzle keeps its best. A tick from before there were stars is one star, and seats that were saved then
count as hinted.

Choosing the day's number opens the season ticket, a table of ten days by five trains. Each entry shows
its stars, or else whether anyone is seated, and opens that puzzle. It also has the total of all stars,
and goes to a typed day on the open train.

## Sharing seats

Share is ready whenever anyone is seated, and during the journey too. It copies a link that's at most 60
characters longer than the puzzle's plain one, and says so. If the browser won't copy, the page shows
the link instead. A commuter that's held over a refused seat counts as being where it was before.

The link opens its puzzle, ready for planning. An empty car takes the link's seats, and one that has
those very seats, facing the same way, stays as it is. Otherwise the page asks first, and dismissing the
question keeps the player's own. Taking the seats is one step for Undo, and they're saved. The question says
that Undo brings the player's own back only in that tab, and only until they reload, leave the puzzle or
play it in another tab. Once the link has been dealt with, the address is the plain one, so neither a reload
nor Back brings the seats again.

If the seats are cut short, have been altered or are another puzzle's, the page says that it can't read
them, and opens the puzzle with the player's own.

A hint that counts with the seats goes with the link, or sharing would turn one star into three. Once
those seats are taken, it counts like any other until the car is next empty, even after Undo, and the
question warns of that. A hint of the player's own goes on counting too, whatever the link has. Seats
that were chosen by hand can earn three stars for whoever opens them.

If an empty car takes a link's hint, a warning over the timetable says at once that it counts, that the
seats can earn only one star, and that clearing the car ends that. The same warning comes after a question
that didn't tell of the hint, as when another tab has ended the player's own meanwhile. It stays until it's
dismissed, the car is empty or another puzzle is open. It isn't saved, so a reload ends it too, and neither
Undo nor Redo brings it back.

## Limits

- Undo lasts for one visit, and Clear doesn't ask. So Clear is final after a reload or a change of train.
- A browser that's killed may lose its last minute of moves. If two tabs save within a few
  milliseconds, one move may be lost.
- A tab that's still open from before there were stars stops saving, and says so, once today's page has
  saved any seats. The saved seats and stars stay as they are.
- A link asks only about seats that the browser still has saved. After the site's data is erased, a link
  in a second tab may replace those that are left on the first one's screen.
- A link's checksum catches accidents. It doesn't stop someone from working out a link that hides a hint.
- The generator gives up after 200 tries, and that day may then have fewer commuters. It can still be
  solved. No such day is known, and they're estimated at under one Express day in ten million.

## What's proved, and what's only tested

The proofs suppose that the code, and any helper that a claim calls, comes to an answer. None says that
it can't panic or run for ever. Indexes, overflow and each `require` are checked at run time wherever they
aren't proved.

All the proofs take as given which cells a shape covers once it's turned and placed, which stretches
a ride covers, and which cells are floor or are at a door. Those are only tested.

**Sharing the floor** ([plan.stet](site/src/rules/plan.stet))

- Proved: no plan has two passengers on one cell along the same stretch, or anyone off the floor. A
  plan refuses a seat only for one of those reasons, and seating one passenger moves nobody else.

**Reaching a door** ([aisle.stet](site/src/rules/aisle.stet),
[access.stet](site/src/rules/access.stet), [seats.stet](site/src/rules/seats.stet))

- Proved: a seated passenger is found to be boxed in exactly when no walk over free floor leads from
  a door to its side. A plan counts as solved exactly when everyone has a seat and nobody is boxed in.
- Proved: the quicker check that the generator uses never boxes anyone in, if nobody was
  before. It refuses no seat that keeps both rules.

**The generator** ([timetable.stet](site/src/rules/timetable.stet))

- Proved: each of its steps leaves everyone seated and able to reach a door, so every timetable has a
  solution. The car has its service's size and doors, no ride goes past the end of the line, and no
  commuter appears twice.
- Only tested: that it has the full number of commuters and ferns, and more dinosaur than floor. After
  200 tries it would settle for a lesser puzzle, which can still be solved. The tests try twelve days
  of each train and others at random, and check the seatings with a separate, plain model.
- Only tested: that puzzles never change. [published.tests](site/src/rules/published.tests) pins every
  shape, and each train's first forty days and four distant ones. Two page tests pin an old link and
  an old saved solution. Dawn's repeats are counted by a test, and the other trains' only in a review.

**Wishes** ([wish.stet](site/src/rules/wish.stet), [wishing.stet](site/src/rules/wishing.stet))

- Proved: a wish is open exactly while someone it concerns is waiting. Otherwise it's granted or
  missed exactly as the table above says.
- Proved: every timetable has a solution that grants all of its wishes.
- Partly proved: each wish is from a different commuter, names only someone whose ride suits it, and no
  two name each other. Every wish is proved to pass the generator's checks for that, but the checks
  themselves are only tested.
- Only tested: that each train has its full number of wishes, that every kind comes up, and that they
  matter. On days 1 to 100 some solution misses a wish on 75 days of Dawn, and on at least 96 of each other
  train. That wishes never change is tested on the same days as the puzzles.

**Stars** ([stars.stet](site/src/rules/stars.stet), [attempt.stet](site/src/state/attempt.stet))

- Proved: nothing is earned until a solved train has left. It then earns one, two or three stars, exactly
  as above. Recording them raises that puzzle's best to them, never lowers it, and changes no other's.
- Proved: a hint counts once it's taken, and no move, Undo or Redo ends that while anyone is seated. None
  counts in an empty car. With seats that are restored, or come from another tab, a hint counts exactly
  when one did before.
- Only tested: that Undo and Redo bring back a hint with its seats, that hints and stars are saved and
  read back, how old records are read, and the season ticket's entries and total.

**Restoring saved seats** ([plan.stet](site/src/rules/plan.stet))

- Proved: whatever was saved, the car, the commuters and their rides stay as they are, and nobody gets
  a seat other than its saved one. Seats that keep rule 1 all come back.
- Proved: when a tab that's planning takes up another tab's seats, it gets them all. If nothing is saved,
  it keeps its own.
- Partly proved: one bad saved seat doesn't cost the others theirs. The step that seats everyone is proved
  to drop a seat only if it's off the floor or taken. That restoring keeps the rest is only tested.
- Only tested: writing the seats to the browser's storage, finding the right train's there, and that a
  tab takes them up before each move. So is reading a damaged record, with junk spliced into each place
  in one train's entries.

**Links** ([link.stet](site/src/rules/link.stet), [attempt.stet](site/src/state/attempt.stet),
[app.stet](site/src/app.stet))

- Proved: a link's code gives exactly the seats that it was written from, and whether a hint counts with
  them. It's read whole or not at all, and only if it's just what Share would write for the open train.
- Proved: a link leaves the seats alone if it can't be read, or if the player has those very seats. An
  empty car takes its seats. In the tab that opens it, any other seats are replaced only after a yes to
  the question.
- Proved: once a link's seats are taken, a hint counts exactly when one did with them or with the
  player's own.
- Proved: a link that makes a hint count turns on the warning, unless it replaces seats after a question
  that told of the hint. Nothing else turns it on. It's off whenever no hint counts, and otherwise stays on
  until it's dismissed.
- Only tested, of rule 13: that the warning is drawn and in sight, that it goes with a change of puzzle, and
  that a question is taken to have told of a hint only when it did.
- Only tested, of rule 10: putting the code in the link and getting it out again, and that the checksum
  catches a changed character or another puzzle's code. So is that later versions read a link the same
  way, for which published.tests pins four codes.
- Only tested, of rule 11: that the player's saved seats are loaded before the car is judged to be empty,
  and that other puzzles' seats are left alone.
- Only tested: that a yes does bring the link's seats, Undo, tidying the address, the link's length and
  copying it. The tests only fake a browser that won't copy.

**Hints** ([hint.stet](site/src/rules/hint.stet), [search.stet](site/src/rules/search.stet),
[attempt.stet](site/src/state/attempt.stet))

- Proved: there's a hint for every unsolved plan, and for no other. It keeps the same puzzle, and gives
  one passenger a new seat that's part of a solution. Those that it reports as sent back were in the
  way and are now on the platform, and nobody else moves.
- Proved: a hint moves nobody if the seats so far are part of the generator's solution, or of the one
  that the last hint was heading for.
- Proved: a hint that's sure moves somebody exactly when no solution has everyone who's seated on the
  same squares. It's unsure of that only if the search for any solution, wishes aside, gave up.
- Proved: unless a hint is unsure about the wishes, it's right about whether they can all be granted
  from the seats so far, and if they can, they still can after it.
- Proved: the search overlooks no solution unless it gives up. That what it finds is a solution, and
  grants the wishes that it was asked to, is checked on every call.
- Only tested: how seldom a hint is unsure, that a run of hints ends in a solution, and that the
  conductor's words match the hint. Its time was measured by hand.

**The page's state** ([attempt.stet](site/src/state/attempt.stet))

- Proved: after any action, the plan has the car and the commuters of the open train. Any journey
  that's playing is of that plan, and has a halt for each of that train's stops. No move, hint, Clear,
  Undo, Redo, link or other tab changes a seat during it.
- Only tested: that the open train is the one in the address, that the views draw it, and which seats
  Clear, Undo and Redo leave.

**The journey** ([film.stet](site/src/art/film.stet))

- Proved: a journey is made for every solved plan, and for no other.
- Proved: at every moment from the departure from its first stop to the arrival at its last, a
  passenger is posed in the seat that the plan gave it. The proof allows for up to 100 stops and 100
  passengers, and that limit is checked at run time.
- Only tested: that a seat's pose covers the seat's cells, that the train is drawn moving at the
  scheduled times, and that a passenger sits down and gets up just once at its own two stops. So is
  that passengers walk only through open doors and along the aisle. The tests play random days and
  seatings of every train.

All that the page draws and says is only tested, including whose marks show in the car. So are the mouse,
touch and keys, Next train's wait, and the layout, which is tried on both sides of each size where it changes.

## The code

| In site/src | |
|-|-|
| rules/ | Shapes, the two rules, the generator, wishes, hints, stars and links' codes, with no vars or views |
| art/ | The drawings, where they go, and the journey as a function of time |
| state/ | The player's work, the pointer, the keys, playback, saving and sharing |
| views/ | The parts of the page, whose styles are in site/css |

A train's puzzle and wishes come from its name and its day alone, so a change to the generator changes
what old links, saved seats and stars refer to. If published.tests fails, undo the change, and leave the
test as it is.

Of Stet's own parts, it uses the look, icons, widgets/dialog, widgets/shortcuts, widgets/toasts,
extra/gestures, extra/undo and, for the season ticket, extra/data_table. It leaves that table's
pagination, which can't count as many pages as there are days for. The timetable isn't a data table,
since it's a chart of bars. The conductor's words aren't toasts, since they have to stay for as long as
they're true. Nor is the warning of a link's hint, since a toast covers the rides' buttons on a phone.
Wishes aren't in tooltips, which a finger can't open.
