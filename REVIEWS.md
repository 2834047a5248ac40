# Reviews

## 2027-01-09, of commit 98881c3

I found one small bug, in the layout, and none in the rules, hints, stars or links.

### What I tried

All but the generator's days were tried on the built page in Chromium. I had no real phone or screen reader.

- **Play.** 93 random games on all five trains, up to the last day, with Undo, Redo and reloads. Seats,
  Depart, wishes and stars always matched a separate model, and so did the 303 hints that it could check by
  brute force. All 186 links gave their seats in a fresh browser. The slowest hint took 0.3 seconds.
- **The generator.** Days 1 to 3,999 of every train have all their commuters, ferns and wishes.
- **Links.** Cut short, mangled, and with more after them. Keys, Back and Forward while the question is
  open, and a second tab. Share during a drag or the journey, and eight times running. With the clipboard
  really denied, the link is shown.
- **Saving.** Storage that's full, blocked, erased or cut short, and a record of 3,650 puzzles.
- **Hands and screens.** Two buttons or fingers at once, a drop outside the scene, and a dozen sizes with touch.

### Bug

1. **A sideways screen that's over 992 pixels wide loses its controls.** This is minor, since few phones are
   that wide.
   - Input: open `/?train=express&day=37` with touch, at 1096 by 411. So too 993 by 411 and 1000 by 450,
     and Dawn day 1. At 992 by 411 all is well.
   - Right: the scene and the controls show at once. README.md promises that of a phone on its side, "from
     667 by 375 up", and says that only the list of rides and wishes scrolls.
   - Seen: the page is 576 pixels tall, and all of it scrolls. The platform's second row is cut off. The
     conductor's words start at 473 pixels and the buttons at 521, so Turn, Undo, Hint and Depart are all
     off the screen.

### For the owner to decide

I saw each of these. They look deliberate, or follow from a limit that README.md gives, but could hurt a player.
"The pair's link" is `/?train=dawn&day=1&s=n52w13e------15039399`.

1. **"Undo can bring yours back" holds only until the player looks elsewhere.** Solve Dawn day 1, open the
   pair's link and use its seats. After Next day and then Previous day, the solution is gone for good. The
   tab in which it was made can't undo the link either, if that opened in a new tab. Clear is likewise final
   after a reload. Should the question say so, or the replaced seats be kept?
2. **Undo doesn't take back a link's hint.** With a solution of your own that would earn three stars, use
   the seats of `/?train=dawn&day=1&s=h52w13e------b5e64c44`, and Undo. The same solution now earns one star,
   until it's cleared and seated again by hand. The question warns of this, but the ticket says that Undo
   takes the step back.
3. **An empty car takes a link's hint with no warning.** Open that link in a fresh browser. Nothing says
   that a hint counts until the puzzle is solved and would earn one star.
4. **A link can give three stars for no work.** A friend's solution made by hand earns them at one press of
   Depart. So does a hinted one, if its link's first letter is changed and its checksum worked out again.
5. **A link that's cut off before its `s` opens with no message.** `/?train=dawn&day=1&` shows an empty car.
   A link to Express day 37 that's cut to `day=3` opens day 3, and can't be told from a plain one.
6. **Seats that are on the screen but not saved can be replaced without a question.** Solve Dawn day 1, and
   erase the site's data with the tab still open. It keeps its seats. Open the pair's link in a second tab:
   that one finds an empty car, and the first then changes to the pair. Rule 11 says "never".

## 2027-01-09, a second review, of commit 8e12c49

I looked where the review above didn't, and found two small bugs. Neither loses work or changes the stars.

### What I tried

The counts of days and first seats come from the rules built as a native program. The rest was tried on the
built page in Chromium. I had no real phone or screen reader.

- **The generator.** Days 1 to 40,000 of every train have all their commuters and wishes. I compared them
  with one another too, which found bug 2.
- **Hints past day 60.** Of the 66,980 large first seats on Express days 61 to 560, one leaves the conductor
  unsure, and seven unsure about the wishes. That one took 0.2 seconds, or 1.2 with the processor slowed
  six times.
- **What's drawn.** Marks in 32 solved cars, with each commuter chosen in turn. Two whole journeys, frame by
  frame. Dark mode, forced colors, days of up to 16 digits, and the conductor's longer sentences from 320
  pixels wide up.
- **Hands and keys.** 1,500 random taps, drags and keys, some in mid-drag: what was drawn always matched what
  was saved. Each part of the line, by mouse and by touch. Keys behind the help and the season ticket, with
  Ctrl, Alt or Meta, and after a button is disabled. 300 Undos in a row.
- **The browser.** Back to a cached page after taking a link, Share from a subfolder, wild numbers in a saved
  seat, and a tab that still has the page from before there were stars.

### Bugs

1. **In the car, a commuter can wear someone else's wish mark, which hides its own.**
   - Input: open `/?train=early&day=4&s=n------32w61w---32nc4056ecc` in a fresh browser, and choose Hank.
   - Right: Brenda keeps her own mark, a moon with a dashed rim, since her wish for peace is open. The wishes
     ticket says that a wisher's mark in the car shows its wish's kind and state, and TICKET.md says "Keep
     each mark plainly with its own commuter".
   - Seen: Brenda's mark turns into a leaf with a green tick, so she seems to have been granted a snack. It's
     Gail's, who isn't aboard yet. Gail shows only faintly, and is under Brenda there, but her mark is at full
     strength. The platform and the list of wishes are right.
   - It isn't rare. The hints' own solutions of Early Bird day 4 and Express days 1, 2 and 3 all hide a mark
     like this. A stray mark may also sit beside the right one: solve Express day 37 by hints and choose Pip,
     and Dot wears both her own and Hank's.
2. **Dawn repeats its puzzles.**
   - Input: open `/?train=dawn&day=19`, and then day 24.
   - Right: two different puzzles. README.md says that each train "has a new puzzle for every numbered day".
   - Seen: both have Ken A→B, Gail A→C, Rex B→C and Boris B→C in the same car, and day 19's seats solve day
     24. Only the wish differs. Days 59 and 154 have the same wish as well.
   - Of Dawn's first 365 days, 46 repeat an earlier one, 6 of them with its wish. Of its first 1,000, 284 do.
     Early Bird first repeats on day 843, and the other three trains not before day 16,000. Rule 5 says that
     a day's puzzle never changes, so the owner has two promises here that can't both be kept.

### For the owner to decide

1. **Next train takes Depart's place.** A quick double press is ignored. But a second tap after 0.4 seconds,
   or a second click after 0.7, skips the whole journey and opens the next train. The stars are kept.
2. **A saved seat that reads well but doesn't fit is dropped in silence.** Take two hints on Early Bird day 1,
   and change a saved seat's `x` to 99: that commuter is back on the platform. Take a `null` out of the list
   instead, and both are. The page doesn't say that work was lost. I could only cause this by hand.
3. **README.md's limit about a tab from before there were stars isn't what I saw.** With commit 433bb2f built
   by today's toolchain, that tab stopped saving once today's page had saved, and said "Your changes couldn't
   be saved on this device". The stars stayed, and no seats became hinted.
4. **Two small things about keys.** At the journey's end, `]` ("Show the stretch after") goes back and plays
   the last stretch again. And in simulated key presses, N did nothing on a Russian layout, nor did `]` where
   it's typed with Option, as on a German Mac.
