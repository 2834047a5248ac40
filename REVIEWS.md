# Reviews

## 2027-01-09, of commit 98881c3

I found one small bug, in the layout, and none in the rules, hints, stars or links.

### What I tried

All but the generator's days were tried on the built page in Chromium. I had no real phone or screen reader.

- **Play.** 93 random games on all five trains, up to the last day, with Undo, Redo and reloads. Seats,
  Depart, wishes and stars always matched a separate model, and so did the 303 hints that it could check by
  brute force. All 186 links gave their seats in a fresh browser. The slowest hint took 0.3 seconds.
- **The generator.** Days 1 to 3,999 of every train have all their commuters, ferns and wishes.
- **Links.** Cut short, mangled, and with more after them. Keys, Back and Forward while the question is
  open, and a second tab. Share during a drag or the journey, and eight times running. With the clipboard
  really denied, the link is shown.
- **Saving.** Storage that's full, blocked, erased or cut short, and a record of 3,650 puzzles.
- **Hands and screens.** Two buttons or fingers at once, a drop outside the scene, and a dozen sizes with touch.

### Bug

1. **A sideways screen that's over 992 pixels wide loses its controls.** This is minor, since few phones are
   that wide.
   - Input: open `/?train=express&day=37` with touch, at 1096 by 411. So too 993 by 411 and 1000 by 450,
     and Dawn day 1. At 992 by 411 all is well.
   - Right: the scene and the controls show at once. README.md promises that of a phone on its side, "from
     667 by 375 up", and says that only the list of rides and wishes scrolls.
   - Seen: the page is 576 pixels tall, and all of it scrolls. The platform's second row is cut off. The
     conductor's words start at 473 pixels and the buttons at 521, so Turn, Undo, Hint and Depart are all
     off the screen.

### For the owner to decide

I saw each of these. They look deliberate, or follow from a limit that README.md gives, but could hurt a player.
"The pair's link" is `/?train=dawn&day=1&s=n52w13e------15039399`.

1. **"Undo can bring yours back" holds only until the player looks elsewhere.** Solve Dawn day 1, open the
   pair's link and use its seats. After Next day and then Previous day, the solution is gone for good. The
   tab in which it was made can't undo the link either, if that opened in a new tab. Clear is likewise final
   after a reload. Should the question say so, or the replaced seats be kept?
2. **Undo doesn't take back a link's hint.** With a solution of your own that would earn three stars, use
   the seats of `/?train=dawn&day=1&s=h52w13e------b5e64c44`, and Undo. The same solution now earns one star,
   until it's cleared and seated again by hand. The question warns of this, but the ticket says that Undo
   takes the step back.
3. **An empty car takes a link's hint with no warning.** Open that link in a fresh browser. Nothing says
   that a hint counts until the puzzle is solved and would earn one star.
4. **A link can give three stars for no work.** A friend's solution made by hand earns them at one press of
   Depart. So does a hinted one, if its link's first letter is changed and its checksum worked out again.
5. **A link that's cut off before its `s` opens with no message.** `/?train=dawn&day=1&` shows an empty car.
   A link to Express day 37 that's cut to `day=3` opens day 3, and can't be told from a plain one.
6. **Seats that are on the screen but not saved can be replaced without a question.** Solve Dawn day 1, and
   erase the site's data with the tab still open. It keeps its seats. Open the pair's link in a second tab:
   that one finds an empty car, and the first then changes to the pair. Rule 11 says "never".
