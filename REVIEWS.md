# Reviews

## 2027-01-09, of 1f4b5f8

There's one bug, a slow step. I saw no wrong answer, and no saved shift in progress was cleared without a yes.

### What I tried

All of it was on the built page, in Chromium.

- Ten whole shifts, opened by link: 521 signs and 63 hints, with reloads among them. Every answer, list,
  notebook, worst case, hint, line-up and count of stars matched a model that I wrote separately.
- 25 good, bad and odd links. A link over an untouched, a played, a finished and a damaged save, and then
  a reload, Back and Forward.
- Two tabs, a full store, slow double clicks, editing a sign, and odd numbers for the next shift.
- The question and a refused copy on small screens, and Vasiro with up to 1,000 signs.

I didn't try another browser, a real phone or a screen reader.

### Bug: the sign that ends a long flight freezes the page

**Input.** In shift 1, on Vasiro, hold up 100 signs: WWWWWWW followed by BBB, BBC and so on, over the
letters B to F, as in test/speed.py. Then hold up VIRIV, ALOS and RAVOS.

**The right answer.** All three are instant. The owner's rule in README.md is that "Typing and holding up
a sign are instant, even on Vasiro after 100 signs."

**What it did.** VIRIV and ALOS took about 20 ms each, and RAVOS froze the page for over a second. It
freezes about as long again whenever the player comes back to that flight, by the board or by a reload.
Ordinary guesses, such as random words of Vasiro's letters, show it too.

| Signs before the three names | VIRIV or ALOS | RAVOS | RAVOS, with the processor slowed four times |
|-|-|-|-|
| 30 ordinary guesses | 20 ms | 80 ms | 0.4 s |
| 100 ordinary guesses | 20 ms | 0.3 s | 1.2 s |
| 100 as above | 20 ms | 1.1 s | 4.6 s |
| 300 of that kind | 30 ms | 7 s | not tried |
| 1,000 of that kind | under 0.2 s | 62 s | not tried |

### For the owner to decide

I saw each of these. README.md or the ticket allows them, but they could hurt a player.

1. **Coming back by the same link offers to clear the shift.** Open `?shift=7`, hold up KIM, and open the
   link again, as a friend would from the chat. The page asks "Clear shift 7?", and offers "Clear it and
   start shift 7". Keeping it goes on. Should a link to the shift being played just go on with it?
2. **One click on a link erases a finished shift.** With shift 1 finished on 18 stars, open `?shift=7`.
   Nothing is asked, Back shows shift 7, and `?shift=1` now starts from nothing. The ticket's case 5 asks
   for this, but whoever follows a link hasn't seen the report's "Starting a shift clears this one."
3. **A second link changes the first link's tab.** Open `?shift=7` and type RILAMAK, then open `?shift=9`
   in another tab. The first tab becomes shift 9, with no notice and the sign still lettered, so Enter
   spends it on shift 9.
4. **With the browser's store full, a link doesn't protect or keep a shift.** Meet MIRAK in shift 1 and
   open `?shift=7` in that tab, and the three stars go with no question. Or, with nothing saved, open
   `?shift=7` and reload, and it's shift 1, since the link has left the address. In both, the page had
   said that it couldn't save.
5. **Some additions spoil a link.** `?shift=7?utm=x`, `?shift=7/` and `?shift=7.` open the saved shift, with
   the notice about a bad link. The ticket refuses "any other N", but also ignores what a chat app adds.

## 2027-01-09, of 4efa771

I found no new bug. The code hasn't changed since the review above, so its bug and its questions are
still open.

### What I tried

I looked where that review didn't. All but the last item was on the built page, in Chromium.

- An emulated touch screen, which gets larger text and buttons, at 320, 360 and 390 pixels. Double taps
  and double clicks on 13 controls, some of which put Hint or "Hold it up" under the finger.
- Keys that queue up on a slowed processor, a held Enter, an input method, odd pasted text, moving the
  caret, and undo. The next shift's number in German, French and Arabic browsers.
- Back to a cached page after another tab had changed the shift, a frozen tab, a store that's cleared
  during play, and one that throws whenever it's touched.
- Copying a link on a secure page and over plain HTTP, and pasting it. Nine more odd addresses.
- Paging and sorting a long log, high contrast, and what Chromium gives a screen reader.
- 1,900 random steps in two tabs, one of them by touch. Nothing crashed, the two boards always agreed,
  and no shift in progress was cleared without a yes.
- The generator on 20,000 shifts, where travelers came evenly from all parts of their lists, and hints
  alone on every flight of 300 shifts, which always finished within nine signs.

I didn't try another browser, a real phone or a real screen reader.

### For the owner to decide

I saw each of these, all but the last in shift 1. None breaks an owner's rule, but they could hurt a player.

1. **A screen reader isn't told whose names are whose on an open list.** On Zuremal, hold up ZUREMALJAM.
   The screen shows three names under "Sun hat". A screen reader gets "Beard and Headphones: 15 names
   fit", "Sun hat: 3 names fit" and "Crossed off", and only then all 30 names, in alphabetical order.
   Each of the 18 says "still fits", but not for whom, and comes under the heading "Crossed off".
2. **On a phone, picking a tile can put Hint under the finger.** At 390 by 700, hold up SAL on Vasiro,
   scroll the last traveler's tiles to the middle of the screen, and tap V. The page jumps, and "Hint
   (costs a star)" is where V was. A double tap is safe, but a second tap 0.8 s later spends the star.
3. **Enter after the page's own keys doesn't hold up the sign.** Click M, I, R, A and K, and press Enter.
   The sign becomes MIRAKK, since K has the focus. After "Blank", Enter does nothing. After a picked
   name or tile, Enter does hold it up.
4. **The page's own keys ignore the caret.** Type MIRXAK, put the caret after the X, and click the key
   that rubs out. That leaves MIRXA, and not MIRAK. A letter's key also goes on the end.
5. **An emptied field is a blank sign.** Type K, Backspace and Enter, and a blank is spent. Ctrl+Z just
   after a sign, and then Enter, spends one too. The field and the button do say "blank" first.
6. **On a phone, the next flight opens below its briefing and its par.** At 390 by 700, meet MIRAK by
   tapping it on the list, and tap "Meet the 09:15 from Selvadi". The page stays scrolled down, so that
   flight's instructions, its par and the count of signs are out of sight while it's played.
7. **The log can scroll sideways at 320 pixels.** On a touch screen, hold up WWWWWWWWWW, MUJU and LUJ on
   Zuremal. The log is then 15 pixels too wide for its frame, though the page isn't. README.md says that
   the page fits, and screens.tests checks the log, but not with a touch screen's larger text.
8. **Hints alone often miss Heviron's par.** Following every hint went over par there in 49 of shifts 1
   to 300, such as shift 24. It did in 9 on Selvadi, 3 on Korima, 1 on Zuremal and none on the sealed
   flights. README.md allows for an unlucky list, but such a player loses two stars and not one.
