# Reviews

## 2027-01-09, of 1f4b5f8

There's one bug, a slow step. I saw no wrong answer, and no saved shift in progress was cleared without a yes.

### What I tried

All of it was on the built page, in Chromium.

- Ten whole shifts, opened by link: 521 signs and 63 hints, with reloads among them. Every answer, list,
  notebook, worst case, hint, line-up and count of stars matched a model that I wrote separately.
- 25 good, bad and odd links. A link over an untouched, a played, a finished and a damaged save, and then
  a reload, Back and Forward.
- Two tabs, a full store, slow double clicks, editing a sign, and odd numbers for the next shift.
- The question and a refused copy on small screens, and Vasiro with up to 1,000 signs.

I didn't try another browser, a real phone or a screen reader.

### Bug: the sign that ends a long flight freezes the page

**Input.** In shift 1, on Vasiro, hold up 100 signs: WWWWWWW followed by BBB, BBC and so on, over the
letters B to F, as in test/speed.py. Then hold up VIRIV, ALOS and RAVOS.

**The right answer.** All three are instant. The owner's rule in README.md is that "Typing and holding up
a sign are instant, even on Vasiro after 100 signs."

**What it did.** VIRIV and ALOS took about 20 ms each, and RAVOS froze the page for over a second. It
freezes about as long again whenever the player comes back to that flight, by the board or by a reload.
Ordinary guesses, such as random words of Vasiro's letters, show it too.

| Signs before the three names | VIRIV or ALOS | RAVOS | RAVOS, with the processor slowed four times |
|-|-|-|-|
| 30 ordinary guesses | 20 ms | 80 ms | 0.4 s |
| 100 ordinary guesses | 20 ms | 0.3 s | 1.2 s |
| 100 as above | 20 ms | 1.1 s | 4.6 s |
| 300 of that kind | 30 ms | 7 s | not tried |
| 1,000 of that kind | under 0.2 s | 62 s | not tried |

### For the owner to decide

I saw each of these. README.md or the ticket allows them, but they could hurt a player.

1. **Coming back by the same link offers to clear the shift.** Open `?shift=7`, hold up KIM, and open the
   link again, as a friend would from the chat. The page asks "Clear shift 7?", and offers "Clear it and
   start shift 7". Keeping it goes on. Should a link to the shift being played just go on with it?
2. **One click on a link erases a finished shift.** With shift 1 finished on 18 stars, open `?shift=7`.
   Nothing is asked, Back shows shift 7, and `?shift=1` now starts from nothing. The ticket's case 5 asks
   for this, but whoever follows a link hasn't seen the report's "Starting a shift clears this one."
3. **A second link changes the first link's tab.** Open `?shift=7` and type RILAMAK, then open `?shift=9`
   in another tab. The first tab becomes shift 9, with no notice and the sign still lettered, so Enter
   spends it on shift 9.
4. **With the browser's store full, a link doesn't protect or keep a shift.** Meet MIRAK in shift 1 and
   open `?shift=7` in that tab, and the three stars go with no question. Or, with nothing saved, open
   `?shift=7` and reload, and it's shift 1, since the link has left the address. In both, the page had
   said that it couldn't save.
5. **Some additions spoil a link.** `?shift=7?utm=x`, `?shift=7/` and `?shift=7.` open the saved shift, with
   the notice about a bad link. The ticket refuses "any other N", but also ignores what a chat app adds.
