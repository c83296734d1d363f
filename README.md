# The Name at Arrivals

This is a word puzzle that runs in a browser. You're a driver at the airport, and you've lost the slip
with your passenger's name. You letter a sign and hold it up, and the traveler says only how many
insertions, deletions and replacements would correct it. Work out the name in as few signs as you can.

## Run it

The page is written in Stet, whose pages are experimental, and it has been tried only in Chromium.
With Stet and Node 22.15 or later, run this in the project's folder, and open http://127.0.0.1:8080.

    stet run --watch

## Play it

A new player starts shift 1, on the flight from Korima, with a list of 15 passengers. Type each of
these signs and press Enter. For the blank one, click "Blank" and then press Enter.

| Your sign | The traveler says | Names that still fit |
|-|-|-|
| a blank | 5 edits | AKIMI, KIROM, MIKIR, MIRAK and MIRIK |
| MIRIK | 1 edit | MIRAK |
| MIRAK | That's me! | |

That wins all three of the flight's stars: for meeting everyone, for keeping to its par of three
signs, and for taking no hints. The ending then lines each sign up against the name, to show what was
counted.

Korima's list is *open*, so you can read it, and as you type, its names sort themselves by the answer
each would give. Now choose Tomeka on the board. Its list is *sealed*, so you have a notebook instead,
which starts with all 864 spellings that a name from there could have.

| Your sign | The traveler says | The notebook says |
|-|-|-|
| TOKO | 1 edit | 14 spellings fit |
| NOKO | 1 edit | 1 spelling fits, which is MOKO |
| MOKO | That's me! | |

Those were lucky guesses, and nonsense is surer. A blank sign gives the length, AAAAA counts the As,
and a short sign tests the order of its letters. Before you spend a sign, a line above the field gives
its worst case. If you're stuck, Hint offers a few signs and picks the one whose worst case is smallest.

A shift has six flights, and the last three have three travelers who all answer at once. It's saved in
the browser. The button with the shift's number opens the report, where you can start another shift,
or copy a link that gives a friend the same passengers.

## The rules

The rules in **bold** are the ones that the owner says must always hold. What comes after a † was
chosen by a programmer where the brief was silent, and the owner decided the rest. A word or a name
*fits* a traveler if it would have given every one of their answers.

### Signs

- † A sign has up to ten letters, from A to Z. A repeated sign is refused, and costs nothing, though
  it still sorts an open list and gets its verdicts in the notebook.
- † A sign that hasn't been held up isn't saved, and doesn't follow you to another flight.
- Picking a spelling or a listed name letters it, ready for Enter, and Backspace then rubs out its
  last letter.
- After a click or tap on one of the page's keys, Enter holds up the sign as it stands. The keys don't
  move, and a phone's own keyboard doesn't come up. A key that's reached by Tab is pressed by Enter or
  Space, and keeps the focus.
- A sign's worst case is the most that it could leave for any one waiting traveler. It counts
  spellings on a sealed flight, and listed names on an open one. If the sign could neither rule out
  any of those nor meet anyone, the line says that it would tell nothing, though it can still be held
  up, and counts.
- A sign that would be refused gets only a complaint. On a phone of 390 by 700, the worst case is in
  sight while a sign is typed, and doesn't move the keys. † It's given only above the field, where a
  complaint takes its place.

### The open list

- **The list shows nothing about a traveler's name that their answers haven't told.**
- **A screen reader is told the same about every listed name as the screen shows, and no more.** It
  and Tab take the list in the screen's order. Each name comes once, under its own heading, and while
  a sign is lettered, one that still fits says what it would answer.

### The notebook

- A *spelling* is any word that could be a name on the flight. It has the flight's lengths and
  letters, its vowels and consonants take turns, and no consonant is the same as the consonant before
  it. The notebook says so, and gives no verdict on any other word.
- **The notebook shows exactly what a traveler's answers settle about length, counts and places. It
  never rules out their real name, and never keeps a spelling or a letter that the answers rule out.**
- **On a sealed flight, the notebook and the worst-case line depend only on the flight, the signs and
  the answers, never on which names are listed.**
- For each waiting traveler, the notebook shows how many spellings fit, and lists them when there are
  eight or fewer. A tile gives each letter's count, or its least and most, and only an unsettled one
  can be pressed. Once the spellings all have one length, it shows that, the notes on order for every
  sign so far, and a box of the possible letters for each place. Letters and spellings are in
  alphabetical order.
- † A sign such as AA gets no note on order if the name has fewer As, since the tile then has the
  count.
- Three travelers' notes fit a screen 320 pixels wide, and a screen reader gets all that they show.
- The tips fold away once a sign has been held up on that flight, and can be opened again. † They then
  stay open until the player leaves the flight or reloads.

### Hints and stars

- **No name that still fits a waiting traveler has a smaller worst case than the hint's sign.** A hint
  weighs every listed name that fits anyone who's waiting, on open and sealed lists alike, and the
  best of those is always on offer. † A tie goes to a possible name.
- † The offers are the best possible name for each waiting traveler (or the next best, if that's
  already there), a blank, a run of one letter and two scribbles, less any that have been used. You
  can sometimes letter better nonsense yourself.
- A hint may show names from a sealed list, which is what its star buys. Its numbers count listed
  names, and on a sealed flight it says so. Taking one changes nothing in the notebook, which is free.
- For two seconds after a tap or click on anything else, another on that spot takes no hint. The page
  can't know what was meant, so a stray tap that's later or further off still costs the star, and one
  that was meant has to be made again. Enter and Space on Hint always work. † That spot is anywhere
  within 24 pixels, on the screen and not on the page. Hint ignores such a tap altogether, even if its
  star is already spent. A swipe isn't a tap.
- Zuremal's par is 6, in saved shifts too. An unlucky list can put a par out of reach.

### Long flights and speed

- **Even after 100 signs, a flight's last sign is instant.** So are typing, any other sign, the
  ending, coming back to it and a reload, even on Vasiro. Where other signs take 20 ms, 100 signs may
  add a fifth of a second at most. A hint opens without a wait that a player would notice.
- After more than 30 signs, the line-ups come a part at a time, and all of them can be reached. † A
  page has ten signs, turning one goes to its top, and coming back to the flight starts at the first.

### Starting a shift

- **A shift in progress is never cleared unless the player has said yes to losing it, whichever tab
  they played it in.** A shift is *in progress* when a sign has been held up or a hint taken, and
  someone is still waiting on any flight. Starting a shift then asks first, and the report asks even
  when the number is the same. If the shift is untouched or over, the new one starts at once.
- The question gives the shift's number, signs and stars, and opens with the focus on keeping it.
  Keeping it or pressing Escape changes nothing, and a double click or a second Enter is never a yes.
- † A yes covers a shift only as the question showed it. If another tab has played on, the question is
  put again with the new figures. If that tab has finished the shift or started one, it's dropped.

### Links

- **Whoever plays a link's shift gets the same passengers as the player who sent it, and a link tells
  nothing of a shift but its number: no name, sign or star.** It's the page's full address, ending in
  `?shift=N`.
- The report copies a link to its own shift, over or not. It then says "Link copied.", or else that it
  couldn't, with the link to copy by hand. A screen reader gets either message, and both fit a screen
  320 pixels wide.
- **A link never changes the shift in progress that it names.** A link to the saved shift, in progress
  or finished, opens as the plain address would. Nothing is asked, and nothing changes in any tab. Any
  other link starts its shift on Korima, by the rules for starting a shift.
- A link is followed once, so after another shift has been started, a reload stays on that one. † It's
  taken out of the address as the page opens, so the address bar isn't a link to send. If it asks
  first, keeping the shift drops the link, and so does a reload while the question is open.
- A link's number is plain digits, from 1 to 999999, and may have leading zeros. Anything else in the
  address is ignored. † If it has `shift` twice, the first counts.
- With any other number, the page opens as it would without the link, and says so until a sign is held
  up or a shift is started. † The bad link stays in the address for as long as that notice, which
  outlasts a reload, a hint and a refused sign.

### Saving

- † A save holds the shift's number and the moves, and not the names. So changing the generator or the
  table of flights would change the names in saved shifts.
- † Tabs share one shift. If another tab has started a new one and this tab hasn't heard, its next
  sign, hint or new shift isn't played, and it shows the new shift instead.
- † Moves that the browser couldn't save are known only to their own tab, so no other asks about them.
- † A save that can't be read is replaced by shift 1, or by a link's shift, with a notice. Its text
  stays in the browser, under "shift.unread".

## Limits

- On a phone, the next flight can open scrolled past its briefing and its par.
- The log of signs can scroll sideways on a touch screen 320 pixels wide.
- A link replaces a finished shift without asking, and also a shift that a full store couldn't save.
- A link that starts a shift in a second tab changes the first tab too, where a lettered sign stays.
- `?shift=7/` and the like are bad links.
- The page's own keys ignore the caret, and an emptied field is a blank sign.
- Following hints alone can miss par, most often on Heviron.

## The code

- site/src/rules has the rules, as plain functions with their claims.
- site/src/state has what the page keeps, with a file each for the save, the flight on show
  (game.stet), the sign that's being lettered, the notebook, the address and starting a new shift.
- site/src/views draws the page. The page tests are there and in site/src, and share helpers.tests.
- test has scripts for what a page test can't see, which need Python 3.10 and Chromium.

These commands check the game, and build it for a host:

    stet test           # runs the tests, some of them in Chromium
    stet test --scripts # also runs the scripts in test/
    stet prove          # proves the claims
    stet release        # writes the site to site/dist

The compiler keeps the page from reading a waiting traveler's name, from putting a hint together
itself, and from playing a move anywhere but in state/save.stet. Code in site/src/rules can read the
names, so the page may call only the functions there that package.stet lists. When you list a new one,
add it to secrecy.stet too. This guards against slips, but anyone who sets out to can still work the
names out from the shift's number.

## What's proved

The proofs cover only site/src/rules, whose files are named below, and they don't rule out a hang or a
crash. A *round* is the play on one flight, and a traveler's *candidates* are the listed names that
fit them.

- **Each answer is exact.** It's the smallest number of edits that turn the sign into the name. A
  traveler answers every sign up to their own name, and none after it (distance, edits, round).
- **Names come from the list, and stay fixed.** A list has its flight's number of different spellings,
  the travelers are different people on it, and no move changes either (passengers, round).
- **A sign is read as it was typed,** if it's up to ten letters from A to Z, in either case (sign).
- **A saved round replays as it was played.** A repeat, or a move after everyone is met, isn't counted
  (shift, round).
- **A traveler tells only the number.** A round gives out a name only once it's been held up. Who's
  been met, the candidates, the worst case, the hint and the stars follow from the list, the moves and
  the answers alone. The notebook and a sealed flight's worst case don't depend on the list or on
  hints (round, secrecy).
- **The candidates are right.** They're just the listed names that fit, the real name is always one,
  and each is sorted under the answer that it would give (clues, round, sorting).
- **A hint is the best on offer.** It lasts from when it's taken until the next sign. Its offers are
  different signs that can still be held up, each beside its true worst case. No offer or candidate
  beats its sign, a tie goes to a possible name, and each waiting traveler's best candidate is on
  offer (hint, round).
- **A hint helps.** Its sign meets someone or crosses off a name, and puts none back, so following
  hints finishes a flight (progress).
- **The notebook is exact.** It has just the spellings that fit, each once and in order, and the real
  name is always one. Its list, length, tiles and boxes say just what those settle, each note on order
  is true of them all, and a verdict rules out just a spelling that doesn't fit (notes, reuse, orders,
  flights, clues).
- **A worst case is exact.** It's the largest group that would answer the sign alike, and a sign is
  said to tell nothing just when it could neither rule anything out nor meet anyone (worst_case,
  forecast, round).
- **The ending is honest.** A line-up spells the sign and the name, and marks as many edits as the
  answer. "Names left" counts the names that fit up to that sign (lineup, round).
- **A shift isn't lost unasked.** One in progress is replaced exactly when the yes was for that shift
  as it now stands. One with no moves, or with everyone met, is replaced at once. A link to the saved
  shift leaves it as it is, and needs no yes (shift, link).
- **A link carries just a shift's number.** Unaltered, it reads back as that number, which always
  gives the same passengers on one version of the page. Only plain digits worth 1 to 999,999 are read
  as a number (link).
- **The stars are earned.** A flight has none until everyone is met, and then each of the three has
  just its own condition. A shift is over exactly when all its flights are, and going on to the next
  flight skips only finished ones (stars, shift).

A few things are checked as the page runs instead: that a typed or saved sign is valid, that a shift's
number is in range, that a view asks about a traveler and a turn that exist, and that some spelling
fits.

## What's only tested

- Tests show that the generator finishes, which the proofs about a shift assume, and they pin its
  names in shifts 1 and 999,999.
- Among the rules, they cover which nonsense a hint offers, that its table is short, how few hints
  finish a flight, which signs get a note on order, and the sums of a shift's signs and stars. They
  also cover finding the number in an address that has other things in it, and that a shift is in
  progress only if it has a sign or a hint to lose.
- That the page uses each rule rightly is only tested, and so is all that it draws. Page tests read
  back the answers, the list, the notebook, the worst case, the hint, the line-ups and the report.
  They compare those with examples, including the two games above, and with a plain model of generated
  rounds (model.tests).
- They check that the page starts a shift only by the proved rules, and passes on only a yes that the
  player gave. They try reloads, Back, good and bad links, copying a link, old and damaged saves, a
  full store, and two tabs of which one is behind.
- That the page itself gives nothing away is tested by comparing travelers who answer alike. They must
  get the same words on every flight (views/gate.tests), and the very same HTML on an open list
  (test/twins.py) and in Tomeka's notebook (test/sealed_list.py). A leak at a moment that those don't
  try would be stopped only by package.stet's list.
- Tests in Chromium cover screens from 320 pixels wide, the keys, a stray tap on Hint, whether the
  focus can be seen on the first screen, and the order and sliding of an open list's names. In a
  browser without `moveBefore`, some names may jump instead. No real phone or screen reader has been
  tried.
- test/speed.py checks that typing and holding up a sign on Vasiro take at most three times as long
  after 100 signs as after one, where they take about 5 ms and 20 ms. It also checks that each 100
  signs add at most a fifth of a second to the last sign, a reload, coming back, a hint, the report or
  a page of line-ups. They add about 70 ms to the slowest of those.

A hint's own speed was only measured, by hand. The first on Vasiro, which is the slowest, opens in
about 55 ms in Chromium, and in about 220 ms with the processor slowed four times.

## Stet's parts

The page uses the starter's look, icons, dialog and tabs, extra/data_table for its three tables, and
that package's pagination for the line-ups. It leaves out these:

- extra/diff_view compares lines or prose, and the line-ups need a shortest list of letter edits.
- extra/data_table isn't used for the passenger list, whose names slide between groups of a chart.
- dialog.confirm can't change its words when another tab plays on, so the question before clearing a
  shift is a dialog.AlertDialog.
- widgets/shortcuts is for commands, and the only keys here are the letters of the sign.
- widgets/toasts would put a refusal far from the field that it's about, and a link that has to be
  copied by hand needs to stay beside its button.
