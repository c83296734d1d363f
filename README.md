# The Name at Arrivals

You're a driver at the airport, and you've lost the slip with your passenger's name. Letter a sign
and hold it up. The traveler says only how many insertions, deletions and replacements would correct
it, and joins you when the sign is right.

A shift has six flights, and the last three have three travelers who all answer at once.

- On an **open list**, the names sort themselves by the answer each would give, as you type. Look
  for a sign that leaves only small groups.
- On a **sealed list**, you have a notebook instead, which puts each traveler's answers together. A
  blank sign gives the length, AAAAAA counts the As, and a short sign tests the order of its letters.
- Before you spend a sign, a line above it gives its **worst case**.
- A **hint** offers a few signs, and picks the one with the smallest worst case.
- Each flight ends with every sign lined up against every name. Its three stars are for meeting
  everyone, for keeping to par and for taking no hints.

The shift is saved in the browser. Anyone who plays the same shift number gets the same passengers,
and the report copies a link that starts that shift for a friend.

It's written in Stet, whose pages are experimental, and it has been tried only in Chromium.

    stet run --watch    # serves it at http://127.0.0.1:8080, and needs Node 22.15 or later
    stet test           # runs the tests, some of them in Chromium
    stet test --scripts # also runs the five scripts in test/, which need Python 3.10
    stet prove          # proves the claims
    stet release        # writes the site to site/dist

## The owner's rules

These must always hold:

- A shift in progress is never cleared unless the player has said yes to losing it, whichever tab
  they played it in.
- No name that still fits a waiting traveler has a smaller worst case than the hint's sign.
- The passenger list shows nothing about a traveler's name that their answers haven't told.
- The notebook shows exactly what a traveler's answers settle about length, counts and places. It never
  rules out their real name, and never keeps a spelling or a letter that the answers rule out.
- On a sealed flight, the notebook and the worst-case line depend only on the flight, the signs and the
  answers, never on which names are listed.
- A screen reader is told the same about every listed name as the screen shows, and no more.
- Even after 100 signs, a flight's last sign is instant.
- Whoever plays a link's shift gets the same passengers as the player who sent it.
- A link tells nothing of a shift but its number: no name, sign or star.
- A link never changes the shift in progress that it names.

The owner has also decided these:

- **Starting a shift asks first** if the current one is in progress. The report asks even when the number
  is the same. A shift is in progress when a sign has been held up or a hint taken, and someone is still
  waiting on any flight. The question gives the shift's number, signs and stars, and opens with the focus
  on keeping it. Keeping it or pressing Escape changes nothing, and a double click or a second Enter is
  never a yes. If the shift is untouched or over, the new one starts at once.
- **A hint weighs every listed name that still fits** anyone who is waiting, on open and sealed lists
  alike, and the best of those is always on offer. It opens without a wait that a player would notice.
- **For two seconds after a tap or click on anything else, another on that spot takes no hint.** The page
  can't know what was meant, so that's all it goes by. A stray tap that's later or further off still costs
  the star, and one that was meant has to be made again. Enter and Space on Hint always work.
- **Zuremal's par is 6,** in saved shifts too. An unlucky list can still put a par out of reach.
- **A hint may show names from a sealed list.** That is what the star buys. Its numbers count listed
  names, and on a sealed flight it says so. Taking one changes nothing in the notebook, which is free.
- **A spelling** is any word that could be a name on the flight. It has the flight's lengths and letters,
  its vowels and consonants take turns, and no consonant is the same as the consonant before it. The
  notebook says so, and gives no verdict on any other word. A spelling fits a traveler if it would have
  given every one of their answers.
- **For each waiting traveler, the notebook shows** how many spellings fit, and each letter's count, or
  its least and most. Only an unsettled tile can be pressed. Once the spellings all have one length, it
  shows that, the notes on order for every sign so far, and a box of the possible letters for each
  place. When eight or fewer fit, it lists them. Letters and spellings are in alphabetical order.
- **An open list is read in the screen's order,** by a screen reader and by Tab. Each name comes once,
  under its own heading, and while a sign is lettered, one that still fits says what it would answer.
- **Picking a spelling or a listed name letters it,** ready for Enter, and Backspace then rubs out its
  last letter.
- **After a click or tap on one of the page's keys, Enter holds up the sign** as it stands. The keys don't
  move, and a phone's own keyboard doesn't come up. A key that's reached by Tab is pressed by Enter or
  Space, and keeps the focus.
- **A sign's worst case** is the most that it could leave for any one waiting traveler: spellings on a
  sealed flight, and listed names on an open one. If it could neither rule out any of those nor meet
  anyone, the line says that it would tell nothing, though it can still be held up, and counts. A sign
  that would be refused gets only the complaint.
- **On a phone** of 390 by 700, that line is in sight while a sign is typed, and doesn't move the keys.
  Three travelers' notes fit a screen 320 pixels wide, and a screen reader gets all that they show.
- **The notebook's tips fold away** once a sign has been held up on that flight, and can be opened again.
- **Typing and holding up a sign are instant,** even on Vasiro after 100 signs. So are the ending, coming
  back to it and a reload: 100 signs may add a fifth of a second at most, where other signs take 20 ms.
- **After more than 30 signs, the line-ups come a part at a time,** and all of them can be reached.
- **The report copies a link to its own shift,** over or not. That's the page's full address, ending in
  `?shift=N`. It then says "Link copied.", or else that it couldn't, with the link to copy by hand. A
  screen reader gets either message, and both fit a screen 320 pixels wide.
- **A link starts its shift, on Korima.** If that's the saved shift, in progress or finished, it opens as
  the plain address would instead. Nothing is asked then, and nothing changes in any tab. Once another
  shift has been started, a reload stays on that one.
- **A link's number is plain digits,** from 1 to 999999, and may have leading zeros. With any other, the
  page opens as it would without the link, and says so until a sign is held up or a shift is started.
  Anything else in the address is ignored.

## The rules, and what's proved

The rules are in site/src/rules, the page's state is in site/src/state, and what's drawn is in
site/src/views. The proofs cover only the rules, and don't rule out a hang or a crash. That the page
uses each rule rightly is only tested.

Below, a *round* is the play on one flight, and a traveler's *candidates* are the listed names that fit
all of their answers. Travelers with the same candidates share a *pool* on the passenger list.

| Rule | Proved | Where |
|-|-|-|
| Each answer is exact | Some list of that many single-letter edits turns the sign into the name, and no shorter list does. Each traveler answers every sign in that way up to their own name, and none after it. | distance, edits, round |
| Names come from the list, and stay fixed | A list has its flight's number of different names, and each is a spelling that can be held up. The travelers are the promised number of different people on it. No sign or hint changes the list or a name. | passengers, round |
| A sign is read as it was typed | Up to ten letters from A to Z, in either case, are read as just those capitals. | sign |
| A round replays as it was played | A saved round has the passengers of its shift number and flight, and just the signs and hints that were played on that flight, in order. A repeat, or a move after everyone is met, isn't counted. | shift, round |
| A traveler tells only the number | A round gives out a name only once it's been held up. Two rounds with the same list, signs, hints and answers agree on who's been met, the candidates, the list's pools, the names left, a sign's worst case, the hint and the stars. | round, secrecy |
| A sealed list stays sealed | The notebook and a sealed flight's worst-case line depend only on the flight, the signs and the answers, and never on the list or on hints. | secrecy |
| Crossing off is fair | The candidates are exactly the listed names that fit all of a traveler's answers, and their real name is always one. Each waiting traveler is in a pool that has just their candidates, and each name is sorted under the answer that it would give, which has just one group. | clues, round, sorting |
| A hint is the best on offer | There's a hint exactly when one has been taken since the last sign and someone is waiting. No offer has a smaller worst case, counting every waiting traveler, and a tie goes to a possible name. The number beside each offer is its worst case. A hint counts listed names, even on a sealed flight. | worst_case, hint, round |
| A hint is worth its star | No listed name that fits a waiting traveler's answers has a smaller worst case than the hint's sign, and the best of those names is on offer. | hint, round |
| A hint helps | The offers are different, valid signs that haven't been used, with a possible name for each waiting traveler. None leaves anyone more candidates than its number. The best one meets someone or crosses off a name, and puts none back, so following hints finishes a flight. | round, progress |
| The notebook is exact | A traveler's spellings are just the words that could be a name and would have given all of their answers, each once and in order, whichever earlier notes were used to save time. Their real name is always one. They're listed exactly when there are eight or fewer. There's a length exactly when they all have it. A tile's least and most are those of the spellings, and a box has just the letters that they have in that place, in order. Each note on order is true of them all. | spellings, notes, reuse, orders, round, shift |
| A verdict is fair | The notebook judges spellings, and no other word. It rules one out exactly when a traveler of that name would have given a different answer. | flights, clues |
| A worst case is exact | The line above the field gives the largest group that would answer the sign alike, among any one waiting traveler's candidates, or their spellings on a sealed flight. It says that a sign would tell nothing exactly when the sign could neither rule out any of those nor meet anyone. | forecast, worst_case, round |
| The ending is honest | A line-up's top row spells the sign, its bottom row spells the name, and it marks as many edits as the answer. "Names left" counts the names that fit that traveler's answers up to that sign. | lineup, round |
| A shift isn't lost unasked | A shift that has a sign or a hint, and someone waiting on any flight, is replaced exactly when the yes was for that shift as it now stands. Otherwise it's left as it was. One with no moves, or with everyone met, is replaced at once. | shift |
| A link carries just a shift's number | A link is the page's address, cut at any `?` or `#`, and then `?shift=` and the number. Unaltered, it reads back as that number. On one version of the page, that number always gives the same lists and travelers, whatever has been played. Text is accepted as a number exactly when it's plain digits worth 1 to 999,999, but picking that text out of any other address is only tested. | link |
| A link loses no shift in progress | A link to the saved shift leaves it as it is, and needs no yes. If another shift is in progress, a link changes nothing and needs a yes. In every other case the link's shift starts afresh, which replaces a finished one without asking. | link |
| The stars are earned | A flight has none until everyone is met. It then has one for that, one for keeping to its own par and one for taking no hints. A shift is over exactly when all its flights are, and going on to the next flight skips only finished ones. | stars, shift |

The compiler also keeps the page from reading a waiting traveler's name, from putting a hint together
itself, and from playing a move anywhere but in state/save.stet. Code in site/src/rules can read the names,
so the page may call only the functions there that package.stet lists. A new one doesn't compile until
it's listed, and that's the time to add it to secrecy.stet. This guards against slips. Anyone who sets
out to can still work the names out from the shift's number.

These are only tested:

- That the generator finishes, which the proofs about a shift assume, and that it still gives the
  names it always has (shifts 1 and 999,999).
- Which nonsense signs a hint offers, that its table is short, and how few hints finish a flight.
- That a shift counts as in progress only if it has a sign or a hint to lose.
- Which signs get a note on order, where each name goes on the list, and the sums of a shift's signs
  and stars.
- That the worst-case line is given the notebook that's on show, and is left out for a refused sign.
- That the page starts a shift only by the proved rule, and passes on a yes only when the player has given
  one (views/report.tests, links.tests and two_tabs.tests).
- Finding the number among whatever else an address has, which flight opens, the notice about a bad link,
  and that a reload or Back doesn't follow a link again (rules/link.tests and links.tests).
- That the report copies the link for its own shift and the page's own address (views/share.tests), and
  that when Chromium refuses, the link is in sight at 320 pixels and a click or Tab selects it
  (test/copy_link.py).
- All that the page draws, and its handlers, including that they pass the rules the right traveler
  and flight. Page tests read back the answers, the sorted list, the notebook, the worst case, the
  hint, the line-ups and the report, both against examples and against a plain model of generated
  rounds (model.tests). They read the words that are meant for a screen reader, but none has been tried.
- That an open list is read in the order that it's drawn (views/passenger_list.tests), and that its names
  slide to their places (test/sliding.py). In a browser without `moveBefore`, some may jump instead.
- That the page itself gives nothing away, and doesn't show a sealed list. On each flight, two shifts
  whose travelers answer alike have to get the same words, and on two flights the same main
  attributes (views/gate.tests).
- That an open list gives nothing away. test/twins.py builds a copy of the page in which it can choose
  who on a list is waiting. On each open flight, travelers who answer alike have to get the very same
  HTML and focus: at the start, after each of three signs and a hint, and as names are pointed at and
  lettered. A leak that waited for some other moment would be stopped only by package.stet's list.
- Saving: reloads, an earlier page's save, a damaged or full store, and two tabs, one of which may be
  behind the other (two_tabs.tests).
- That the page and its dialogs fit a screen from 320 pixels wide, and that the worst case stays in sight
  without moving the keys (screens.tests). A phone's own keyboard hasn't been tried.
- That Enter holds up the sign after a click or tap on any button that letters it (views/desk.tests),
  and that a tap on a key moves none of them (screens.tests).
- That a second tap or click doesn't take a hint, and that other presses do (stray_hint.tests). The touch
  screen is Chromium's imitation of one.
- That the focus can be seen on the first screen (test/focus.py).
- That typing and holding up a sign on Vasiro take at most three times as long after 100 signs as after
  one (test/speed.py). In Chromium they take about 5 ms and 20 ms.
- That each 100 signs add at most a fifth of a second to the last sign, a reload, coming back, a hint,
  the report or a page of line-ups (test/speed.py, with 100 and 300 signs on Vasiro and Heviron). They
  add about 70 ms to the slowest of those.
- That every line-up of a long flight can be reached (model.tests and views/ending.tests).

A hint's own speed was only measured, by hand. The first on Vasiro, which is the slowest, opens in about
55 ms in Chromium, and in about 220 ms with the processor slowed four times.

These are checked as the page runs: that a typed or saved sign is valid, that a shift's number is in
range, that a view asks about a traveler and a turn that exist, and that some spelling fits.

## Where the brief was silent

- The offered signs are the dispatcher's shortlist: the best possible name for each waiting traveler
  (or the next best, if that's already there), a blank, a run of one letter and two scribbles, less any
  that have been used. You can sometimes letter better nonsense yourself.
- With three travelers, a sign's worst case is the largest group that it could leave for any one of
  them. A tie goes to a possible name.
- The worst case is given only above the field, and an open list no longer repeats it. A complaint takes
  its place. A repeated sign still sorts an open list, and still gets its verdicts in the notebook.
- Tips that have been opened again stay open, until the player leaves the flight or reloads.
- For a second tap on Hint, the same spot is anywhere within 24 pixels of the first, on the screen and not
  on the page. Hint ignores that tap altogether, even if its star is already spent. A swipe isn't a tap.
- A long flight's line-ups come ten signs to a page. Turning one goes to its top, and coming back to the
  flight starts at the first.
- A sign such as AA gets no note on order if the name has fewer As, since the tile then has the count.
- A sign has up to ten letters, from A to Z. A repeated sign is refused, and costs nothing.
- Tabs share one shift. If another tab has started a new one and this tab hasn't heard, its next sign,
  hint or new shift isn't played, and it shows the new shift instead.
- A yes covers a shift only as the question showed it. If another tab has played on, the question is
  put again with the new figures. If that tab has finished the shift or started one, it's dropped.
- When a link to another shift asks first, keeping the shift drops the link, and so does a reload while
  the question is open.
- A good link is taken out of the address as the page opens, so the address bar isn't a link to send. A
  bad one stays there for as long as its notice, which outlasts a reload, a hint and a refused sign.
- If an address has `shift` twice, the first counts.
- Moves that the browser couldn't save are known only to their own tab, so no other asks about them.
- A save that can't be read is replaced by shift 1, or by a link's shift, with a notice. Its text stays
  in the browser, under "shift.unread".
- A sign that hasn't been held up isn't saved, and doesn't follow you to another flight.
- A save holds the shift's number and the moves, and not the names. Changing the generator or the
  table of flights would change the names in saved shifts, so a test pins the lists and travelers
  of the first and last shifts.

## Limits

- On a phone, the next flight can open scrolled past its briefing and its par.
- The log of signs can scroll sideways on a touch screen 320 pixels wide.
- A link replaces a finished shift without asking, and also a shift that a full store couldn't save.
- A link that starts a shift in a second tab changes the first tab too, where a lettered sign stays.
- `?shift=7/` and the like are bad links.
- The page's own keys ignore the caret, and an emptied field is a blank sign.
- Following hints alone can miss par, most often on Heviron.

## Stet's parts

The page uses the starter's look, icons, dialog and tabs, extra/data_table for its three tables, and
that package's pagination for the line-ups. It leaves out these:

- extra/diff_view compares lines or prose, and the line-ups need a shortest list of letter edits.
- extra/data_table isn't used for the passenger list, whose names slide between groups of a chart.
- dialog.confirm can't change its words when another tab plays on, so the question before clearing a
  shift is a dialog.AlertDialog.
- widgets/shortcuts is for commands, and the only keys here are the letters of the sign.
- widgets/toasts would put a refusal far from the field that it's about, and a link that has to be
  copied by hand needs to stay beside its button.
