# The Name at Arrivals

You're a driver at the airport, and you've lost the slip with your passenger's name. Letter a sign
and hold it up. The traveler says only how many insertions, deletions and replacements would correct
it, and joins you when the sign is right.

A shift has six flights, and the last three have three travelers who all answer at once.

- On an **open list**, the names sort themselves by the answer each would give, as you type. Look
  for a sign that leaves only small groups.
- On a **sealed list**, you have a notebook instead. A blank sign gives the length, AAAAAA counts
  the As, and a short sign tests the order of its letters.
- A **hint** offers a few signs, and picks the one with the smallest worst case.
- Each flight ends with every sign lined up against every name. Its three stars are for meeting
  everyone, for keeping to par and for taking no hints.

The shift is saved in the browser. Anyone who plays the same shift number gets the same passengers.

It's written in Stet, whose pages are experimental, and it has been tried only in Chromium.

    stet run --watch    # serves it at http://127.0.0.1:8080, and needs Node 22.15 or later
    stet test           # runs the tests, some of them in Chromium
    stet prove          # proves the claims
    stet release        # writes the site to site/dist

## The rules, and what's proved

The rules are in site/src/rules, the page's state is in site/src/game.stet, and what's drawn is in
site/src/views. The proofs are about calls that return.

| Rule | Proved | Where |
|-|-|-|
| Each answer is exact | Some list of that many single-letter edits turns the sign into the name, and no shorter list does. Each traveler answers every sign in that way until their name is held up. | distance, edits, round |
| Names come from the list, and stay fixed | Every traveler's name is on the list. No sign or hint changes the list or a name, and a replayed round has the passengers of its shift number and flight. | passengers, round, shift |
| Crossing off is fair | The candidates are exactly the listed names that fit all of a traveler's answers, and their real name is always one. | clues, round |
| A hint is the best on offer | No offered sign has a smaller worst-case group, and the number beside each offer is its worst case. No answer leaves more candidates than that. | hint, dispatch |
| The notebook is true | Each length, count and order that it deduces is true of any name that fits the answers and isn't longer than the flight allows. | facts |
| The line-up is honest | Its top row spells the sign, its bottom row spells the name, and it marks as many edits as the answer. | lineup |

These are only tested:

- That a list has the promised number of different names, with the promised lengths and letters, and
  that a flight's travelers are different people.
- That a hint is there whenever someone is waiting, and that following hints finishes a flight.
- That the notebook deduces anything, and the stars.
- All that the page draws, and its handlers, including that they pass the rules the right traveler
  and flight. Page tests read back the answers, the sorted list, the notebook, the hint, the line-ups
  and the report. They also try reloads, two tabs, a damaged or full store, and a phone's width.

## Where the brief was silent

- The offered signs are the dispatcher's shortlist: a possible name for each waiting traveler, a
  blank, a run of one letter and two scribbles, less any that have been used. You can often letter a
  better one yourself.
- With three travelers, a sign's worst case is the largest group that it could leave for any one of
  them. A tie goes to a possible name.
- A sign has up to ten letters, from A to Z. A repeated sign is refused, and costs nothing.
- Par is fixed for each flight, so an unlucky list can put it out of reach.
- A save holds the shift's number and the moves, and not the names. Changing the generator or the
  table of flights would change the names in saved shifts, so a test pins those of shift 1.

## Stet's parts

The page uses the starter's look, icons, dialog and tabs, and extra/data_table for its three tables.
It leaves out these:

- extra/diff_view compares lines or prose, and the line-ups need a shortest list of letter edits.
- extra/data_table isn't used for the passenger list, whose names slide between groups of a chart.
- widgets/shortcuts is for commands, and the only keys here are the letters of the sign.
- widgets/toasts would put a refusal far from the field that it's about.
