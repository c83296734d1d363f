#!/usr/bin/env python3
"""The notebook mustn't show which spellings are on the sealed list. A page test can't read all of an
element's attributes, so this compares the notebook's whole HTML in shifts whose travelers answer alike."""
import sys

sys.dont_write_bytecode = True
from chromium import open_page

SIGNS = ["", "OOOOO", "KKKKK", "MMMMM"]
SPELLINGS = ["KOMO", "MOKO", "OKOM", "OMOK"]

# Each lists a different few of those spellings, as views/notebook.tests checks.
SHIFTS = [1, 209, 321]

# Returns the spellings, and the notebook after the signs and then as each spelling is picked.
PLAY = """async signs => {
  await press(".origin", "Tomeka")
  for (const sign of signs) await holdUp(sign)
  const spellings = all(".spelling").map(it => it.textContent), seen = [one(".clipboard").outerHTML]
  for (const spelling of spellings) {
    await press(".spelling", spelling)
    seen.push(one(".clipboard").outerHTML)
  }

  return [spellings, seen]
}"""


def notebooks(tab, number):
    tab.open_save(number)
    spellings, seen = tab.run(PLAY, SIGNS)
    assert spellings == SPELLINGS, (number, spellings)
    return seen


with open_page() as tab:
    first = notebooks(tab, SHIFTS[0])
    for number in SHIFTS[1:]:
        for one, other in zip(first, notebooks(tab, number)):
            assert one == other, f"Shift {number} has another notebook:\n  {one}\n  {other}"
