#!/usr/bin/env python3
"""As a sign is lettered, the names on an open list slide to their new places, in front of the bands
that show the answers. A page test sees only where they end up, so this stops them on the way."""
import sys

sys.dont_write_bytecode = True
from chromium import open_page

# Letters a sign, and returns how many names moved, those that jumped, and those that were covered.
LETTER = """async sign => {
  const boxes = () => new Map(all(".name").map(name => [name.textContent, name.getBoundingClientRect()]))
  const are_apart = (box, other) => Math.hypot(box.x - other.x, box.y - other.y) > 1

  await sleep(100)
  const before = boxes()
  letter(sign)
  await drawn()

  const slides = one(".sheet").getAnimations({ subtree: true })
  for (const slide of slides) { slide.pause(); slide.currentTime = 190 }
  const halfway = boxes()
  const covered = [...halfway].filter(([, box]) =>
    !document.elementFromPoint(box.x + box.width / 2, box.y + box.height / 2).matches(".name"))
  for (const slide of slides) slide.finish()

  const moved = [...boxes()].filter(([name, box]) => are_apart(box, before.get(name)))
  const jumped = moved.filter(([name, box]) =>
    !are_apart(halfway.get(name), box) || !are_apart(halfway.get(name), before.get(name)))
  return [moved.length, jumped.map(([name]) => name), covered.map(([name]) => name)]
}"""

with open_page() as tab:
    tab.resize(1280, 1200)
    tab.open_save(1, "afternoon", ["ZUREMALJAM"])
    for sign in ["L", "LUJ", "EREMEJ", "R2"]:
        moved, jumped, covered = tab.run(LETTER, sign)
        assert moved >= 10 and not jumped and not covered, (sign, moved, jumped, covered)
