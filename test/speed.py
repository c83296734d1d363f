#!/usr/bin/env python3
"""Typing and holding up a sign have to stay instant on Vasiro after 100 signs, even the last sign.
Machines differ, so this compares each with the same step after one sign, and takes the quickest of
several tries."""
import itertools
import signal
import subprocess
import sys
import tempfile

sys.dont_write_bytecode = True
from chromium import open_site

MOST_TIMES_SLOWER = 3

# A long flight may add this much to any other step, on a machine where a sign takes SIGN_MS or less.
MOST_ADDED_MS, SIGN_MS = 200, 20

# These are the slowest signs, since they're as long as can be and rule out no spelling.
NONSENSE = ["WWWWWWW" + "".join(end) for end in itertools.product("BCDEF", repeat=3)]

# This sets one traveler apart, so that the three can't share all of their notes.
PARTING_SIGN = "AWWWWWWWWI"

HELPERS = """
  const one = selector => document.querySelector(selector)
  const laidOut = () => scheduler.postTask(() => document.body.offsetHeight)
  const timed = async step => {
    await new Promise(resolve => setTimeout(resolve, 50))
    const start = performance.now()
    step()
    await laidOut()
    return performance.now() - start
  }
"""

# Returns the fewest milliseconds that it took to type one of these signs, and to hold one up.
PLAY = "async signs => {" + HELPERS + """
  while (!one("#sign")) await new Promise(requestAnimationFrame)
  const typing = [], holding = []
  for (const sign of signs) {
    one("#sign").value = sign
    typing.push(await timed(() => one("#sign").dispatchEvent(new InputEvent("input", { bubbles: true }))))
    if (!one(".forecast").textContent) throw "The time leaves out the worst case."
    holding.push(await timed(() => one("#hold-up").click()))
    if (!one(".scene").textContent.includes(`You held up ${sign}`)) throw "The time leaves out the answers."
  }

  return [Math.min(...typing), Math.min(...holding), one(".tally b").textContent]
}"""

FINISH = "async name => {" + HELPERS + """
  while (!one("#sign")) await new Promise(requestAnimationFrame)
  one("#sign").value = name
  await timed(() => one("#sign").dispatchEvent(new InputEvent("input", { bubbles: true })))
  const time = await timed(() => one("#hold-up").click())
  if (!one(".line-ups figcaption small")) throw "The time leaves out the line-ups."
  return time
}"""


def open_after(tab, signs):
    log = [{"flight": "midnight", "move": {"hold_up": sign}} for sign in signs]
    tab.open_save({"number": 1, "log": log})


def time_last_sign(tab, signs):
    times = []
    for _ in range(3):
        open_after(tab, signs + ["VIRIV", "ALOS"])
        times.append(tab.run(FINISH, "RAVOS"))
    return min(times)


def time_after(tab, signs):
    open_after(tab, signs)
    *times, tally = tab.run(PLAY, NONSENSE[-15:])
    assert tally == f"{len(signs) + 15} signs", tally
    return times


signal.signal(signal.SIGALRM, lambda *_: sys.exit("This has hung."))
signal.alarm(600)
with tempfile.TemporaryDirectory() as scratch:
    subprocess.run(["stet", "build", "-o", f"{scratch}/built"], check=True)
    with open_site(f"{scratch}/built") as tab:
        early = time_after(tab, [PARTING_SIGN])
        late = time_after(tab, NONSENSE[:99] + [PARTING_SIGN])
        added = time_last_sign(tab, NONSENSE[:100]) - time_last_sign(tab, NONSENSE[:1])

for step, at_first, at_last in zip(["Typing", "Holding up a sign"], early, late):
    print(f"{step} takes {at_first:.0f} ms after one sign, and {at_last:.0f} ms after 100.")
    if at_last > at_first * MOST_TIMES_SLOWER:
        sys.exit("That's too slow.")

print(f"100 signs add {added:.0f} ms to the last sign.")
if added > MOST_ADDED_MS * max(early[1] / SIGN_MS, 1):
    sys.exit("That's too slow.")
