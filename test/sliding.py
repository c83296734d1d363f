#!/usr/bin/env python3
"""As a sign is lettered, the names on an open list slide to their new places, in front of the bands
that show the answers. A page test sees only where they end up, so this stops them on the way."""
import signal
import subprocess
import sys
import tempfile

sys.dont_write_bytecode = True
from chromium import open_site

# Letters a sign, and returns how many names moved, those that jumped, and those that were covered.
LETTER = """async sign => {
  const all = selector => [...document.querySelectorAll(selector)]
  const boxes = () => new Map(all(".name").map(name => [name.textContent, name.getBoundingClientRect()]))
  const are_apart = (one, other) => Math.hypot(one.x - other.x, one.y - other.y) > 1

  while (!all(".sheet .name").length) await new Promise(requestAnimationFrame)
  await new Promise(resolve => setTimeout(resolve, 100))
  const before = boxes()
  all("#sign")[0].value = sign
  all("#sign")[0].dispatchEvent(new InputEvent("input", { bubbles: true }))
  await scheduler.postTask(() => {}, { priority: "user-blocking" })

  const slides = all(".sheet")[0].getAnimations({ subtree: true })
  for (const slide of slides) { slide.pause(); slide.currentTime = 190 }
  const halfway = boxes()
  const covered = [...halfway].filter(([, box]) =>
    !document.elementFromPoint(box.x + box.width / 2, box.y + box.height / 2).matches(".name"))
  for (const slide of slides) slide.finish()

  const moved = [...boxes()].filter(([name, box]) => are_apart(box, before.get(name)))
  const jumped = moved.filter(([name, box]) =>
    !are_apart(halfway.get(name), box) || !are_apart(halfway.get(name), before.get(name)))
  return [moved.length, jumped.map(([name]) => name), covered.map(([name]) => name)]
}"""

signal.signal(signal.SIGALRM, lambda *_: sys.exit("This has hung."))
signal.alarm(600)
with tempfile.TemporaryDirectory() as scratch:
    subprocess.run(["stet", "build", "-o", f"{scratch}/built"], check=True)
    with open_site(f"{scratch}/built") as tab:
        tab.call("Emulation.setDeviceMetricsOverride", width=1280, height=1200, deviceScaleFactor=1, mobile=False)
        tab.open_save({"number": 1, "log": [{"flight": "afternoon", "move": {"hold_up": "ZUREMALJAM"}}]})
        for sign in ["L", "LUJ", "EREMEJ", "R2"]:
            moved, jumped, covered = tab.run(LETTER, sign)
            assert moved >= 10 and not jumped and not covered, (sign, moved, jumped, covered)
