#!/usr/bin/env python3
"""A long flight has to stay instant. This makes two checks of that, and since machines differ, each
compares the page with itself on a short flight, and takes the quickest of several tries.

- check_signs: typing and holding up a sign take at most three times as long after 100 signs as after one.
- check_steps: each 100 signs add at most a fifth of a second to any step, up to the ending and after it.

They share a script so that neither is timed while the other runs, and because the first says how slow
the machine is."""
import itertools
import sys

sys.dont_write_bytecode = True
from chromium import open_page

# These are the slowest signs, since they're as long as can be and rule out no spelling.
NONSENSE = [start + "WWWWWW" + "".join(end) for start in "WXY" for end in itertools.product("BCDEF", repeat=3)]


# Typing and holding up a sign.

MOST_TIMES_SLOWER = 3

# Returns the fewest milliseconds that it took to type one of these signs, and to hold one up.
PLAY = """async signs => {
  const typing = [], holding = []
  for (const sign of signs) {
    typing.push(await timed(() => letter(sign)))
    if (!one(".forecast").textContent) throw "The time leaves out the worst case."
    holding.push(await timed(() => one("#hold-up").click()))
    if (!one(".scene").textContent.includes(`You held up ${sign}`)) throw "The time leaves out the answers."
  }

  return [Math.min(...typing), Math.min(...holding), one(".tally b").textContent]
}"""


def time_signs(tab, count):
    # The last sign sets one traveler apart, so that the three can't share all of their notes.
    tab.open_save(1, "midnight", NONSENSE[: count - 1] + ["AWWWWWWWWI"])
    *times, tally = tab.run(PLAY, NONSENSE[-15:])
    assert tally == f"{count + 15} signs", tally
    return times


def check_signs(tab):
    """Returns the milliseconds that it takes to hold up a sign on a short flight."""
    early, late = time_signs(tab, 1), time_signs(tab, 100)
    for step, at_first, at_last in zip(["Typing", "Holding up a sign"], early, late):
        print(f"{step} takes {at_first:.0f} ms after one sign, and {at_last:.0f} ms after 100.")
        if at_last > at_first * MOST_TIMES_SLOWER:
            sys.exit("That's too slow.")
    return early[1]


# Every step, up to the ending and after it.

# Each 100 signs may add this much to any step, on a machine where a sign takes SIGN_MS or less.
MOST_ADDED_MS, SIGN_MS = 200, 20

# The longest sealed list and the longest open one.
FLIGHTS = [("midnight", "Vasiro", "VIRIV ALOS RAVOS"), ("dusk", "Heviron", "VONELO LONIVI LEROLE")]

# This runs as each page loads, and times it from its script's start until the flight is laid out.
TIME_LOADING = """window.firstDrawn = new Promise(resolve => new MutationObserver((_, observer) => {
  if (!document.querySelector(".tally")) return
  observer.disconnect()
  const script = performance.getEntriesByType("resource").find(file => file.name.endsWith(".js"))
  scheduler.postTask(() => document.body.offsetHeight, { priority: "user-blocking" })
    .then(() => resolve(performance.now() - script.responseEnd))
}).observe(document, { childList: true, subtree: true }))"""

# Each of these returns the milliseconds for each of its steps. This one follows a reload.
COME_BACK = """async origin => {
  const times = { "a reload": await window.firstDrawn }
  times["leaving"] = await timed(() => find(".origin", "Korima").click())
  times["coming back"] = await timed(() => find(".origin", origin).click())
  times["the report"] = await timed(() => one(".masthead button:last-child").click())
  await timed(() => one(".report footer button").click())
  return times
}"""

FINISH = """async names => {
  const times = { "a hint": await timed(() => one("#hint").click()) }
  await timed(() => one("dialog footer button").click())
  for (const name of names) {
    await timed(() => letter(name))
    times[`holding up ${name}`] = await timed(() => one("#hold-up").click())
  }

  if (!one(".line-ups figcaption small")) throw "The time leaves out the line-ups."
  let slowest = 0
  for (const button of all(".line-ups button").reverse()) {
    slowest = Math.max(slowest, await timed(() => button.click()))
  }

  return { ...times, "any button among the line-ups": slowest }
}"""


def time_steps(tab, count, flight, origin, names):
    # The last two signs set all three travelers apart.
    tab.open_save(1, flight, NONSENSE[:count] + ["", "RWWWWWWWWW"])
    times = tab.run(COME_BACK, origin) | tab.run(FINISH, names.split())
    tab.load()
    return times | {f"{step} once it's over": time for step, time in tab.run(COME_BACK, origin).items()}


def most_added(tab, flight, limit):
    """Returns the most that each 100 signs add to any step, and which step that is. A busy machine only
    ever adds time, so this goes on trying for a while if that's over the limit."""
    quickest = {}
    for tries in range(1, 9):
        for count in [0, 100, 300]:
            for step, time in time_steps(tab, count, *flight).items():
                quickest[step, count] = min(time, quickest.get((step, count), time))
        worst = max(
            ((time - quickest[step, 0]) * 100 / count, f"{step}, after {count} on {flight[1]}")
            for (step, count), time in quickest.items()
            if count > 0
        )
        if tries > 1 and worst[0] <= limit:
            break
    return worst


def check_steps(tab, sign_ms):
    # Without a GPU, the hall's animations would keep the machine busy and make the times erratic.
    tab.call("Emulation.setEmulatedMedia", features=[{"name": "prefers-reduced-motion", "value": "reduce"}])
    tab.call("Page.addScriptToEvaluateOnNewDocument", source=TIME_LOADING)
    limit = MOST_ADDED_MS * max(sign_ms / SIGN_MS, 1)
    for flight in FLIGHTS:
        time, step = most_added(tab, flight, limit)
        print(f"Each 100 signs add at most {time:.0f} ms to a step. That's {step}.")
        if time > limit:
            sys.exit("That's too slow.")


with open_page() as tab:
    sign_ms = check_signs(tab)
    check_steps(tab, sign_ms)
