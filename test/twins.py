#!/usr/bin/env python3
"""An open list mustn't show more of a name than the answers have told. So two parties who answer
alike have to get the very same HTML, which covers how each name looks, reads and sits.

No two shifts share a list, and a page test can't read all of an element's attributes. So this builds
a copy of the page in which the shift's number picks the travelers from shift 1's lists."""
import itertools
import os
import pathlib
import shutil
import sys
import tempfile

sys.dont_write_bytecode = True
from chromium import open_page

# Each open flight, how many travelers it has, and a listed name to hold up.
FLIGHTS = [("Korima", 1, "KIM"), ("Selvadi", 1, "RESAD"), ("Zuremal", 3, "LUJ"), ("Heviron", 3, "LONIVI")]

# Each two digits of the number, from the right, are a traveler's place on the list, counting from 1.
PICKED_PASSENGERS = """
internal fn Passengers.new(shift: Int, flight: Flight) -> Passengers {
  list = Passengers.invented(1, flight).list
  places = [shift % 100, shift / 100 % 100, shift / 10_000][..flight.travelers]
  Passengers { wanted: places.map(place => list[(place - 1).floor_mod(list.size)]), list }
}
"""

GO_TO = """async origin => {
  await press(".origin", origin)
  return all(".sheet .name").map(name => name.textContent)
}"""

# A move of null takes a hint.
PLAY = """async sign => {
  if (sign !== null) return holdUp(sign)
  await press("#hint", "Hint (costs a star)")
  await press("dialog button", "Close")
}"""

# The page as it stands, then as each of these names is pointed at and lettered, then with a blank.
LOOK = """async names => {
  const seen = {}
  const look = when => {
    const focus = all("*").indexOf(document.activeElement)
    seen[when] = `${document.documentElement.outerHTML} with the focus on element ${focus}`
      .replace(/Shift \\d+/g, "Shift")
      .replace(/[0-9a-f]{8}-[0-9a-f-]{27}/g, "a data table's random id")
  }

  look("at rest")
  for (const name of names) {
    const button = find(".sheet .name", name)
    for (const type of ["pointerover", "pointerenter", "pointermove", "mouseover", "mouseenter"]) {
      button.dispatchEvent(new PointerEvent(type, { bubbles: !type.endsWith("enter") }))
    }

    button.focus()
    await drawn()
    look(`pointing at ${name}`)
    await press(".sheet .name", name)
    look(`after a click on ${name}`)
  }

  await press("button", "Blank")
  look("with a blank sign")
  return seen
}"""

TEXTS = "selector => all(selector).map(it => it.textContent)"


def write_copy(folder):
    shutil.copy("package.stet", folder)
    left_out = shutil.ignore_patterns("tmp", "dist", "node_modules", "*.tests")
    shutil.copytree("site", folder / "site", ignore=left_out)
    generator = folder / "site/src/rules/passengers.stet"
    before, after = generator.read_text().split("fn Passengers.new(")
    generator.write_text(before + "fn Passengers.invented(" + after + PICKED_PASSENGERS)


def distance(sign, name):
    row = list(range(len(name) + 1))
    for letter in sign:
        above, row = row, [row[0] + 1]
        for at, wanted in enumerate(name):
            row.append(min(above[at] + (letter != wanted), above[at + 1] + 1, row[at] + 1))
    return row[-1]


def answers(name, moves):
    return tuple(distance(sign, name) for sign in moves if sign is not None)


def choose_parties(names, travelers, moves):
    """Each party has a twin, who are other people but give the same answers to all the moves."""
    groups = {}
    for name in names:
        groups.setdefault(answers(name, moves), []).append(name)
    largest = sorted(groups.values(), key=len, reverse=True)[:3]
    assert all(len(group) > 1 for group in largest), largest
    one, two, three = [(group[0], group[-1]) for group in largest]
    met = (moves[-1], moves[-1])

    # Three travelers may all be told apart, or one may be met, or two may share their names.
    line_ups = [[one], [two], [three]]
    if travelers == 3:
        line_ups = [[one, two, three], [two, met, one], [three, one, one[::-1]]]
    return [party for line_up in line_ups for party in zip(*line_up)]


def expect_same(one, other, story):
    for when in one:
        if one[when] != other[when]:
            at = len(os.path.commonprefix([one[when], other[when]]))
            parts = [page[when][max(at - 150, 0) : at + 150] for page in (one, other)]
            sys.exit(f"{story}, {when}, the pages differ:\n  {parts[0]}\n  {parts[1]}")


def compare_twins(tab, origin, travelers, guess):
    tab.open_save(1)
    names = sorted(tab.run(GO_TO, origin))
    moves = ["WWWWWWWWWW", None, "", guess]
    parties = choose_parties(names, travelers, moves)
    suspects = sorted(set(itertools.chain(*parties)))
    first_seen = {}
    for party in parties:
        number = sum((names.index(name) + 1) * 100**at for at, name in enumerate(party))
        tab.open_save(number)
        tab.run(GO_TO, origin)
        for turn in range(len(moves) + 1):
            if turn > 0:
                tab.run(PLAY, moves[turn - 1])
            page = tab.run(LOOK, suspects)
            told = (turn, *(answers(name, moves[:turn]) for name in party))
            twin, twins_page = first_seen.setdefault(told, (party, page))
            expect_same(twins_page, page, f"On {origin}, for {twin} and {party} after {moves[:turn]}")

        # The pages would be alike for no good reason if the moves or the travelers hadn't taken.
        assert tab.run(TEXTS, ".tally b, #hint") == ["3 signs", "Hint"]
        assert page["at rest"] != page["with a blank sign"]
        for name in set(party) - set(moves):
            tab.run(PLAY, name)
        assert tab.run(TEXTS, ".bubble .headline") == list(party)


with tempfile.TemporaryDirectory() as project:
    write_copy(pathlib.Path(project))
    with open_page(project, build_flags=["--dev"]) as tab:
        for flight in FLIGHTS:
            compare_twins(tab, *flight)
