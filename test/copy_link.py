#!/usr/bin/env python3
"""A page test's browser always copies, and can't say what's selected. So this presses the report's
button on a screen 320 pixels wide, in a Chromium that copies, that refuses and that has no clipboard."""
import sys

sys.dont_write_bytecode = True
from chromium import open_page

QUERY = "?shift=999999"
REFUSAL = "This browser couldn't copy the link. You can copy it by hand:"

FOCUS_BUTTON = """async () => {
  await until(() => one(".masthead")?.textContent.includes("Shift 999999"))
  one(".masthead button:last-child").click()
  await until(() => one(".share"))
  one(".share button").focus()
}"""

# Returns what a screen reader is told, and the parts that scroll sideways or are out of sight.
READ_MESSAGE = """async () => {
  const status = one(".share [role=status]")
  await until(() => status.textContent)
  await sleep(1000)
  const faults = ["html", "dialog", ".share", ".share p:last-child"]
    .filter(part => one(part).scrollWidth > one(part).clientWidth)
  const [words, frame] = [status, one("dialog")].map(part => part.getBoundingClientRect())
  if (words.top < frame.top || words.bottom > frame.bottom) faults.push("out of sight")
  return [[...status.children].map(part => part.innerText), faults]
}"""

MIDDLE_OF_LINK = """() => {
  const box = one(".share .address").getBoundingClientRect()
  return { x: box.x + box.width / 2, y: box.y + box.height / 2 }
}"""

TAKE_SELECTION = "() => { const text = `${getSelection()}`; getSelection().empty(); return text.trim() }"


def expect(found, wanted):
    assert found == wanted, f"found {found!r}, and not {wanted!r}"


def open_link(tab):
    tab.load(QUERY)
    tab.run("() => { window.clipboard = navigator.clipboard }")


def press(tab, key, code, text=""):
    for step in ["keyDown", "keyUp"]:
        tab.call("Input.dispatchKeyEvent", type=step, key=key, windowsVirtualKeyCode=code, text=text)


def copy(tab):
    tab.run(FOCUS_BUTTON)
    press(tab, "Enter", 13, text="\r")  # A browser copies only after a real key or click.
    return tab.run(READ_MESSAGE)


def expect_link_copied(tab, link):
    tab.call("Browser.grantPermissions", permissions=["clipboardReadWrite", "clipboardSanitizedWrite"])
    tab.run("() => clipboard.writeText('')")
    expect(copy(tab), [["Link copied."], []])
    expect(tab.run("() => clipboard.readText()"), link)


def expect_link_by_hand(tab, link):
    expect(copy(tab), [[REFUSAL, link], []])
    press(tab, "Tab", 9)
    expect(tab.run(TAKE_SELECTION), link)
    middle = tab.run(MIDDLE_OF_LINK)
    for step in ["mousePressed", "mouseReleased"]:
        tab.call("Input.dispatchMouseEvent", type=step, button="left", clickCount=1, **middle)
    expect(tab.run(TAKE_SELECTION), link)


with open_page() as tab:
    link = tab.address + QUERY
    tab.call("Emulation.setFocusEmulationEnabled", enabled=True)
    tab.resize(320, 480)

    open_link(tab)
    expect_link_copied(tab, link)

    tab.call("Browser.grantPermissions", permissions=[])  # This denies all the others.
    open_link(tab)
    expect_link_by_hand(tab, link)

    # Over plain HTTP, a page has only the older command for copying, which may refuse too.
    open_link(tab)
    tab.run("() => delete Navigator.prototype.clipboard")
    expect_link_copied(tab, link)
    tab.run("() => { document.execCommand = () => false }")
    expect_link_by_hand(tab, link)
