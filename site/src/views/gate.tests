// A traveler tells only the number. So these play two shifts whose travelers have different names
// but give the same answers, and compare all that the two pages draw.
import test_tabs { BrowserTab, css }
import ../helpers { go_to, hold_up, open_shift }
import ../rules/distance { distance }
import ../rules/flights { Flight }
import ../rules/helpers as rule_helpers { travelers_of }

with test_tabs

// A shift whose travelers answer these signs as shift 1's do. Those who aren't met have other first
// letters and, where the flight allows it, other lengths.
table Twin | flight: Flight | shift: Int | signs: Str {
  korima   | :dawn          | 5          | "KIM ROMA"
  selvadi  | :morning       | 12         | "DAVE SILEV"
  tomeka   | :noon          | 3          | "KEN TAMOK"
  zuremal  | :afternoon     | 3760       | "LUJ"
  heviron  | :dusk          | 44         | "HELIO"
  vasiro   | :midnight      | 293        | "SILVA"
}

// Words are quick to read. Attributes take a call each, and styles need Chromium as well.
type Aspect = words | attributes | styles

// This leaves out an open list, which two shifts never share, and the worst case that's counted on
// it. test/twins.py compares two rounds on one list.
fn drawn(tab: BrowserTab, aspect: Aspect) -> List<Text> {
  from_list =
    ":has(.sheet), .sheet, .sheet *, .gate:has(.sheet) :is(:has(.forecast), .forecast, .forecast *)"
  match aspect {
    :words => tab.texts(css(".page *:not(input, {from_list})"))
    :attributes =>
      attributes_in(tab, ".page", ["class", "transform", "d", "x", "width", "fill", "aria-label"])
    :styles => attributes_in(tab, ".page", ["style"])
  }
}

// A line for each of these attributes that the element has, or that anything inside it has.
fn attributes_in(tab: BrowserTab, path: Str, names: [Text]) -> List<Text> {
  if tab.count(css("{path}.sheet")) > 0 { return [] }
  selector = names.map(name => "[{name}]").join(", ")
  var lines = names.filter_map(name => "{path}: {name}={try tab.attribute(css(path), name)}")
  if tab.count(css("{path} :is({selector})")) == 0 { return lines }
  for child in 1..=tab.count(css("{path} > *")) {
    lines.append(attributes_in(tab, "{path} > :nth-child({child})", names))
  }

  lines
}

fn expect_alike(first: BrowserTab, second: BrowserTab, twin: Twin, aspect: Aspect) {
  (ones, others) = (drawn(first, aspect), drawn(second, aspect))
  for at, line in others {
    expect ones.get(at) == line.replace("Shift {twin.shift} ", "Shift 1 ")
  }

  expect ones.size == others.size
}

fn play_side_by_side(twin: Twin, aspect: Aspect) {
  signs = twin.signs.words().list()
  others = travelers_of(twin.shift, twin.flight)
  for traveler, name in travelers_of(1, twin.flight) {
    expect signs.all(sign => distance(sign, name) == distance(sign, others[traveler]))
    expect signs.has(name) or name != others[traveler]
  }

  (first, second) = (open_shift(1), open_shift(twin.shift))
  for tab in [first, second] { go_to(tab, twin.flight.origin) }
  expect_alike(first, second, twin, aspect)

  for tab in [first, second] {
    for sign in signs { hold_up(tab, sign) }
  }

  expect_alike(first, second, twin, aspect)
  expect not drawn(first, aspect).is_empty()

  // Lettering the right name mustn't show that it's right before it's held up.
  for tab in [first, second] { tab.type("Your sign", others[0]) }
  expect_alike(first, second, twin, aspect)
}

test "travelers who answer alike get the same words on the page, whatever their names" {
  set_time_limit(120s)
  play_side_by_side(Twin.all[each(0..Twin.all.size)], :words)
}

test "travelers who answer alike are drawn alike" {
  set_time_limit(120s)
  play_side_by_side(each(Twin.tomeka, :zuremal), :attributes)
}

test "travelers who answer alike have the same colors and timing" {
  set_time_limit(120s)
  play_side_by_side(Twin.zuremal, :styles)
}
