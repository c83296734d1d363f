// Plays generated rounds on the page, and compares what it shows with a plain model. The rules are
// proved, so this is for a view that asks them about the wrong traveler, flight or turn.
import test_tabs { BrowserTab, css, wait }
import ./helpers { go_to, hold_up, logged, nonsense, open_save, open_shift, save_of }
import ./rules/distance { distance }
import ./rules/flights { Flight }
import ./rules/helpers as rule_helpers { travelers_of }
import ./rules/shift { Shift, ShiftNumber }
import ./views/cast { look_of }

with test_tabs

data Model { flight: Flight, list: List<Text>, wanted: List<Text>, signs: List<Text> = [] }

// Every word that goes on from this start by the rules that the notebook gives, in order.
fn words_from(start: Text, flight: Flight) -> List<Text> {
  kinds = start.bytes.map(letter => flight.vowels.has(letter))
  consonants = start.bytes.filter(letter => flight.consonants.has(letter))
  if start.size > flight.longest { return [] }
  if kinds.ends_with([true, true]) or kinds.ends_with([false, false]) { return [] }
  if consonants.last_items(2) is [one, other] and one == other { return [] }
  longer = flight.alphabet().flat_map(letter => words_from("{start}{Char(letter)}", flight))
  if start.size < flight.shortest { longer } else { List.filled(1, start) + longer }
}

// The spellings that would have answered every sign as this name did.
fn Model.spellings(self, name: Str) -> List<Text> {
  words_from("", @flight)
    .filter(word => @signs.all(sign => distance(sign, word) == distance(sign, name)))
}

fn Model.waiting(self) -> List<Text> { @wanted.filter(name => not @signs.has(name)) }

// The listed names that would have answered the first few signs as this one did.
fn Model.fitting(self, name: Str, turns: Int) -> List<Text> {
  @list.filter(other => @signs[..turns].all(sign => distance(sign, other) == distance(sign, name)))
}

fn Model.candidates(self) -> List<List<Text>> {
  @waiting().map(name => @fitting(name, @signs.size))
}

fn Model.most_left(self, sign: Str) -> Int { most_alike(sign, @candidates()) }

fn most_alike(sign: Str, fitting: [List<Text>]) -> Int {
  var tally = Map<(Int, Int), Int>()
  for at, words in fitting {
    for word in words { tally.get_or_insert((at, distance(sign, word)), 0) += 1 }
  }

  tally.values().max() else 0
}

// Letters a listed name, which is left in the field, and reads the line above it.
fn expect_forecast(tab: BrowserTab, model: Model) {
  (draft, is_open) = (model.list[0], model.flight.access == :open)
  fitting = if is_open {
    model.candidates()
  } else {
    model.waiting().map(name => model.spellings(name))
  }

  is_useless =
    fitting.all(words => not words.has(draft) and most_alike(draft, [words]) == words.size)
  most = most_alike(draft, fitting)
  noun = if is_open { "name" } else { "spelling" }
  whose = if fitting.size > 1 { " for one traveler" } else { "" }

  tab.type("Your sign", draft)
  expect tab.texts(css(".forecast")).join("")
    == if model.signs.has(draft) {
      ""
    } else if is_useless {
      "This sign would tell nothing."
    } else {
      "At worst, it leaves {most.with_commas()} {noun}{if most > 1 { "s" } else { "" }}{whose}."
    }
}

fn expect_log(tab: BrowserTab, model: Model) {
  var cells = List<Text>()
  for turn, sign in reverse model.signs {
    cells.extend(["{turn + 1}", if sign.is_empty() { "blank" } else { sign }])
    for name in model.wanted {
      answer = if sign == name { "Met" } else { "{distance(sign, name)}" }
      cells.push(if model.signs[..turn].has(name) { "" } else { answer })
    }
  }

  expect logged(tab) == cells
}

fn expect_bubbles(tab: BrowserTab, model: Model, sign: Str) {
  expect tab.texts(css(".bubble .headline")) == model.wanted.map(name => {
    if model.signs.has(name) { copy name } else { "{distance(sign, name)}" }
  })
}

data Section { heading: Text, names: List<Text> }

// An open list, from top to bottom.
fn Model.sections(self, draft: Text?) -> List<Section> {
  var sections = List<Section>()
  for names in Set.of(@candidates()) {
    looks = List
      .filled_by(@wanted.size, traveler => traveler)
      .filter(traveler => names.has(@wanted[traveler]))
      .map(traveler => look_of(@flight, traveler).label)
    who = if looks.size == 3 { "All three" } else { looks.join(" and ") }
    sections.push(Section {
      heading: "{who}: {names.size.with_noun("name fits", "names fit")}",
      names: names.sorted_by(name => draft.map(sign => distance(sign, name)) else 0),
    })
  }

  met = @wanted.filter(name => @signs.has(name))
  rest = @list.filter(name => not met.has(name) and not sections.any(it => it.names.has(name)))
  sections.push(Section { heading: "Met", names: met })
  sections.push(Section { heading: "Crossed off", names: rest })
  sections.filter(section => not section.names.is_empty())
}

// Reads the list as a screen reader does, in the document's order.
fn expect_list(tab: BrowserTab, model: Model, draft: Text?) {
  sections = model.sections(draft)
  expect tab.texts(css(".sheet > :not([aria-hidden=true])"))
    == sections.flat_map(section => List.filled(1, section.heading) + section.names)
  expect tab.texts(css(".sheet h3")) == sections.map(section => section.heading)

  // The names that are drawn in each way, and said to be each thing.
  var alike = Map<(Text, Text), List<Text>>()
  for section in sections {
    for name in section.names {
      marks: (Text, Text) = match (section.heading[..], draft) {
        ("Met", _) => ("met", "met")
        ("Crossed off", _) => ("crossed_off", "crossed off")
        (_, some(sign)) => ("possible", "would answer {distance(sign, name)}")
        (_, none) => ("possible", "still fits")
      }

      alike.get_or_insert(marks, []).push(name)
    }
  }

  for marks, names in alike {
    expect tab.texts(css(".sheet .{marks.0}[aria-description='{marks.1}']")) == names
  }
}

fn expect_notes(tab: BrowserTab, model: Model) {
  for traveler, name in model.wanted {
    notes = ".notes:nth-of-type({traveler + 1})"
    if model.signs.has(name) {
      expect tab.texts(css("{notes} .met")) == [name]
      continue
    }

    words = model.spellings(name)
    expect words.has(name)
    expect tab.texts(css("{notes} .total")).map(total => total.cut(' ').0.replace(",", ""))
      == ["{words.size}"]
    expect tab.texts(css("{notes} .spelling")) == words.filter(_ => words.size <= 8)

    alphabet = model.flight.alphabet()
    counts = alphabet.map(letter => {
      times = words.map(word => word.bytes.count(other => other == letter)).sorted()
      (least, most) = (times[0], times[times.size - 1])
      if least == most { "×{most}" } else { "{least}–{most}" }
    })

    expect tab.texts(css("{notes} .tile small")) == counts
    expect tab.texts(css("{notes} .tile:disabled small")) == counts.filter(it => it.contains("×"))

    if words.any(word => word.size != name.size) {
      expect tab.count(css("{notes} :is(.length, .places, .orders li)")) == 0
      continue
    }

    expect tab.texts(css("{notes} .length")) == ["{name.size} letters"]
    expect tab.texts(css("{notes} .places b")) == List.filled_by(name.size, at => {
      alphabet.filter(letter => words.any(word => word[at] == letter)).utf8_lossy()
    })

    expect tab.texts(css("{notes} .orders li")).map(order => order.replace("…", ""))
      == model.signs.filter_map(sign => note_on_order(sign, name))
  }
}

fn note_on_order(sign: Str, name: Str) -> Text? {
  if not (0 < sign.size < name.size) { return none }
  if has_in_order(name, sign) { return "has {sign}" }
  if Set.of(sign.bytes).size > 1 { "no {sign}" } else { none }
}

fn has_in_order(name: Str, letters: Str) -> Bool {
  var found = 0
  for letter in name.bytes {
    if letters.bytes.get(found) == letter { found += 1 }
  }

  found == letters.size
}

// Takes a hint, checks its table, and returns the sign that it recommends.
fn checked_hint(tab: BrowserTab, model: Model) -> Text {
  // Any sooner after another click, the page would compare their spots, which needs Chromium.
  wait(3s)
  tab.click(css("#hint"))
  offers = tab.texts(css(".offers tbody td:first-child")).map(sign => sign.replace("blank", ""))
  expect tab.texts(css(".offers .bar")) == offers.map(sign => "{model.most_left(sign)}")
  expect offers.all(sign => not model.signs.has(sign))
  expect model.candidates().all(theirs => offers.any(sign => theirs.has(sign)))

  best = tab.texts(css("dialog h2"))
    .join("")
    .replace("Dispatch says to try ", "")
    .replace("a blank sign", "")
  expect offers.has(best) and offers.all(sign => model.most_left(best) <= model.most_left(sign))

  // The best of all the names that fit is on offer, in a table that's still short.
  names = model.candidates().flat_map(theirs => theirs)
  expect offers.filter(sign => names.has(sign)).map(sign => model.most_left(sign)).min()
    == names.map(name => model.most_left(name)).min()
  expect offers.size <= model.waiting().size + 4
  tab.click("Close")
  best
}

fn expect_ending(tab: BrowserTab, model: Model) {
  var first_shown = 0
  for turn, sign in model.signs {
    if turn == first_shown + tab.count(css(".line-ups ol > li")) {
      tab.click("Next page")
      first_shown = turn
    }

    row = ".line-ups ol > li:nth-child({turn - first_shown + 1})"
    expect tab.texts(css("{row} h3 small")).join("").cut(',').0 == "Sign {turn + 1}"
    expect tab.texts(css("{row} .top")).join("").replace("·", "") == sign.repeat(model.wanted.size)
    expect tab.texts(css("{row} .bottom")).join("").replace("·", "") == model.wanted.join("")
    expect tab.texts(css("{row} figcaption small"))
      == model.wanted
        .filter(name => not model.signs[..turn + 1].has(name))
        .map(name => "{model.fitting(name, turn + 1).size.with_noun("name", "names")} left")
  }
}

type Step = blank | run(u8) | pair(u8, u8) | listed(u8) | traveler(u8) | hint
type Steps = List<Step> where it.size <= 5

fn play_and_compare(number: ShiftNumber, chosen: Flight, steps: [Step]) {
  tab = open_shift(number)
  go_to(tab, chosen.origin)
  list = Shift(number).round(chosen).passengers.list
  var model = Model { flight: chosen, list, wanted: travelers_of(number, chosen) }
  letters = chosen.alphabet().map(byte => "{Char(byte)}")
  for step in steps {
    sign: Text = match step {
      :blank => ""
      :run(at) => letters[Int(at) % letters.size].repeat(chosen.longest)
      :pair(at, next) => letters[Int(at) % letters.size] + letters[Int(next) % letters.size]
      :listed(at) => list[Int(at) % list.size]
      :traveler(at) => model.wanted[Int(at) % model.wanted.size]
      :hint => checked_hint(tab, model)
    }

    if model.signs.has(sign) { continue }
    hold_up(tab, sign)
    model.signs.push(sign)
    expect_bubbles(tab, model, sign)
    if model.waiting().is_empty() { break }
    expect_log(tab, model)
    if chosen.access == :open { expect_list(tab, model, none) }
    expect_forecast(tab, model)
    if chosen.access == :open {
      expect_list(tab, model, tab.value("Your sign"))
    } else {
      expect_notes(tab, model)
    }
  }

  for name in model.waiting() {
    hold_up(tab, name)
    model.signs.push(name)
  }

  expect_ending(tab, model)
}

test "every flight agrees with the model, with a hint before and after someone is met" {
  set_time_limit(120s)
  steps: List<Step> = [:blank, :pair(0, 3), :run(2), :hint, :traveler(0), :hint]
  play_and_compare(999_999, Flight.all[each(0..Flight.all.size)], steps)
}

test "any round agrees with the model" (number: ShiftNumber, chosen: Flight, steps: Steps) {
  set_time_limit(120s)
  play_and_compare(number, chosen, steps)
}

test "every line-up of a long flight can be reached, and agrees with the model" {
  set_time_limit(120s)
  (list, wanted) = (Shift(1).round(:dusk).passengers.list, travelers_of(1, :dusk))
  guesses = list.filter(name => not wanted.has(name))
  signs = nonsense(9) + guesses[..3] + wanted[..1] + guesses[3..each(19, 28, 29)] + wanted[1..]
  expect_ending(open_save(save_of(1, "dusk", signs)), Model { flight: :dusk, list, wanted, signs })
}
