import codec
import json
import sha256 { sha256 }

test "each flight has its own signs and hints" {
  var shift = Shift(1)
  shift.play(:dusk, :hold_up("HELIO"))
  shift.play(:dawn, :take_hint)
  shift.play(:dusk, :hold_up(""))
  expect shift.round(:dusk).signs == ["HELIO", ""] and shift.round(:dusk).hints.is_empty()
  expect shift.round(:dawn).signs.is_empty() and shift.round(:dawn).hints == [0]
}

// A saved shift doesn't hold its names, so a change to the generator would change them mid-round.
test "shift 1 has the travelers that it has always had" {
  expect Flight.all.map(flight => Shift(1).round(flight).passengers.wanted.join(" ")).join(", ")
    == "MIRAK, RELASI, MOKO, MUJU LUJ EREMEJ, VONELO LONIVI LEROLE, VIRIV ALOS RAVOS"
}

// The lists are too long to write out, so this is a digest of all of a flight's names.
fn fingerprint(number: ShiftNumber, flight: Flight) -> Text {
  passengers = Shift(number).round(flight).passengers
  names = "{passengers.list.join(" ")} / {passengers.wanted.join(" ")}"
  codec.hex(sha256(names)[..6])
}

// A saved round's candidates and hints depend on the whole list. If a row fails, then players'
// saves have changed, so mend the generator and not the row.
test fingerprint {
  1, :dawn            => "e17525069703"
  1, :morning         => "e279db389df9"
  1, :noon            => "8a2db8e1fccb"
  1, :afternoon       => "5b48e04a25a7"
  1, :dusk            => "7babdae2a887"
  1, :midnight        => "fe6076d3b776"
  999_999, :dawn      => "76aa010890c3"
  999_999, :morning   => "f8f46a10cdf7"
  999_999, :noon      => "22549c8978fb"
  999_999, :afternoon => "b733532e874a"
  999_999, :dusk      => "a238afbc1200"
  999_999, :midnight  => "726275d8c722"
}

test "a shift reads back as it was saved" (shift: Shift) {
  expect json.decode<Shift>(json.encode(shift)) == shift
}

test "a shift that was saved by an earlier page still replays" {
  shift = json.decode<Shift>(
    `{"number":7,"log":[{"flight":"dusk","move":{"hold_up":"HELIO"}},`
      + `{"flight":"dusk","move":"take_hint"},{"flight":"dusk","move":{"hold_up":""}},`
      + `{"flight":"dawn","move":{"hold_up":"KIM"}}]}`
  )
  expect shift.number == 7 and shift.latest_flight() == :dawn
  expect shift.round(:dusk).signs == ["HELIO", ""] and shift.round(:dusk).hints == [1]
  expect shift.round(:dawn).signs == ["KIM"]
}

test "a shift is in progress from its first sign or hint until its last traveler is met" {
  var shift = Shift(1)
  expect not shift.is_in_progress()
  shift.play(each(Flight.dawn, :midnight), each(Move.take_hint, :hold_up("")))
  for flight in Flight.all {
    for name in Shift(1).round(flight).passengers.wanted {
      expect shift.is_in_progress()
      shift.play(flight, :hold_up(Sign.of(name) else panic("a name isn't a sign")))
    }
  }

  expect not shift.is_in_progress()
}

test "a shift's signs are added up over its flights, without those that didn't count" {
  var shift = Shift(1)
  for sign in List<Sign>() + ["KIM", "KIM", "MIRAK", "AROM"] { shift.play(:dawn, :hold_up(sign)) }
  shift.play(:dusk, :take_hint)
  shift.play(:dusk, :hold_up(""))
  expect shift.total_signs() == 3
}

test "a yes covers a shift only as it stood" {
  var shift = Shift(1)
  shift.play(:dawn, :take_hint)
  earlier = copy shift
  shift.play(:dusk, :hold_up("HELIO"))
  latest = copy shift
  expect not start_afresh(edit shift, each(1, 2), each(none, some(earlier))) and shift == latest
  expect start_afresh(edit shift, 2, latest) and shift == Shift(2)
  expect start_afresh(edit shift, 3, none) and shift == Shift(3)
}
