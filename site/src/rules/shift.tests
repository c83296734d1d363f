import json

test "each flight has its own signs and hints" {
  var shift = Shift(1)
  shift.play(:dusk, :hold_up("HELIO"))
  shift.play(:dawn, :take_hint)
  shift.play(:dusk, :hold_up(""))
  expect shift.round(:dusk).signs == ["HELIO", ""] and shift.round(:dusk).hints.is_empty()
  expect shift.round(:dawn).signs.is_empty() and shift.round(:dawn).hints == [0]
}

// A saved shift doesn't hold its names, so a change to the generator would change them mid-round.
test "shift 1 has the travelers that it has always had" {
  expect Flight.all.map(flight => Shift(1).round(flight).passengers.wanted.join(" ")).join(", ")
    == "MIRAK, RELASI, MOKO, MUJU LUJ EREMEJ, VONELO LONIVI LEROLE, VIRIV ALOS RAVOS"
}

test "a shift reads back as it was saved" (shift: Shift) {
  expect json.decode<Shift>(json.encode(shift)) == shift
}
