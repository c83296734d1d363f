test "a list has as many different names as its flight says, in order" (
  shift: u16,
  flight: Flight,
) {
  list = Passengers(shift, flight).list
  expect list.size == flight.listed and Set.of(list).size == list.size
  expect list == list.sorted()
}

test "the travelers are different people" (shift: u16, flight: Flight) {
  wanted = Passengers(shift, flight).wanted
  expect wanted.size == flight.travelers and Set.of(wanted).size == wanted.size
}

// The page tells the player all four of these.
test "names keep to their lengths and letters, alternate and never stammer" (
  shift: u16,
  flight: Flight,
) {
  for name in Passengers(shift, flight).list {
    expect flight.shortest <= name.size <= flight.longest
    expect name.bytes.all(letter => flight.alphabet().has(letter))
    for at in 1..name.size {
      expect flight.vowels.has(name[at]) != flight.vowels.has(name[at - 1])
    }

    consonants = name.bytes.filter(letter => flight.consonants.has(letter))
    for at in 1..consonants.size { expect consonants[at] != consonants[at - 1] }
  }
}

expect Passengers.chosen(["KIM", "MARA"], ["MARA"]) is not none
expect Passengers.chosen(["KIM", "MARA"], ["MIRA"]) is none
expect Passengers.chosen(["Kim", "MARA"], ["MARA"]) is none
