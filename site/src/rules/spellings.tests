expect spellings(:noon).size == 864 and spellings(:midnight).size == 2808
expect spellings(:noon)[..4] == ["AKAM", "AKAMA", "AKAME", "AKAMO"]

test "Tomeka's spellings are those words of its letters that pass the spelling check" {
  letters = Flight.noon.alphabet().map(letter => "{Char(letter)}")
  var words: List<Text> = [""], names = List<Text>()
  for _ in 0..5 {
    words = words.flat_map(word => letters.map(letter => word + letter))
    names.append(words.filter(word => Flight.noon.passes_spelling_check(word)))
  }

  expect spellings(:noon) == names.sorted()
}
