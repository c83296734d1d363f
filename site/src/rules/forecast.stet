// What a sign could do, before it's spent. `fitting` has the words that fit each waiting traveler:
// listed names on an open flight, and spellings on a sealed one.
import ./distance { distance, fewest }
import ./worst_case { is_possible, worst_case }

pub type Forecast = tells_nothing | leaves_at_most(Int)

pub fn forecast(sign: Text, fitting: [List<Text>]) -> Forecast {
  // It tells nothing exactly when it can't meet anyone, and no answer to it rules anything out.
  claim (result is :tells_nothing) == every words in fitting {
    not words.has(sign) and every one in words {
      every other in words { fewest(sign, one) == fewest(sign, other) }
    }
  }

  claim if result is :leaves_at_most(most) { most == worst_case(sign, fitting) }

  if is_possible(sign, fitting) or fitting.any(words => splits(sign, words)) {
    :leaves_at_most(worst_case(sign, fitting))
  } else {
    :tells_nothing
  }
}

fn splits(sign: Str, words: [Text]) -> Bool {
  answer = distance(sign, words.first() else return false)
  words.any(word => distance(sign, word) != answer)
}
