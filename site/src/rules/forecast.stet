// What a sign could do, before it's spent. A crowd is all that fits one waiting traveler: listed
// names on an open flight, and spellings on a sealed one.
import ./distance { distance, fewest }
import ./hint { is_possible, worst_case }

pub type Forecast = tells_nothing | leaves_at_most(Int)

pub fn forecast(sign: Text, crowds: [List<Text>]) -> Forecast {
  // It tells nothing exactly when it can't meet anyone, and no answer to it rules anything out.
  claim (result is :tells_nothing) == every crowd in crowds {
    not crowd.has(sign) and every one in crowd {
      every other in crowd { fewest(sign, one) == fewest(sign, other) }
    }
  }

  claim if result is :leaves_at_most(most) { most == worst_case(sign, crowds) }

  if is_possible(sign, crowds) or crowds.any(crowd => splits(sign, crowd)) {
    :leaves_at_most(worst_case(sign, crowds))
  } else {
    :tells_nothing
  }
}

fn splits(sign: Str, crowd: [Text]) -> Bool {
  answer = distance(sign, crowd.first() else return false)
  crowd.any(name => distance(sign, name) != answer)
}
