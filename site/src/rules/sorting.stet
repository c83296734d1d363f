// Sorts the passenger list for the player: by whose name each could be, and by what a sign would
// get.
import ./distance { distance, fewest }
import ./round { Round }

// Travelers who have given the same answers have the same candidates. Otherwise they share none.
pub data Pool { travelers: List<Int>, names: List<Text> }

pub fn pools(round: Round) -> List<Pool> {
  claim every pool in result {
    every traveler in pool.travelers {
      round.waiting().has(traveler) and pool.names == round.candidates(traveler)
    }
  }

  claim every traveler in round.waiting() {
    any pool in result { pool.travelers.has(traveler) }
  }

  pool_together(round.waiting(), round.waiting_candidates())
}

// This isn't given the round, so not even the order of the pools can depend on anyone's name.
fn pool_together(waiting: [Int], candidates: [List<Text>]) -> List<Pool> {
  proved require candidates.size == waiting.size
  claim every pool in result {
    every traveler in pool.travelers {
      any at, other in waiting { other == traveler and pool.names == candidates[at] }
    }
  }

  claim every traveler in waiting {
    any pool in result { pool.travelers.has(traveler) }
  }

  var sharing = Map<List<Text>, List<Int>>()
  for at, traveler in waiting {
    invariant every names, travelers in sharing {
      every member in travelers {
        any i, other in waiting { other == member and names == candidates[i] }
      }
    }

    invariant every i in 0..at {
      sharing.get(candidates[i]) is some(travelers) and travelers.has(waiting[i])
    }

    sharing.get_or_insert(candidates[at], []).push(traveler)
  }

  sharing.map((names, travelers) => Pool { travelers, names })
}

// The names that would be left if the answer were `edits`.
pub data Group { edits: Int, names: List<Text> }

pub fn groups(sign: Str, names: [Text]) -> List<Group> {
  claim every group in result {
    group.names == names.filter(name => fewest(sign, name) == group.edits)
  }

  claim every name in names {
    any group in result { group.edits == fewest(sign, name) }
  }

  // No answer is shown twice, or with no names beside it.
  claim result.all_distinct(group => group.edits)
  claim every group in result { not group.names.is_empty() }

  var found = List<Group>()
  for edits in Set.of(names.map(name => distance(sign, name)).sorted()) {
    found.push(Group { edits, names: names.filter(name => distance(sign, name) == edits) })
  }

  found
}
