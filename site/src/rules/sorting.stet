// Sorts the passenger list for the player: by whose name each could be, and by what a sign would
// get.
import ./distance { distance, fewest }
import ./round { Round }

// Travelers who have given the same answers have the same candidates. Otherwise they share none.
pub data Pool { travelers: List<Int>, names: List<Text> }

pub fn pools(round: Round) -> List<Pool> {
  claim every pool in result {
    every traveler in pool.travelers {
      round.waiting().has(traveler) and pool.names == round.candidates(traveler)
    }
  }

  claim every traveler in round.waiting() {
    any pool in result { pool.travelers.has(traveler) }
  }

  var sharing = Map<List<Text>, List<Int>>()
  waiting = round.waiting()
  for at, traveler in waiting {
    invariant every names, travelers in sharing {
      every other in travelers { waiting.has(other) and names == round.candidates(other) }
    }

    invariant every other in waiting[..at] {
      sharing.get(round.candidates(other)) is some(travelers) and travelers.has(other)
    }

    sharing.get_or_insert(round.candidates(traveler), []).push(traveler)
  }

  sharing.map((names, travelers) => Pool { travelers, names })
}

// The names that would be left if the answer were `edits`.
pub data Group { edits: Int, names: List<Text> }

pub fn groups(sign: Str, names: [Text]) -> List<Group> {
  claim every group in result {
    group.names == names.filter(name => fewest(sign, name) == group.edits)
  }

  claim every name in names {
    any group in result { group.edits == fewest(sign, name) }
  }

  var found = List<Group>()
  for edits in Set.of(names.map(name => distance(sign, name)).sorted()) {
    found.push(Group { edits, names: names.filter(name => distance(sign, name) == edits) })
  }

  found
}
