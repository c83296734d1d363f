// Sorts the passenger list for the player: by whose name each could be, and by what a sign would
// get.
import ./distance { distance, fewest }
import ./round { Round }

// Travelers who have given the same answers have the same candidates. Otherwise they share none.
pub data Pool { travelers: List<Int>, names: List<Text> }

pub fn pools(round: Round) -> List<Pool> {
  var sharing = Map<List<Text>, List<Int>>()
  for traveler in round.waiting() {
    sharing.get_or_insert(round.candidates(traveler), []).push(traveler)
  }

  sharing.map((names, travelers) => Pool { travelers, names })
}

// The names that would be left if the answer were `edits`.
pub data Group { edits: Int, names: List<Text> }

pub fn groups(sign: Str, names: [Text]) -> List<Group> {
  claim every group in result {
    group.names == names.filter(name => fewest(sign, name) == group.edits)
  }

  claim every name in names {
    any group in result { group.edits == fewest(sign, name) }
  }

  var found = List<Group>()
  for edits in Set.of(names.map(name => distance(sign, name)).sorted()) {
    found.push(Group { edits, names: names.filter(name => distance(sign, name) == edits) })
  }

  found
}
