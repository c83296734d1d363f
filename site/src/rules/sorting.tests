import ./helpers { small_round }

expect groups("MIRA", ["ANA", "KIRA", "MARA", "MIRA"]) == [
  Group { edits: 0, names: ["MIRA"] },
  Group { edits: 1, names: ["KIRA", "MARA"] },
  Group { edits: 3, names: ["ANA"] },
]

expect pools(small_round(["MARA", "KIM", "MIRA"], [""])) == [
  Pool { travelers: [0, 2], names: ["KIRA", "MARA", "MIRA"] },
  Pool { travelers: [1], names: ["ANA", "KIM"] },
]

expect pools(small_round(["KIM"], ["KIM"])).is_empty()
