const fours: List<Text> = ["KIRA", "MARA", "MIRA"]
const others: List<Text> = ["ANA", "KIM", "MARIO"]

expect largest_group("", fours) == 3
expect largest_group("MIRA", fours) == 2
expect largest_group("KIRA", fours) == 1
expect largest_group("KIRA", []) == 0

expect worst_case("", [others, fours]) == 3
expect worst_case("", [others]) == 2
