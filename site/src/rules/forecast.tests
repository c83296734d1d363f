const alike: List<Text> = ["KIRA", "MARA", "MIRA"]

expect forecast("", [alike]) == :tells_nothing
expect forecast("K", [alike]) == :leaves_at_most(2)

// It's worth holding up for one traveler, even if it leaves all of another's longer list.
expect forecast("", [alike, ["KIM", "MARIO"]]) == :leaves_at_most(3)

// The last name rules nothing out, but it meets its traveler.
expect forecast("KIM", [["KIM"]]) == :leaves_at_most(1)
expect forecast("ANA", [["KIM"]]) == :tells_nothing
