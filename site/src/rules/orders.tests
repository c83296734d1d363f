import ./distance { distance }

fn order_in_mara(sign: Text) -> Order? { order_in(Clue { sign, edits: distance(sign, "MARA") }, 4) }

expect order_in_mara("MR") == Order { letters: "MR", is_found: true }
expect order_in_mara("RM") == Order { letters: "RM", is_found: false }

// Two As on the sign can't tell two in the name from three, but two Rs have counted the R.
expect order_in_mara("AA") == Order { letters: "AA", is_found: true }
expect order_in_mara("RR") is none

expect order_in_mara(each("", "MIRA", "MARIO", "AAAAA", "KKKKKKK")) is none
