// Takes moves such as "A>B", where "-" is nobody, and returns those that fit, in the same order.
fn fitting(moves: Str, spare: [(Text, Int)] = []) -> Text {
  words = moves.words().list()
  waiting = List<Move>.filled_by(words.size, role => {
    giver = Name(words[role][..1])
    Move { role, giver: if giver == "-" { none } else { giver }, taker: Name(words[role][2..]) }
  })

  var everyone = Map<Text, Int>.of_pairs([("A", 0), ("B", 0), ("C", 0)])
  for (name, room) in spare { everyone[name] = room }
  moves_that_fit(waiting, everyone).map(move => move.role).sorted().map(i => words[i]).join(" ")
}

test "swaps that make room for each other begin together" {
  expect fitting("A>B") == "" and fitting("A>B B>C") == ""
  expect fitting("A>B B>C", [("C", 1)]) == "A>B B>C"
  expect fitting("A>B B>C C>A") == "A>B B>C C>A"
  expect fitting("A>A") == "A>A"
}

test "rivals for one place go in the roster's order" {
  expect fitting("B>A ->A", [("A", 1)]) == "B>A"
  expect fitting("->A B>A A>C", [("C", 1)]) == "->A A>C"
  expect fitting("->A ->B A>B", [("B", 1)]) == "->B"
}

test "a swap that could never fit doesn't hold up a trade" {
  expect fitting("C>A B>A A>B") == "B>A A>B"
}

test "someone who's down for too many roles has to give up the extra ones first" {
  expect fitting("A>B B>A", [("A", -1)]) == ""
  expect fitting("A>B B>A A>C", [("A", -1), ("C", 1)]) == "A>B B>A A>C"
}
