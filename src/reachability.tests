// Takes a "+" for each poll that finds a handset and a "-" for each that doesn't, and returns in
// the same way whether it then counts as reachable.
fn smoothed(polls: Str) -> Text {
  found =
    polls.char_list().map(poll => if poll == '+' { Set<Text>.of(["201"]) } else { Set<Text>() })
  var handsets = Reachability.new(found[0]), shown = polls.first_bytes(1) + ""
  for poll in found[1..] {
    handsets.add_poll(poll)
    shown.add(if handsets.reachable.has("201") { "+" } else { "-" })
  }

  shown
}

expect smoothed("+----++++----+") == "++++++++++++++"
expect smoothed("+------++++++") == "+++++------++"
expect smoothed("-+-+-++-+") == "---------"

// A handset that mostly fails is lost, though it never misses five polls in a row.
expect smoothed("+---+---+") == "+++++++--"
