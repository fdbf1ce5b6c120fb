// Takes a "+" for each poll that finds a handset and a "-" for each that doesn't, and returns in
// the same way whether it then counts as reachable.
fn smoothed(polls: Str) -> Text {
  found =
    polls.char_list().map(poll => if poll == '+' { Set<Text>.of(["201"]) } else { Set<Text>() })
  var handsets = Reachability.new(found[0]), shown = polls.first_bytes(1) + ""
  for poll in found[1..] {
    handsets.add_poll(poll)
    shown.add(if handsets.reachable.has("201") { "+" } else { "-" })
  }

  shown
}

expect smoothed("+----++++----+") == "++++++++++++++"
expect smoothed("+------++++++") == "+++++------++"
expect smoothed("-+-+-++-+") == "---------"

// A handset that mostly fails is lost, though it never misses five polls in a row.
expect smoothed("+---+---+") == "+++++++--"

test "a handset changes sides just when some run of polls since it last did is five ahead" (
  first: Bool,
  later: List<Bool>,
) {
  signs = (List<Bool>.filled(1, first) + later).map(is_found => if is_found { "+" } else { "-" })
  shown = smoothed(signs.join(""))
  var is_reachable = first, since = 0
  for index in 0..later.size {
    for start in since..=index {
      if later[start..=index].sum(is_found => if is_found == is_reachable { -1 } else { 1 }) == 5 {
        (is_reachable, since) = (not is_reachable, index + 1)
        break
      }
    }

    expect (shown[index + 1] == '+') == is_reachable
  }
}
