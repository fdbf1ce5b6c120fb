import ./handovers { Answer, Reply }
import ./samples { at, hospital, period, swap_to }

test "the coordinator is a staff handset that the number goes straight to, or the switchboard" {
  roster = Roster { ..hospital(), coordinator: "Pharmacist" }
  (to, line) = each(("204", "204"), ("205", "205"), ("100", "100"), ("400", "100"), ("555", "100"))
  forwards = Map<Text, Text>.of_pairs([("401", to), ("400", "201"), ("100", "202")])
  expect coordinator(roster, forwards) == line
  expect coordinator(roster, Map()) == "100" and coordinator(hospital(), forwards) is none
}

// Returns the troubles at this time, if the people who are asked then give these answers. Ann has
// the porter's number and Dee the pharmacist's, and only those two handsets are reachable.
fn troubles_at(clock: Str, roster: Roster, answers: [(Text, Answer)]) -> List<Text> {
  var handovers = Handovers.new(), ids_used = 0
  handovers.ask_what_is_due(roster, at(clock), () => {
    ids_used += 1
    "{ids_used}"
  })

  replies = handovers.asks.filter_map(ask => {
    Reply { id: ask.id, answer: try answers.first_where(((name, _)) => name == ask.turn.person)?.1 }
  })

  Survey {
    roster,
    is_roster_broken: false,
    handovers: handovers.updated(roster, replies, at(clock)),
    reachable: Set<Text>.of(["201", "204"]),
    forwards: Map<Text, Text>.of_pairs([("400", "201"), ("401", "204")]),
    now: at(clock),
  }.troubles(Zone.new_utc()).map(trouble => trouble.words)
}

const ann_and_dee: List<(Text, Answer)> = [("Ann", :accepted), ("Dee", :accepted)]

test "a decline is a trouble before its start, and silence only from then on" {
  expect troubles_at("11:55", hospital(), ann_and_dee + [("Bob", :declined)])
    == ["Bob declined Porter (400) from Mon 12:00"]
  expect troubles_at("11:59", hospital(), ann_and_dee).is_empty()
  expect troubles_at("12:00", hospital(), ann_and_dee)
    == ["Bob hasn't answered for Porter (400) from Mon 12:00"]
}

test "a swap that has no room is a trouble from its start" {
  var roster = hospital()
  roster.roles[0].swaps = [swap_to("Dee", "10:00", "11:00")]
  expect troubles_at("09:59", roster, ann_and_dee).is_empty()
  expect troubles_at("10:00", roster, ann_and_dee)
    == ["Dee has no room for Porter (400) from Mon 10:00"]
}

test "a lost handset is one trouble however many roles it has, and none during a break" {
  var roster = hospital()
  roster.roles[1].shifts[0].person = "Bob"
  roster.staff[1].breaks = [period("13:00", "13:30")]
  expect troubles_at("12:00", roster, [("Bob", :accepted)]) == ["Bob's handset (202) is lost"]
  expect troubles_at("13:00", roster, [("Bob", :accepted)]).is_empty()
}

test "a role that's forwarded to no staff handset is only a trouble while it has a shift" {
  var roster = hospital()
  roster.roles[1].number = "450"
  expect troubles_at("09:00", roster, ann_and_dee) == ["nobody has Pharmacist (450)"]
  expect troubles_at("20:00", roster, []).is_empty()
}
