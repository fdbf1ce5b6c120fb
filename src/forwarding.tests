import ./samples { hospital }

fn table_of(forwards: [(Text, Text)]) -> Table {
  Table { revision: 7, forwards: Map.of_pairs(forwards) }
}

fn porter_may_go_to(to: Text, forwards: [(Text, Text)]) -> Bool {
  roster = hospital()
  table_of(forwards).permit(roster, roster.roles[0], to) is not none
}

// Makes changes until there are none left, and lists them. Those to a `broken` line have no effect.
fn changes(roster: Roster, edit table: Table, wanted: [Text], broken: Text = "") -> List<Text> {
  var targets = List<Target>(), tries = Tries.new(), made = List<Text>()
  for index, to in wanted {
    targets.push(Target { number: roster.roles[index].number, to })
  }

  while table.next_change(roster, targets, tries) is some(permit) {
    tries.add(permit.number, permit.to, Clock.monotonic())
    made.push("{permit.number}>{permit.to}")
    if broken != permit.number and broken != permit.to { table.forwards[permit.number] = permit.to }
  }

  made
}

fn changes_to(wanted: [Text], broken: Text = "") -> Text {
  var table = table_of([("400", "201"), ("401", "204")])
  changes(hospital(), edit table, wanted, broken).join(" ")
}

test "a call is followed to the line that rings" {
  table = table_of([("400", "201"), ("201", "202"), ("401", "204"), ("204", "401")])
  expect table.end_of("400") == "202" and table.end_of("100") == "100"
  expect table.end_of("401") is none
  expect table_of([("1", "2"), ("2", "3")]).end_of("1") == "3"
}

test "a number can go to a qualified person with room, or to the switchboard" {
  expect porter_may_go_to("201", []) and porter_may_go_to("100", [])
  expect not porter_may_go_to("205", []) and not porter_may_go_to("999", [])
  expect not porter_may_go_to("204", [("401", "204")])

  // A colleague's handset isn't a role.
  expect porter_may_go_to("204", [("205", "204")])
}

test "a number can go to its own role's fallback, but not if that breaks a rule" {
  var roster = hospital()
  (fallback, is_allowed) = each(("555", true), ("401", true), ("400", false), ("205", false))
  roster.roles[0].fallback = fallback
  expect (table_of([]).permit(roster, roster.roles[0], fallback) is not none) == is_allowed
  expect table_of([(fallback, "400")]).permit(roster, roster.roles[0], fallback) is none
  expect table_of([]).permit(roster, roster.roles[1], fallback) is none
}

test "a number can't go anywhere that leads back to it, or into a loop" {
  expect porter_may_go_to("100", [("100", "555")])
  expect not porter_may_go_to("100", [("100", "555"), ("555", "400"), ("400", "201")])
  expect not porter_may_go_to("100", [("100", "555"), ("555", "100")])
  expect not porter_may_go_to("201", [("201", "400")])
}

test "someone gives up a role before they take the next" {
  expect changes_to(["201", "204"]) == ""
  expect changes_to(["202", "201"]) == "400>202 401>201"
  expect changes_to(["204", "100"]) == "401>100 400>204"
}

test "a trade goes by way of the switchboard" {
  expect changes_to(["204", "201"]) == "401>100 400>204 401>201"
}

test "a change that fails holds up no other, and its number falls to the switchboard" {
  expect changes_to(["202", "100"], broken: "202") == "400>202 401>100 400>202 400>100"
  expect changes_to(["204", "100"], broken: "401") == "401>100 401>100 400>100"
}

test "a move between a fallback and the switchboard comes after the others" {
  var roster = hospital()
  roster.roles[0].fallback = "555"
  var table = table_of([("400", "100"), ("401", "204")])
  expect changes(roster, edit table, ["555", "201"], broken: "555") == ["401>201", "400>555"]
  expect changes(roster, edit table, ["555", "204"]) == ["401>204", "400>555"]
  expect changes(roster, edit table, ["100", "201"]) == ["401>201", "400>100"]
}

type Line = Int where 0 <= it < 9

test "from any tangle of duty numbers, the changes reach the targets" (
  start: [Line; 4],
  wanted: [Line; 4],
  is_roomy: Bool,
) {
  lines: List<Text> = ["100", "201", "202", "203", "204", "400", "401", "402", "403"]
  var roster = hospital(), table = table_of([]), targets = List<Text>()
  roster.staff[0].max_roles = if is_roomy { 2 } else { 1 }
  roster.roles = List.filled_by(4, i => Role {
    name: "{i}",
    number: "40{i}",
    qualified: ["Ann", "Bob", "Cy", "Dee"],
  })

  for index, role in roster.roles {
    table.forwards[role.number] = lines[start[index]]
    to = lines[wanted[index]]
    room = roster.owner_of(to)?.max_roles else 0
    targets.push(if targets.count(other => other == to) < room { to } else { "100" })
  }

  _ = changes(roster, edit table, targets)
  expect table.forwards.values() == targets
}
