import ./samples { hospital, table_of }

// Makes changes until there are none left, and lists them. Those to a `broken` line have no effect.
fn changes(roster: Roster, edit table: Table, wanted: [Text], broken: Text = "") -> List<Text> {
  var targets = List<Target>(), tries = Tries.new(), made = List<Text>()
  for index, to in wanted {
    targets.push(Target { number: roster.roles[index].number, to })
  }

  loop {
    permit = Chooser { roster, table, targets, left_behind: [], tries }.next_change() else break
    tries.add(permit.number, permit.to, Clock.monotonic())
    made.push("{permit.number}>{permit.to}")
    if broken != permit.number and broken != permit.to { table.forwards[permit.number] = permit.to }
  }

  made
}

fn changes_to(wanted: [Text], broken: Text = "") -> Text {
  var table = table_of([("400", "201"), ("401", "204")])
  changes(hospital(), edit table, wanted, broken).join(" ")
}

test "someone gives up a role before they take the next" {
  expect changes_to(["201", "204"]) == ""
  expect changes_to(["202", "201"]) == "400>202 401>201"
  expect changes_to(["204", "100"]) == "401>100 400>204"
}

test "a trade goes by way of the switchboard" {
  expect changes_to(["204", "201"]) == "401>100 400>204 401>201"
}

test "a change that fails holds up no other, and its number falls to the switchboard" {
  expect changes_to(["202", "100"], broken: "202") == "400>202 401>100 400>202 400>100"
  expect changes_to(["204", "100"], broken: "401") == "401>100 401>100 400>100"
}

test "a move between a fallback and the switchboard comes after the others" {
  var roster = hospital()
  roster.roles[0].fallback = "555"
  var table = table_of([("400", "100"), ("401", "204")])
  expect changes(roster, edit table, ["555", "201"], broken: "555") == ["401>201", "400>555"]
  expect changes(roster, edit table, ["555", "204"]) == ["401>204", "400>555"]
  expect changes(roster, edit table, ["100", "201"]) == ["401>201", "400>100"]
}

type Line = Int where 0 <= it < 9

test "from any tangle of duty numbers, the changes reach the targets" (
  start: [Line; 4],
  wanted: [Line; 4],
  is_roomy: Bool,
) {
  lines: List<Text> = ["100", "201", "202", "203", "204", "400", "401", "402", "403"]
  var roster = hospital(), table = table_of([]), targets = List<Text>()
  roster.staff[0].max_roles = if is_roomy { 2 } else { 1 }
  roster.roles = List.filled_by(4, i => Role {
    name: "{i}",
    number: "40{i}",
    qualified: ["Ann", "Bob", "Cy", "Dee"],
  })

  for index, role in roster.roles {
    table.forwards[role.number] = lines[start[index]]
    to = lines[wanted[index]]
    room = roster.owner_of(to)?.max_roles else 0
    targets.push(if targets.count(other => other == to) < room { to } else { "100" })
  }

  _ = changes(roster, edit table, targets)
  expect table.forwards.values() == targets
}
