import ./samples { hospital, table_of }

fn porter_may_go_to(to: Text, forwards: [(Text, Text)]) -> Bool {
  roster = hospital()
  for_role(table_of(forwards), roster, roster.roles[0], to) is not none
}

test "a number can go to a qualified person with room, or to the switchboard" {
  expect porter_may_go_to("201", []) and porter_may_go_to("100", [])
  expect not porter_may_go_to("205", []) and not porter_may_go_to("999", [])
  expect not porter_may_go_to("204", [("401", "204")])

  // A colleague's handset isn't a role.
  expect porter_may_go_to("204", [("205", "204")])
}

test "a number can go to its own role's fallback, but not if that breaks a rule" {
  var roster = hospital()
  (fallback, is_allowed) = each(("555", true), ("401", true), ("400", false), ("205", false))
  roster.roles[0].fallback = fallback
  expect (for_role(table_of([]), roster, roster.roles[0], fallback) is not none) == is_allowed
  expect for_role(table_of([(fallback, "400")]), roster, roster.roles[0], fallback) is none
  expect for_role(table_of([]), roster, roster.roles[1], fallback) is none
}

test "a number can't go anywhere that leads back to it, or into a loop" {
  expect porter_may_go_to("100", [("100", "555")])
  expect not porter_may_go_to("100", [("100", "555"), ("555", "400"), ("400", "201")])
  expect not porter_may_go_to("100", [("100", "555"), ("555", "100")])
  expect not porter_may_go_to("201", [("201", "400")])
}
