import ./roster { Number }
import ./samples { at, hospital }

// Observes the porter's number, which is meant for Ann's shift unless `wanted` says otherwise.
fn Observer.sees(
  edit self,
  seconds: Int,
  forwards: [(Text, Text)],
  wanted: Text = "201",
  is_final: Bool = true,
  fallback: Number? = none,
) -> List<Text> {
  var roster = hospital()
  roster.roles[0].fallback = fallback
  table = Table { revision: 0, forwards: Map.of_pairs(forwards) }
  targets = [Target { number: "400", to: wanted, ground: :shift }]
  @observe(roster, table, targets, at("09:00") + 1s * seconds, is_final).map(entry => {
    match entry {
      :held(holding) => holding.holder.description()
      :dropped(dropped) => "dropped {dropped.number}"
      :checked(stamp) => "checked at {stamp.at - at("09:00")}"
      :resumed(_) => "resumed"
    }
  })
}

test "the holder is whoever the calls reach" {
  var observer = Observer.new()
  expect observer.sees(0, []) == ["resumed", "not forwarded"]
  expect observer.sees(1, [("400", "201")]) == ["Ann (201), shift"]
  expect observer.sees(2, [("400", "201")]) == []
  expect observer.sees(3, [("400", "201"), ("201", "205")]) == ["Eve (205), unplanned"]
  expect observer.sees(4, [("400", "201"), ("201", "400")]) == ["forwarding loop"]
  expect observer.sees(5, [("400", "100")]) == ["switchboard"]
  expect observer.sees(6, [("400", "100"), ("100", "555")]) == ["line 555"]
}

test "a fallback is named when calls end at it, or pass through it to a staff handset" {
  (to, onward, shown) = each(
    ("555", none, "fallback (555)"),
    ("555", "202", "Bob (202), fallback"),
    ("555", "201", "Ann (201), fallback"),
    ("555", "100", "switchboard"),
    ("555", "556", "line 556"),
    ("555", "400", "forwarding loop"),
    ("556", none, "line 556"),
    ("201", "201", "Ann (201), shift"),
    ("202", "202", "Bob (202), unplanned"),
  )

  var observer = Observer.new(), forwards: List<(Text, Text)> = [("400", to)]
  if onward is some(line) { forwards.push(("555", line)) }
  expect observer.sees(0, forwards, fallback: "555") == ["resumed", shown]
}

test "a handset, the switchboard or the role's own number is never named as its fallback" {
  var observer = Observer.new()
  fallback: Number = each("201", "100", "400")
  expect observer.sees(0, [("400", "201")], fallback: fallback) == ["resumed", "Ann (201), shift"]
  expect observer.sees(1, [("400", "100")], fallback: fallback) == ["switchboard"]
}

test "a fallback that's replaced is only recorded as another line once the change has failed" {
  var observer = Observer.new()
  _ = observer.sees(0, [("400", "555")], fallback: "555")
  expect observer.sees(1, [("400", "555")], is_final: false, fallback: "556") == []
  expect observer.sees(2, [("400", "555")], fallback: "556") == ["line 555"]
}

test "a person is only recorded as unplanned once the change has failed" {
  var observer = Observer.new()
  _ = observer.sees(0, [("400", "201")])
  expect observer.sees(1, [("400", "201")], wanted: "202", is_final: false) == []
  expect observer.sees(2, [("400", "201")], wanted: "202") == ["Ann (201), unplanned"]
}

test "steady readings are confirmed each minute, and a silence or a clock that's put back is a gap" {
  var observer = Observer.new()
  _ = observer.sees(0, [("400", "100")])
  expect observer.sees(30, [("400", "100")]) == []
  expect observer.sees(60, [("400", "100")]) == ["checked at 60s"]
  expect observer.sees(each(91, 59), [("400", "100")])
    == ["checked at 60s", "resumed", "switchboard"]
}

test "a number that leaves the roster is dropped" {
  var observer = Observer.new()
  _ = observer.sees(0, [])
  expect observer.observe(hospital(), Table { revision: 0, forwards: Map() }, [], at("09:00"), true)
    == [:dropped(Dropped { at: at("09:00"), number: "400" })]
}
