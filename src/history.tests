import ./samples { at, holder_in }
import ./timeline { Dropped, Held, Stamp }

fn held(clock: Str, number: Text, holder: Holder) -> Text {
  json.encode(Entry.held(Holding { at: at(clock), number, role: "Role {number}", holder }))
}

fn checked(clock: Str) -> Text { json.encode(Entry.checked(Stamp { at: at(clock) })) }
fn resumed(clock: Str) -> Text { json.encode(Entry.resumed(Stamp { at: at(clock) })) }

fn ann() -> Holder {
  :person(Held { name: "Ann", handset: "201", reason: :shift })
}

fn table_for(lines: [Text], number: Text? = none, clock: Str? = none) -> Text {
  var history = History {
    query: Query { number, at: clock.map(text => time.Timestamp.of(at(text))) },
  }

  for line in lines { _ = history.add_line(line) }
  history.into_table().replace("2027-03-01T", "").trim_end()
}

fn morning() -> List<Text> {
  [
    resumed("08:00"),
    held("08:00", "400", ann()),
    held("08:00", "401", :switchboard),
    held("09:00", "400", :switchboard),
    checked("09:30"),
    resumed("10:00"),
    held("10:00", "400", ann()),
    checked("11:00"),
  ]
}

expect table_for(morning()) == """
  NUMBER  ROLE      FROM                  UNTIL                 HELD BY
  400     Role 400  08:00:00Z  09:00:00Z  Ann (201), shift
  400     Role 400  09:00:00Z  09:30:00Z  switchboard
  400     Role 400  09:30:00Z  10:00:00Z  unknown
  400     Role 400  10:00:00Z  11:00:00Z  Ann (201), shift
  401     Role 401  08:00:00Z  09:30:00Z  switchboard
  401     Role 401  09:30:00Z  10:00:00Z  unknown
  """

fn holder_at(lines: [Text], clock: Str) -> Text {
  rows = table_for(lines, "400", clock).lines().map(row => row + "")
  [_, row] = rows else return rows.join("\n")
  holder_in(row)
}

test "one holder is found for any time that the record covers" {
  expect holder_at(morning(), "08:59") == "Ann (201), shift"
  expect holder_at(morning(), "09:00") == "switchboard"
  expect holder_at(morning(), "09:45") == "unknown"
  expect holder_at(morning(), each("07:59", "11:00")) == "Nothing is recorded for that."
}

test "a damaged line leaves a gap, since it may have been a change" {
  var lines = morning()
  lines[3].truncate(20)
  expect holder_at(lines, "09:15") == "unknown" and holder_at(lines, "10:15") == "Ann (201), shift"
}

test "nobody is said to hold a number after it left the roster" {
  dropped = json.encode(Entry.dropped(Dropped { at: at("12:00"), number: "400" }))
  lines = morning() + [dropped, checked("13:00")]
  expect holder_at(lines, "11:59") == "Ann (201), shift"
  expect holder_at(lines, "12:00") == "Nothing is recorded for that."
}
