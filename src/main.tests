// The commands that don't start the worker. The tests of `run` are in scenes/.
import json
import server/scenarios { CommandResult, Peers, run_command, write_file }
import ./roster { Role, Roster, Shift, Swap }
import ./samples { all_day_role, hospital, shift, swap_to }
import ./scenes/fake_phones { FakePhones }
import ./scenes/scene { in_hospital }

with scenarios
with Peers = FakePhones {}

fn is_refused(checked: CommandResult, word: Str) -> Bool {
  checked.exit_code == 1 and checked.stdout == "" and checked.stderr.contains(word)
}

test "check says whether a roster can be used" {
  in_hospital(() => {
    expect run_command("check roster.json").stdout
      == "The roster is valid, with 2 roles and 5 people.\n"
    expect run_command("check missing.json").exit_code == 1

    write_file("roster.json", json.encode(hospital()).replace("202", "201"))
    refused = run_command("check roster.json")
    expect refused.exit_code == 1 and refused.stderr == "dutyphone: the number 201 is used twice\n"
  })
}

// Returns what `check` says of a porter's role with these shifts and swaps. Only Ann is qualified.
fn check_porter(staff: Size, shifts: [Shift], swaps: [Swap] = []) -> CommandResult {
  var roster = hospital()
  roster.staff.truncate(staff)
  roster.roles = [Role { name: "Porter", number: "400", qualified: ["Ann"], shifts, swaps }]
  write_file("roster.json", json.encode(roster))
  run_command("check roster.json")
}

test "check accepts a shift or a swap that has ended, whoever it names" {
  in_hospital(() => {
    today = shift("Ann", "08:00", "20:00")
    expect check_porter(2, [shift("Bob", "01:00", "07:00"), today])
      == CommandResult { stdout: "The roster is valid, with 1 role and 2 people.\n" }
    expect check_porter(
      1,
      [shift("Zed", "01:00", "07:00"), today],
      [swap_to("Zed", "08:10", "08:50")],
    ) == CommandResult { stdout: "The roster is valid, with 1 role and 1 person.\n" }

    running = check_porter(2, [today], [swap_to("Bob", "08:10", "19:00")])
    expect is_refused(running, "qualified")
    doubled = check_porter(2, [shift("Bob", "01:00", "07:00"), shift("Ann", "06:00", "08:00")])
    expect is_refused(doubled, "overlap")
  })
}

test "check accepts a coordinator that's a role, even one that nobody can hold" {
  in_hospital(() => {
    var roster = hospital()
    roster.staff = [roster.staff[0], roster.staff[2]]
    roster.roles = [
      all_day_role("Porter", "400", "Ann", ["Ann"]),
      each(all_day_role("Site manager", "499", "Cy", ["Cy"]), Role {
        name: "Site manager",
        number: "499",
        qualified: [],
      }),
    ]

    write_file("roster.json", json.encode(Roster { ..roster, coordinator: "Site manager" }))
    expect run_command("check roster.json")
      == CommandResult { stdout: "The roster is valid, with 2 roles and 2 people.\n" }

    write_file("roster.json", json.encode(Roster { ..roster, coordinator: each("Cy", "499") }))
    refused = run_command("check roster.json")
    expect is_refused(refused, "coordinator")
  })
}

// Returns what `check` says when the porter and the senior porter have these fields as well.
fn check_porters(porter: Str, senior: Str = "") -> CommandResult {
  var roster = hospital()
  roster.staff.truncate(2)
  roster.roles = [
    all_day_role("Porter", "400", "Ann", ["Ann"]),
    all_day_role("Senior porter", "402", "Bob", ["Bob"]),
  ]

  source = json.encode(roster).replace(`"400"`, `"400"` + porter)
  write_file("roster.json", source.replace(`"number":"402"`, `"number":"402"` + senior))
  run_command("check roster.json")
}

test "check accepts a fallback that's shared or is a role's number, and refuses a name or a blank" {
  in_hospital(() => {
    valid = CommandResult { stdout: "The roster is valid, with 2 roles and 2 people.\n" }
    expect check_porters(`,"fallback":"555"`, `,"fallback":"555"`) == valid
    expect check_porters(`,"fallback":"402"`) == valid

    refused = check_porters(each(`,"fallback":"Senior porter"`, `,"fallback":""`))
    expect is_refused(refused, "fallback")
  })
}

test "check warns of each fallback that's a staff handset or its role's own number" {
  in_hospital(() => {
    valid = CommandResult { stdout: "The roster is valid, with 2 roles and 2 people.\n" }
    porter = "warning: Porter: its fallback is never used, as that's a staff handset\n"
    senior = "warning: Senior porter: its fallback is never used, as that's the role's own number\n"
    expect check_porters(`,"fallback":"202"`) == CommandResult { ..valid, stderr: porter }
    expect check_porters(`,"fallback":"555"`, `,"fallback":"402"`)
      == CommandResult { ..valid, stderr: senior }
    expect check_porters(`,"fallback":"202"`, `,"fallback":"402"`)
      == CommandResult { ..valid, stderr: porter + senior }
    expect check_porters(`,"fallback":"100"`) == valid
    expect check_porters(`,"fallback":"402"`, `,"fallback":"400"`) == valid
  })
}

// Returns what `check` says when Ann has the porter's shift, and its swaps are this JSON.
fn check_swaps(swaps: Str, bobs_handset: Str = "202") -> CommandResult {
  source = `{"switchboard":"100",`
    + `"staff":[{"name":"Ann","handset":"201"},{"name":"Bob","handset":"HANDSET"}],`
    + `"roles":[{"name":"Porter","number":"400","qualified":["Ann","Bob"],"swaps":[SWAPS],`
    + `"shifts":[{"person":"Ann","start":"2025-03-02T08:00:00Z","end":"2099-01-01T08:00:00Z"}]}]}`

  write_file("roster.json", source.replace("HANDSET", bobs_handset).replace("SWAPS", swaps))
  run_command("check roster.json")
}

// Takes times of day with their offsets, and any more fields as JSON.
fn swap_json(id: Str, person: Str, start: Str, end: Str, more: Str = "") -> Text {
  times = `"start":"2098-03-03T` + start + `","end":"2098-03-03T` + end + `"`
  `{"id":"` + id + `","person":"` + person + `",` + times + more + "}"
}

test "check goes by a swap's time in any offset, and overlooks one that's canceled" {
  in_hospital(() => {
    canceled = swap_json("s1", "Zed", "08:00:00Z", "12:00:00Z", `,"canceled":true`)
    morning = swap_json("s2", "Bob", "09:00:00Z", "12:00:00Z")
    next = swap_json("s3", "Bob", "13:00:00+01:00", "15:00:00+01:00")
    expect check_swaps("{canceled},{morning},{next}")
      == CommandResult { stdout: "The roster is valid, with 1 role and 2 people.\n" }

    too_early = swap_json("s3", "Bob", "12:59:00+01:00", "15:00:00+01:00")
    expect is_refused(check_swaps("{morning},{too_early}"), "overlap")
  })
}

test "check refuses a misspelled field, and a handset that's also a duty number" {
  in_hospital(() => {
    misspelled = swap_json("s1", "Bob", "08:00:00Z", "12:00:00Z", `,"cancelled":true`)
    expect is_refused(check_swaps(misspelled), "allowed")
    expect is_refused(check_swaps("", bobs_handset: "400"), "twice")
  })
}

// ## The timeline

// These write the file's lines by hand, so that a change to its format is noticed.
fn entry(event: Str, clock: Str, more: Str = "") -> Text {
  `{"event":"` + event + `","at":"2025-03-03T` + clock + `:00Z"` + more + "}"
}

fn held(clock: Str, number: Str, holder: Str) -> Text {
  role = if number == "400" { "Porter" } else { "Pharmacist" }
  entry("held", clock, `,"number":"` + number + `","role":"` + role + `","holder":` + holder)
}

fn person(name: Str, handset: Str, reason: Str? = none) -> Text {
  fields = `{"kind":"person","name":"` + name + `","handset":"` + handset + `"`
  if reason is some(word) { fields + `,"reason":"` + word + `"}` } else { fields + "}" }
}

fn timeline_of(lines: [Text], options: Str = "") -> CommandResult {
  write_file("state/timeline.jsonl", lines.join("\n") + "\n")
  run_command("timeline state {options}")
}

fn morning_with_a_stop() -> List<Text> {
  [
    entry("resumed", "07:00"),
    held("07:00", "401", `{"kind":"fallback","number":"555"}`),
    held("07:00", "400", person("Ann", "201", "shift")),
    held("08:00", "400", person("Ann", "201", "overrun")),
    held("08:10", "400", person("Cy", "203", "cover")),
    held("08:30", "401", person("Bob", "202", "fallback")),
    entry("checked", "09:00"),
    entry("resumed", "09:30"),
    held("09:30", "400", person("Eve", "205")),
    held("09:30", "401", `{"kind":"switchboard"}`),
    held("09:31", "400", person("Bob", "202", "swap")),
    entry("dropped", "10:00", `,"number":"401"`),
    entry("checked", "11:00"),
  ]
}

test "timeline lists each number's holders in order, with why they had it" {
  in_hospital(() => {
    expected = """
      NUMBER  ROLE        FROM                  UNTIL                 HELD BY
      400     Porter      2025-03-03T07:00:00Z  2025-03-03T08:00:00Z  Ann (201), shift
      400     Porter      2025-03-03T08:00:00Z  2025-03-03T08:10:00Z  Ann (201), overrun
      400     Porter      2025-03-03T08:10:00Z  2025-03-03T09:00:00Z  Cy (203), cover
      400     Porter      2025-03-03T09:00:00Z  2025-03-03T09:30:00Z  unknown
      400     Porter      2025-03-03T09:30:00Z  2025-03-03T09:31:00Z  Eve (205), unplanned
      400     Porter      2025-03-03T09:31:00Z  2025-03-03T11:00:00Z  Bob (202), swap
      401     Pharmacist  2025-03-03T07:00:00Z  2025-03-03T08:30:00Z  fallback (555)
      401     Pharmacist  2025-03-03T08:30:00Z  2025-03-03T09:00:00Z  Bob (202), fallback
      401     Pharmacist  2025-03-03T09:00:00Z  2025-03-03T09:30:00Z  unknown
      401     Pharmacist  2025-03-03T09:30:00Z  2025-03-03T10:00:00Z  switchboard
      """

    expect timeline_of(morning_with_a_stop()) == CommandResult { stdout: expected + "\n" }
  })
}

test "timeline finds who held one number at one time, unless it had left the roster" {
  in_hospital(() => {
    expected = """
      NUMBER  ROLE    FROM                  UNTIL                 HELD BY
      400     Porter  2025-03-03T08:10:00Z  2025-03-03T09:00:00Z  Cy (203), cover
      """

    expect timeline_of(morning_with_a_stop(), "--number 400 --at 2025-03-03T09:10:00+01:00")
      == CommandResult { stdout: expected + "\n" }
    expect timeline_of(morning_with_a_stop(), "--number 401 --at 2025-03-03T10:00:00Z")
      == CommandResult { stdout: "Nothing is recorded for that.\n" }
  })
}

test "timeline warns of a line that was cut short, and shows a gap for it" {
  in_hospital(() => {
    shown = timeline_of([
      entry("resumed", "07:00"),
      held("07:00", "400", person("Ann", "201", "shift")),
      entry("checked", "07:30"),
      `{"event": "held", "at": "2025-03-03T08:0`,
      entry("resumed", "09:00"),
      held("09:00", "400", person("Bob", "202", "shift")),
      entry("checked", "10:00"),
    ])

    expected = """
      NUMBER  ROLE    FROM                  UNTIL                 HELD BY
      400     Porter  2025-03-03T07:00:00Z  2025-03-03T07:30:00Z  Ann (201), shift
      400     Porter  2025-03-03T07:30:00Z  2025-03-03T09:00:00Z  unknown
      400     Porter  2025-03-03T09:00:00Z  2025-03-03T10:00:00Z  Bob (202), shift
      """

    expect shown.exit_code == 0 and shown.stdout == expected + "\n"
    expect shown.stderr.contains("damaged")
  })
}
