// The commands that don't start the worker. The tests of `run` are in scenes/.
import json
import server/scenarios { CommandResult, Peers, run_command, write_file }
import ./roster { Role, Roster, Shift, Swap }
import ./samples { all_day_role, hospital, shift, swap_to }
import ./scenes/fake_phones { FakePhones }
import ./scenes/scene { in_hospital }

with scenarios
with Peers = FakePhones {}

test "check says whether a roster can be used" {
  in_hospital(() => {
    expect run_command("check roster.json").stdout
      == "The roster is valid, with 2 roles and 5 people.\n"
    expect run_command("check missing.json").exit_code == 1

    write_file("roster.json", json.encode(hospital()).replace("202", "201"))
    refused = run_command("check roster.json")
    expect refused.exit_code == 1 and refused.stderr == "dutyphone: the number 201 is used twice\n"
  })
}

// Returns what `check` says of a porter's role with these shifts and swaps. Only Ann is qualified.
fn check_porter(staff: Size, shifts: [Shift], swaps: [Swap] = []) -> CommandResult {
  var roster = hospital()
  roster.staff.truncate(staff)
  roster.roles = [Role { name: "Porter", number: "400", qualified: ["Ann"], shifts, swaps }]
  write_file("roster.json", json.encode(roster))
  run_command("check roster.json")
}

test "check accepts a shift or a swap that has ended, whoever it names" {
  in_hospital(() => {
    today = shift("Ann", "08:00", "20:00")
    expect check_porter(2, [shift("Bob", "01:00", "07:00"), today])
      == CommandResult { stdout: "The roster is valid, with 1 role and 2 people.\n" }
    expect check_porter(
      1,
      [shift("Zed", "01:00", "07:00"), today],
      [swap_to("Zed", "08:10", "08:50")],
    ) == CommandResult { stdout: "The roster is valid, with 1 role and 1 person.\n" }

    running = check_porter(2, [today], [swap_to("Bob", "08:10", "19:00")])
    expect running.exit_code == 1 and running.stdout == "" and running.stderr.contains("qualified")
    doubled = check_porter(2, [shift("Bob", "01:00", "07:00"), shift("Ann", "06:00", "08:00")])
    expect doubled.exit_code == 1 and doubled.stdout == "" and doubled.stderr.contains("overlap")
  })
}

test "check accepts a coordinator that's a role, even one that nobody can hold" {
  in_hospital(() => {
    var roster = hospital()
    roster.staff = [roster.staff[0], roster.staff[2]]
    roster.roles = [
      all_day_role("Porter", "400", "Ann", ["Ann"]),
      each(all_day_role("Site manager", "499", "Cy", ["Cy"]), Role {
        name: "Site manager",
        number: "499",
        qualified: [],
      }),
    ]

    write_file("roster.json", json.encode(Roster { ..roster, coordinator: "Site manager" }))
    expect run_command("check roster.json")
      == CommandResult { stdout: "The roster is valid, with 2 roles and 2 people.\n" }

    write_file("roster.json", json.encode(Roster { ..roster, coordinator: each("Cy", "499") }))
    refused = run_command("check roster.json")
    expect refused.exit_code == 1
      and refused.stdout == ""
      and refused.stderr.contains("coordinator")
  })
}

// Returns what `check` says when the porter and the senior porter have these fields as well.
fn check_porters(porter: Str, senior: Str = "") -> CommandResult {
  var roster = hospital()
  roster.staff.truncate(2)
  roster.roles = [
    all_day_role("Porter", "400", "Ann", ["Ann"]),
    all_day_role("Senior porter", "402", "Bob", ["Bob"]),
  ]

  source = json.encode(roster).replace(`"400"`, `"400"` + porter)
  write_file("roster.json", source.replace(`"number":"402"`, `"number":"402"` + senior))
  run_command("check roster.json")
}

test "check accepts a fallback that's shared or is a role's number, and refuses a name or a blank" {
  in_hospital(() => {
    valid = CommandResult { stdout: "The roster is valid, with 2 roles and 2 people.\n" }
    expect check_porters(`,"fallback":"555"`, `,"fallback":"555"`) == valid
    expect check_porters(`,"fallback":"402"`) == valid

    refused = check_porters(each(`,"fallback":"Senior porter"`, `,"fallback":""`))
    expect refused.exit_code == 1 and refused.stdout == "" and refused.stderr.contains("fallback")
  })
}

test "check warns of each fallback that's a staff handset or its role's own number" {
  in_hospital(() => {
    valid = CommandResult { stdout: "The roster is valid, with 2 roles and 2 people.\n" }
    porter = "warning: Porter: its fallback is never used, as that's a staff handset\n"
    senior = "warning: Senior porter: its fallback is never used, as that's the role's own number\n"
    expect check_porters(`,"fallback":"202"`) == CommandResult { ..valid, stderr: porter }
    expect check_porters(`,"fallback":"555"`, `,"fallback":"402"`)
      == CommandResult { ..valid, stderr: senior }
    expect check_porters(`,"fallback":"202"`, `,"fallback":"402"`)
      == CommandResult { ..valid, stderr: porter + senior }
    expect check_porters(`,"fallback":"100"`) == valid
    expect check_porters(`,"fallback":"402"`, `,"fallback":"400"`) == valid
  })
}
