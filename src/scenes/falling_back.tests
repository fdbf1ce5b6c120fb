// These tests run the real main, in hospitals whose roles have fallbacks.
import server/scenarios { HostProcess, Peers, becomes_true, consistently, wait }
import ../roster { Person, Role, Roster }
import ../samples { period, shift }
import ./fake_phones { FakePhones }
import ./scene { edit_roster, holders_of, in_hospital, skip_to, soon_rings, start_worker }

with scenarios
with Peers = FakePhones {}

// Only Ann can be the pharmacist, and she has a break at noon. Cy is the coordinator.
fn pharmacy() -> Roster {
  Roster {
    switchboard: "100",
    coordinator: "Site manager",
    staff: [
      Person { name: "Ann", handset: "201", breaks: [period("12:00", "12:30")] },
      Person { name: "Bob", handset: "202", standby: [period("08:00", "20:00")] },
      Person { name: "Cy", handset: "203" },
    ],
    roles: [
      Role {
        name: "Pharmacist",
        number: "401",
        fallback: "555",
        qualified: ["Ann"],
        shifts: [shift("Ann", "08:00", "20:00")],
      },
      Role {
        name: "Site manager",
        number: "499",
        qualified: ["Cy"],
        shifts: [shift("Cy", "08:00", "20:00")],
      },
    ],
  }
}

// The porter's calls fall back on the senior porter, who is Bob and then Cy.
fn porters() -> Roster {
  Roster {
    ..pharmacy(),
    coordinator: none,
    roles: [
      Role {
        name: "Porter",
        number: "400",
        fallback: "402",
        qualified: ["Ann"],
        shifts: [shift("Ann", "08:00", "20:00")],
      },
      Role {
        name: "Senior porter",
        number: "402",
        qualified: ["Bob", "Cy"],
        shifts: [shift("Bob", "08:00", "22:00"), shift("Cy", "22:00", "23:00")],
      },
    ],
  }
}

// The last few seconds really pass, so that the worker is watching when the time comes.
fn run_up_to(clock: Str) {
  skip_to(clock, ahead: 5s)
  wait(5s)
}

// Says whether the number is soon forwarded to this line, and then stays there.
fn settles(number: Text, line: Text) -> Bool {
  soon_rings(number, line) and consistently(10s, () => Peers.forwards.get(number) == line)
}

// Returns who the timeline says has held the number since it first went to a shift. Skipping ahead
// leaves gaps, which this closes up.
fn holders_since_shift(number: Text) -> List<Text> {
  var holders = holders_of(number).filter(holder => holder != "unknown")
  holders.dedup()
  holders.split_off(holders.find_where(holder => holder.ends_with("shift")) else 0)
}

// Starts the worker at 09:00, with Ann in the first role. Everyone accepts what they're asked.
fn with_ann_on_duty(sample: Roster, scene: fn(HostProcess)) {
  Peers.accepting = ["201", "202", "203"]
  in_hospital(sample, () => {
    worker = start_worker()
    expect settles(sample.roles[0].number, "201")
    Peers.changes.clear()
    scene(worker)
  })
}

test "a role that nobody can take goes to its fallback, and is still alerted" {
  with_ann_on_duty(pharmacy(), worker => {
    run_up_to("12:00")
    expect settles("401", "555") and Peers.alerts.is_empty()
    wait(1m)
    expect Peers.alerts == ["203: Alert: nobody has Pharmacist (401)."]

    run_up_to("12:30")
    expect settles("401", "201") and Peers.changes == ["401>555", "401>201"]
    expect holders_since_shift("401") == ["Ann (201), shift", "fallback (555)", "Ann (201), shift"]
    expect not worker.stderr().contains("warning")
  })
}

test "qualified cover comes before the fallback, even if it only comes free later" {
  var roster = pharmacy()
  roster.roles[0].qualified.push("Bob")
  (start, changes) = each(("08:00", "401>202"), ("12:10", "401>555 401>202"))
  roster.staff[1].standby = [period(start, "20:00")]
  with_ann_on_duty(roster, _ => {
    run_up_to("12:00")
    wait(10s)
    run_up_to("12:10")
    expect settles("401", "202") and Peers.changes.join(" ") == changes
  })
}

test "alerts go to the switchboard while the coordinator's role is at its fallback" {
  with_ann_on_duty(Roster { ..pharmacy(), coordinator: "Pharmacist" }, _ => {
    Peers.forward_by_hand("555", "202")
    run_up_to("12:00")
    wait(70s)
    expect Peers.forwards["401"] == "555"
    expect Peers.alerts == ["100: Alert: nobody has Pharmacist (401)."]
  })
}

// Returns the messages that have been shown since the last call.
fn new_messages() -> List<Text> {
  shown = Peers.messages.sorted()
  Peers.messages.clear()
  shown
}

test "whoever has the role that's a fallback gets its calls, and is told so" {
  with_ann_on_duty(porters(), worker => {
    _ = new_messages()
    run_up_to("20:00")
    expect settles("400", "402")
    expect new_messages()
      == ["201: You no longer have Porter (400).", "202: You have Porter (400) as its fallback."]

    run_up_to("21:55")
    wait(10s)
    run_up_to("22:00")
    expect settles("402", "203")
    expect new_messages() == [
      "202: You no longer have Porter (400).",
      "202: You no longer have Senior porter (402).",
      "203: You have Porter (400) as its fallback.",
      "203: You have Senior porter (402) for your shift.",
    ]

    run_up_to("23:00")
    expect settles("402", "100") and Peers.changes == ["400>402", "402>203", "402>100"]
    expect Peers.last_message("203", "400") == "You no longer have Porter (400)."
    expect holders_since_shift("400")
      == ["Ann (201), shift", "Bob (202), fallback", "Cy (203), fallback", "switchboard"]
    expect holders_since_shift("402").last() == "switchboard"
      and not worker.stderr().contains("warning")
  })
}

test "a number follows edits to its fallback, and goes to the switchboard without one" {
  with_ann_on_duty(pharmacy(), worker => {
    run_up_to("12:00")
    expect settles("401", "555")
    edit_roster(roster => roster.roles[0].fallback = "556")
    expect becomes_true(5s, () => Peers.forwards["401"] == "556") and settles("401", "556")
    expect holders_since_shift("401") == ["Ann (201), shift", "fallback (555)", "fallback (556)"]

    is_restarted = each(false, true)
    if is_restarted { worker.signal(:kill) }
    edit_roster(roster => match each(0..3) {
      0 => roster.roles[0].fallback = none
      1 => roster.roles[0].fallback = "100"
      else => _ = roster.roles.remove(0)
    })

    latest = if is_restarted { start_worker() } else { worker }
    expect settles("401", "100") and Peers.changes == ["401>555", "401>556", "401>100"]
    expect not latest.stderr().contains("warning")
  })
}

test "the switchboard stands in, with a warning, while the phone system refuses the fallback" {
  with_ann_on_duty(pharmacy(), worker => {
    Peers.refuse("555")
    run_up_to("12:00")
    expect settles("401", "100")
    expect worker.stderr().count("warning: number 401 should be forwarded to 555, but goes to 100")
      == 1

    run_up_to("12:10")
    Peers.faults = []
    expect settles("401", "555") and Peers.changes == ["401>100", "401>555"]
  })
}

test "a number that's waiting for a person does so at the switchboard, and not at its fallback" {
  with_ann_on_duty(pharmacy(), _ => {
    run_up_to("12:00")
    expect settles("401", "555")
    Peers.refuse("201")
    run_up_to("12:30")
    expect settles("401", "100")
  })
}

test "a fallback that's a staff handset or the role's own number is never used" {
  (fallback, why) = each(
    ("201", "that's a staff handset"),
    ("202", "that's a staff handset"),
    ("401", "its calls would go round in a loop"),
  )

  var roster = pharmacy()
  roster.roles[0].fallback = fallback
  with_ann_on_duty(roster, worker => {
    // The role also had nobody until Ann accepted it.
    logged = worker.stderr().size
    run_up_to("12:00")
    expect settles("401", "100") and Peers.changes == ["401>100"]
    log = worker.stderr()[logged..]
    expect log.count("warning") == 1
    expect log.contains("warning: number 401 can't go to its fallback {fallback}, as {why}")
  })
}

test "a number leaves its fallback while that leads back to it, or to someone who can't answer" {
  with_ann_on_duty(pharmacy(), worker => {
    run_up_to("12:00")
    expect settles("401", "555")
    Peers.switch_off("202")
    Peers.forward_by_hand("555", each("401", "555", "201", "202"))
    expect settles("401", "100")
    expect worker.stderr().count("warning: number 401 can't go to its fallback 555") == 1

    Peers.forward_by_hand("555", "203")
    expect settles("401", "555") and Peers.changes == ["401>555", "401>100", "401>555"]
  })
}

test "two roles that fall back on each other end at the switchboard once neither has anyone" {
  var roster = porters()
  roster.roles[1].fallback = "400"
  with_ann_on_duty(roster, worker => {
    run_up_to("20:00")
    expect settles("400", "402")
    run_up_to("23:00")
    expect settles("402", "100") and Peers.changes == ["400>402", "402>100"]
    expect worker.stderr().count("warning: number 402 can't go to its fallback 400") == 1
  })
}

test "a number stays at its fallback while that goes to cover" {
  var roster = porters()
  roster.staff[1].breaks = [period("21:00", "21:30")]
  roster.staff[2].standby = [period("20:00", "22:00")]
  with_ann_on_duty(roster, worker => {
    run_up_to("20:00")
    expect settles("400", "402")
    run_up_to("21:00")
    expect settles("402", "203") and Peers.changes == ["400>402", "402>203"]
    expect not worker.stderr().contains("warning")
  })
}

test "someone who has lost a number doesn't overrun, even if its fallback was refused" {
  var roster = pharmacy()
  roster.staff[0].breaks = [period("12:00", "12:05")]
  roster.roles[0].qualified.push("Bob")
  roster.roles[0].shifts = [shift("Ann", "08:00", "12:02"), shift("Bob", "12:02", "20:00")]
  with_ann_on_duty(roster, _ => {
    Peers.accepting = []
    Peers.switch_off("202")
    Peers.refuse("555")
    wait(15s)
    run_up_to("12:00")
    expect settles("401", "100")
    run_up_to("12:05")
    expect settles("401", "100")
  })
}

// The fake phone system checks for a loop at each change, including those that arrive late.
test "whatever fails as two roles fall back on each other, no call goes round in a loop" {
  set_time_limit(120s)
  var roster = porters()
  roster.roles[1].fallback = "400"
  with_ann_on_duty(roster, worker => {
    edit_roster(changed => {
      for edit person in changed.staff { person.breaks = [period("09:00", "20:00")] }
    })

    simulate(() => wait(4s))
    if worker.exit_code() is not none { _ = start_worker() }

    wait(30s)
    expect [Peers.forwards["400"], Peers.forwards["402"]] is ["402", "100"] | ["100", "400"]
  })
}
