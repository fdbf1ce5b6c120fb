// These tests run the real main on a simulated disk, network and clock.
import json
import server/scenarios { Behavior, power_loss, read_file, set_disk_fault, set_peer_behavior }
import server/scenarios {
  CommandResult, HostProcess, Peers, becomes_true, run_command, set_peer, wait, write_file,
}
import ./scenes/fake_phones { FakePhones }
import ./roster { Role, Roster, Shift, Swap }
import ./samples { all_day_role, holder_in, hospital, period, shift, swap_to }
import ./scenes/scene {
  edit_roster, offer_swap_to_bob, start_morning, holders_of, in_hospital, is_asked, save_roster,
  skip_to, soon, start_worker, stays,
}

with scenarios
with Peers = FakePhones {}

test "check says whether a roster can be used" {
  in_hospital(() => {
    expect run_command("check roster.json").stdout
      == "The roster is valid, with 2 roles and 5 people.\n"
    expect run_command("check missing.json").exit_code == 1

    write_file("roster.json", json.encode(hospital()).replace("202", "201"))
    refused = run_command("check roster.json")
    expect refused.exit_code == 1 and refused.stderr == "dutyphone: the number 201 is used twice\n"
  })
}

// Returns what `check` says of a porter's role with these shifts and swaps. Only Ann is qualified.
fn check_porter(staff: Size, shifts: [Shift], swaps: [Swap] = []) -> CommandResult {
  var roster = hospital()
  roster.staff.truncate(staff)
  roster.roles = [Role { name: "Porter", number: "400", qualified: ["Ann"], shifts, swaps }]
  write_file("roster.json", json.encode(roster))
  run_command("check roster.json")
}

test "check accepts a shift or a swap that has ended, whoever it names" {
  in_hospital(() => {
    today = shift("Ann", "08:00", "20:00")
    expect check_porter(2, [shift("Bob", "01:00", "07:00"), today])
      == CommandResult { stdout: "The roster is valid, with 1 role and 2 people.\n" }
    expect check_porter(
      1,
      [shift("Zed", "01:00", "07:00"), today],
      [swap_to("Zed", "08:10", "08:50")],
    ) == CommandResult { stdout: "The roster is valid, with 1 role and 1 person.\n" }

    running = check_porter(2, [today], [swap_to("Bob", "08:10", "19:00")])
    expect running.exit_code == 1 and running.stdout == "" and running.stderr.contains("qualified")
    doubled = check_porter(2, [shift("Bob", "01:00", "07:00"), shift("Ann", "06:00", "08:00")])
    expect doubled.exit_code == 1 and doubled.stdout == "" and doubled.stderr.contains("overlap")
  })
}

test "check accepts a coordinator that's a role, even one that nobody can hold" {
  in_hospital(() => {
    var roster = hospital()
    roster.staff = [roster.staff[0], roster.staff[2]]
    roster.roles = [
      all_day_role("Porter", "400", "Ann", ["Ann"]),
      each(all_day_role("Site manager", "499", "Cy", ["Cy"]), Role {
        name: "Site manager",
        number: "499",
        qualified: [],
      }),
    ]

    write_file("roster.json", json.encode(Roster { ..roster, coordinator: "Site manager" }))
    expect run_command("check roster.json")
      == CommandResult { stdout: "The roster is valid, with 2 roles and 2 people.\n" }

    write_file("roster.json", json.encode(Roster { ..roster, coordinator: each("Cy", "499") }))
    refused = run_command("check roster.json")
    expect refused.exit_code == 1
      and refused.stdout == ""
      and refused.stderr.contains("coordinator")
  })
}

// Returns what `check` says when the porter and the senior porter have these fields as well.
fn check_porters(porter: Str, senior: Str = "") -> CommandResult {
  var roster = hospital()
  roster.staff.truncate(2)
  roster.roles = [
    all_day_role("Porter", "400", "Ann", ["Ann"]),
    all_day_role("Senior porter", "402", "Bob", ["Bob"]),
  ]

  source = json.encode(roster).replace(`"400"`, `"400"` + porter)
  write_file("roster.json", source.replace(`"number":"402"`, `"number":"402"` + senior))
  run_command("check roster.json")
}

test "check accepts a fallback that's shared or is a role's number, and refuses a name or a blank" {
  in_hospital(() => {
    valid = CommandResult { stdout: "The roster is valid, with 2 roles and 2 people.\n" }
    expect check_porters(`,"fallback":"555"`, `,"fallback":"555"`) == valid
    expect check_porters(`,"fallback":"402"`) == valid

    refused = check_porters(each(`,"fallback":"Senior porter"`, `,"fallback":""`))
    expect refused.exit_code == 1 and refused.stdout == "" and refused.stderr.contains("fallback")
  })
}

test "check warns of each fallback that's a staff handset or its role's own number" {
  in_hospital(() => {
    valid = CommandResult { stdout: "The roster is valid, with 2 roles and 2 people.\n" }
    porter = "warning: Porter: its fallback is never used, as that's a staff handset\n"
    senior = "warning: Senior porter: its fallback is never used, as that's the role's own number\n"
    expect check_porters(`,"fallback":"202"`) == CommandResult { ..valid, stderr: porter }
    expect check_porters(`,"fallback":"555"`, `,"fallback":"402"`)
      == CommandResult { ..valid, stderr: senior }
    expect check_porters(`,"fallback":"202"`, `,"fallback":"402"`)
      == CommandResult { ..valid, stderr: porter + senior }
    expect check_porters(`,"fallback":"100"`) == valid
    expect check_porters(`,"fallback":"402"`, `,"fallback":"400"`) == valid
  })
}

test "a full disk stops no handover" {
  in_hospital(() => {
    worker = start_morning()
    set_disk_fault(:full)
    Peers.accepting.push("202")
    skip_to("12:00")
    expect soon("202 204") and worker.stderr().contains("warning: can't save the answers")
    set_disk_fault(:ok)
    expect becomes_true(5s, () => worker.stderr().contains("cleared: can't save the answers"))
  })
}

test "a disk that's slow or has hung stops no handover, cover or message" {
  in_hospital(() => {
    worker = start_morning()
    wait(5s)
    set_disk_fault(each(:slow(2m), :stalled("state"), :stalled("roster.json")))
    Peers.accepting.push("202")
    skip_to("12:00")
    expect soon("202 204")
    Peers.switch_off("202")
    expect soon("203 204") and stays("203 204")
    expect Peers.last_message("203", "400") == "You have Porter (400) as cover."
    expect worker.stderr().contains("the disk hasn't answered")

    // What was held up is written in the end, so a restart doesn't ask Bob again.
    set_disk_fault(:ok)
    wait(5m)
    expect holders_of("400").last_items(2) == ["Bob (202), shift", "Cy (203), cover"]
    power_loss()
    Peers.accepting = []
    Peers.reachable.push("202")
    _ = start_worker()
    expect soon("202 204")
  })
}

test "an answer that couldn't be saved is found again after a power cut" {
  in_hospital(() => {
    _ = start_morning()
    offer_swap_to_bob()
    set_disk_fault(:full)
    Peers.answer("202", "accepted")
    expect soon("202 204") and stays("202 204")

    power_loss()
    set_disk_fault(:ok)
    _ = start_worker()
    expect stays("202 204")
  })
}

test "the worker won't start beside another, or with a damaged file" {
  in_hospital(() => {
    worker = start_morning()
    second = run_command("run roster.json state")
    expect second.exit_code == 1 and second.stderr.contains("another worker is using")

    worker.signal(:kill)
    write_file(each("roster.json", "state/handovers.json"), "[")
    expect run_command("run roster.json state").exit_code == 1
  })
}

test "the timeline is written as JSON lines, with nothing lost to a full disk or a stop" {
  in_hospital(() => {
    worker = start_morning()
    set_disk_fault(:full)
    Peers.switch_off("201")
    expect soon("203 204") and stays("203 204")
    set_disk_fault(:ok)
    worker.signal(:term)
    expect worker.wait_for_exit(1s) == 0

    lines = (read_file("state/timeline.jsonl") else "").lines().map(line => json.parse(line))
    expect lines.map(line => line.at("event").text()).join(" ")
      == "resumed held held held held held held held checked"
    expect lines[7].at("holder").json()
      == `{"kind":"person","name":"Cy","handset":"203","reason":"cover"}`
  })
}

test "the timeline shows what the phone system did, and when nobody was watching" {
  in_hospital(() => {
    expect run_command("timeline state").exit_code == 1
    worker = start_morning()
    Peers.ignored_number = "400"
    Peers.switch_off("201")
    wait(20s)

    worker.signal(:kill)
    Peers.forward_by_hand("400", "205")
    skip_to("10:00")
    _ = start_worker()
    wait(70s)
    expect holders_of("400", "--at 2027-03-01T10:30:00+01:00") == ["unknown"]
    expect holders_of("400") == [
      "not forwarded",
      "Cy (203), cover",
      "Ann (201), shift",
      "Ann (201), unplanned",
      "unknown",
      "Eve (205), unplanned",
    ]
  })
}

test "people are told when they get a number and when it leaves them, even after an outage" {
  in_hospital(() => {
    _ = start_morning()
    wait(5s)
    expect Peers.messages.has("201: You have Porter (400) for your shift.")
    Peers.messages.clear()

    set_peer_behavior("phones", Behavior { path: "/messages", response: :status(503) })
    edit_roster(changed => changed.staff[0].breaks = [period("09:00", "09:30")])
    expect soon("203 204") and stays("203 204")
    set_peer("phones", :ok)
    wait(20s)
    expect Peers.messages.sorted()
      == ["201: You no longer have Porter (400).", "203: You have Porter (400) as cover."]
  })
}

test "nobody is told of a change that didn't read back" {
  in_hospital(() => {
    _ = start_morning()
    wait(5s)
    Peers.messages.clear()
    Peers.ignored_number = "400"
    edit_roster(changed => changed.staff[0].breaks = [period("09:00", "09:30")])
    wait(20s)
    expect Peers.messages.is_empty()
  })
}

// Starts the morning, and forgets the messages that Ann and Dee get for it.
fn start_quiet_morning() -> HostProcess {
  worker = start_morning()
  wait(5s)
  Peers.messages.clear()
  worker
}

fn are_sent(messages: [Text]) -> Bool {
  wait(20s)
  Peers.messages.sorted() == messages
}

test "someone whose break began while the worker was stopped is told that the number has gone" {
  in_hospital(() => {
    is_disk_full = each(false, true)
    worker = start_worker()
    expect is_asked("201") and is_asked("204")
    if is_disk_full { set_disk_fault(:full) }
    for handset in ["201", "204"] { Peers.answer(handset, "accepted") }
    expect soon("201 204") and stays("201 204")

    worker.signal(:kill)
    set_disk_fault(:ok)
    Peers.messages.clear()
    edit_roster(changed => changed.staff[0].breaks = [period("09:00", "09:30")])
    _ = start_worker()
    expect are_sent([
      "201: You no longer have Porter (400).",
      "203: You have Porter (400) as cover.",
      "204: You have Pharmacist (401) for your shift.",
    ])
  })
}

test "a message that was still owed at a power cut is sent after it" {
  in_hospital(() => {
    _ = start_quiet_morning()
    set_peer_behavior("phones", Behavior { path: "/messages", response: :status(503) })
    Peers.switch_off("201")
    expect soon("203 204") and stays("203 204")

    power_loss()
    set_peer("phones", :ok)
    _ = start_worker()
    wait(20s)
    expect Peers.messages.has("201: You no longer have Porter (400).")
  })
}

fn renumber_porter() { edit_roster(changed => changed.roles[0].number = "450") }

test "a number that leaves the roster goes to the switchboard, and is then left alone" {
  in_hospital(() => {
    worker = start_quiet_morning()
    is_restarted = each(false, true)
    if is_restarted { worker.signal(:kill) }
    renumber_porter()
    if is_restarted { _ = start_worker() }
    expect soon("100 204") and stays("100 204") and Peers.forwards["450"] == "201"
    expect Peers.last_message("201", "400") == "You no longer have Porter (400)."

    by_hand = each("999", "201")
    Peers.forward_by_hand("400", by_hand)
    expect stays("{by_hand} 204")
    power_loss()
    _ = start_worker()
    expect stays("{by_hand} 204")
  })
}

test "a number that leaves the roster stays if it was moved by hand, or is now another line" {
  in_hospital(() => {
    worker = start_quiet_morning()
    worker.signal(:kill)
    reason = each(0..3)
    if reason == 0 { Peers.forward_by_hand("400", "203") }
    edit_roster(changed => {
      changed.roles[0].number = "450"
      if reason == 1 { changed.staff[4].handset = "400" }
      if reason == 2 { changed.switchboard = "400" }
    })

    lines = Peers.duty_lines()
    restarted = start_worker()
    expect stays(lines) and not restarted.stderr().contains("warning")
  })
}

test "a number that leaves the roster waits, with a warning, while its move would make a loop" {
  in_hospital(() => {
    worker = start_quiet_morning()
    Peers.forward_by_hand("100", "400")
    renumber_porter()
    expect stays("201 204") and Peers.forwards["450"] == "201"
    expect worker.stderr().count("warning: number 400 has left the roster") == 1

    if each(false, true) {
      power_loss()
      _ = start_worker()
    }

    Peers.forward_by_hand("100", "555")
    expect soon("100 204")
  })
}

test "a number that leaves the roster after a stop goes even if its last move wasn't read back" {
  in_hospital(() => {
    worker = start_quiet_morning()
    set_peer_behavior("phones", Behavior { path: "/forwards/400", response: :late(20s) })
    edit_roster(changed => changed.staff[0].breaks = [period("09:00", "09:30")])
    wait(6s)
    worker.signal(each(:term, :kill))
    expect Peers.duty_lines() == "201 204" and soon("203 204")

    set_peer("phones", :ok)
    save_roster(hospital())
    renumber_porter()
    _ = start_worker()
    expect soon("100 204")
  })
}

test "a number that leaves the roster is only said to have gone once it stops ringing there" {
  in_hospital(() => {
    _ = start_quiet_morning()
    Peers.ignored_number = "400"
    renumber_porter()
    expect are_sent(["201: You have Porter (450) for your shift."])

    Peers.messages.clear()
    Peers.forward_by_hand("400", "450")
    expect are_sent([])
    Peers.forward_by_hand("400", "100")
    expect are_sent(["201: You no longer have Porter (400)."])
  })
}

test "someone who keeps a role that's renamed isn't told that it has gone" {
  in_hospital(() => {
    _ = start_worker()
    expect are_sent(["203: You have Porter (400) as cover."])
    Peers.messages.clear()
    edit_roster(changed => changed.roles[0].name = "Night porter")
    expect are_sent(["203: You have Night porter (400) as cover."])
  })
}

test "someone who's given a number by hand is told if it can't be changed back" {
  in_hospital(() => {
    _ = start_quiet_morning()
    Peers.forward_by_hand("400", "205")
    expect are_sent([])

    Peers.ignored_number = "400"
    Peers.forward_by_hand("400", "205")
    expect are_sent([
      "201: You no longer have Porter (400).",
      "205: You have Porter (400) for now, as its calls are forwarded to you.",
    ])
  })
}

// Cy covers for a moment, and only hears that he has the number after hearing that it has gone.
fn cover_for_ann_with_late_messages() {
  set_peer_behavior("phones", Behavior { path: "/messages", response: :late(25s) })
  edit_roster(changed => changed.staff[0].breaks = [period("09:00", "09:30")])
  expect soon("203 204")
  wait(3s)
  set_peer("phones", :ok)
  save_roster(hospital())
  wait(40s)
  expect Peers.last_message("203", "400") == "You have Porter (400) as cover."
}

test "a message that arrives after a newer one isn't left as the last word" {
  in_hospital(() => {
    _ = start_quiet_morning()
    cover_for_ann_with_late_messages()
    wait(30s)
    expect Peers.last_message("201", "400") == "You have Porter (400) for your shift."
    expect Peers.last_message("203", "400") == "You no longer have Porter (400)."
  })
}

test "a restart doesn't forget someone whose last message came late" {
  in_hospital(() => {
    _ = start_quiet_morning()
    cover_for_ann_with_late_messages()
    power_loss()
    _ = start_worker()
    wait(10s)
    expect Peers.last_message("203", "400") == "You no longer have Porter (400)."
  })
}

test "a message that's on its way at a stop isn't left as the last word" {
  in_hospital(() => {
    worker = start_quiet_morning()
    set_peer_behavior("phones", Behavior { path: "/messages", response: :late(25s) })
    edit_roster(changed => changed.staff[0].breaks = [period("09:00", "09:30")])
    expect soon("203 204")
    wait(each(3s, 10s))
    worker.signal(each(:term, :kill))
    wait(1s)

    set_peer("phones", :ok)
    save_roster(hospital())
    _ = start_worker()
    wait(70s)
    expect Peers.last_message("201", "400") == "You have Porter (400) for your shift."
    expect Peers.last_message("203", "400") == "You no longer have Porter (400)."
  })
}

test "a message that got through at a second try isn't repeated" {
  in_hospital(() => {
    set_peer_behavior("phones", Behavior { path: "/messages", response: :status(503) })
    _ = start_worker()
    wait(10s)
    set_peer("phones", :ok)
    wait(70s)
    expect are_sent(["203: You have Porter (400) as cover."])
  })
}

test "whatever fails as a break begins, people are told and the timeline has one holder at a time" {
  set_time_limit(120s)
  in_hospital(() => {
    worker = start_morning()
    wait(5s)
    edit_roster(changed => changed.staff[0].breaks = [period("09:00", "20:00")])
    (date, steady) = (Clock.now(), Clock.monotonic())
    simulate(() => wait(6s))
    if worker.exit_code() is not none { _ = start_worker() }

    wait(30s)
    expect Peers.duty_lines() == "203 204"
    expect Peers.last_message("201", "400") == "You no longer have Porter (400)."
    expect Peers.last_message("203", "400") == "You have Porter (400) as cover."

    table = run_command("timeline state --number 400").stdout
    holders = table.lines().map(row => holder_in(row))
    expect holders.has("Ann (201), shift")
      and holders.count(holder => holder == "Cy (203), cover") >= 2

    // If the clock was put back, some times came twice, and have a row for each.
    if Clock.now() - date > Clock.monotonic() - steady - 1ms {
      expect table.words().filter(word => word.ends_with("Z")).is_sorted()
      expect holders.last() == "Cy (203), cover"
    }
  })
}
