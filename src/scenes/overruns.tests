// These tests run the real main while the porter's number is leaving Ann, who isn't on standby.
import random { Rng }
import server/scenarios {
  Behavior, HostProcess, Peers, becomes_true, consistently, move_clock, power_loss, set_disk_fault,
  set_peer, set_peer_behavior, wait, write_file,
}
import ../drawn { pick }
import ../roster { Roster }
import ../samples { at, hospital, period, shift, swap_to }
import ./fake_phones { FakePhones, Fault }
import ./scene { edit_roster, in_hospital, skip_to, start_worker, wait_until }

with scenarios
with Peers = FakePhones {}

fn porter() -> Text { Peers.forwards["400"] }

// Starts the scene at 11:59:30, with Ann on duty. Nobody has answered anything else.
fn just_before_noon(take sample: Roster, scene: fn(HostProcess)) {
  sample.roles.truncate(1)
  Peers.accepting = ["201"]
  in_hospital(sample, () => {
    skip_to("11:59")
    worker = start_worker()
    wait(30s)
    expect porter() == "201"
    Peers.accepting = []
    Peers.changes.clear()
    Peers.taken_from.clear()
    scene(worker)
  })
}

// Starts or ends the break of the person at this position on the staff.
fn toggle_break(person: Size) {
  edit_roster(roster => {
    is_back = not roster.staff[person].breaks.is_empty()
    roster.staff[person].breaks = if is_back { [] } else { [period("12:00", "13:00")] }
  })
}

// A change that lands late and is then changed by hand can't be told from one that never landed, so
// a day has one or the other.
fn let_something_happen(edit rng: Rng, has_late_changes: Bool) {
  match rng.below(8) {
    0..=2 => toggle_break(1)
    3 => toggle_break(rng.below(3))
    4 | 5 => Peers.faults = ["100", "201", "202", "203", "555"]
      .filter(_ => rng.below(2) == 0)
      .map(to => Fault { to, failure: if rng.below(4) == 0 { :hangs } else { :refused } })
    else => if not has_late_changes {
      Peers.forward_by_hand("400", pick(edit rng, ["100", "201", "203", "205", "555"]))
    } else if rng.below(3) == 0 {
      set_peer("phones", :ok)
    } else {
      late = Behavior { path: "/forwards/400", response: :late(1s * (rng.below(20) + 1)) }
      set_peer_behavior("phones", late, optional: true)
    }
  }
}

test "whatever happens after her shift, the worker never gives back a number that it took" (
  seed: u32,
) {
  set_time_limit(120s)
  var rng = random.new(seed), roster = hospital()
  if rng.below(2) == 0 { roster.roles[0].fallback = "555" }
  just_before_noon(roster, first => {
    var worker = first
    has_late_changes = rng.below(2) == 0
    Peers.answer("202", "accepted")
    Peers.faults = [Fault { to: pick(edit rng, ["202", "202", "100"]), failure: :refused }]
    wait(29s)
    for _ in 0..20 {
      is_stopped = rng.below(5) == 0
      if is_stopped { worker.signal(:kill) }
      let_something_happen(edit rng, has_late_changes)
      wait(1s * (rng.below(12) + 1))
      if is_stopped { worker = start_worker() }
    }

    if Peers.taken_from.find("201") is some(taken) {
      expect not Peers.changes[taken..].has("400>201")
    }
  })
}

test "a change by hand is changed back during an overrun, whichever changes have failed" {
  just_before_noon(hospital(), _ => {
    // The worker may have tried to move the number on, so long as it never did.
    if each(false, true) {
      Peers.faults = [Fault { failure: :refused }]
      Peers.answer("202", "accepted")
      wait(40s)
      toggle_break(1)
    }

    wait_until(at("12:01"))
    Peers.faults = each<List<Fault>>([], [Fault { to: "201", failure: :refused }])
    Peers.forward_by_hand("400", each("203", "205"))
    wait(20s)
    Peers.faults = []
    expect becomes_true(5s, () => porter() == "201") and consistently(20s, () => porter() == "201")
  })
}

test "a number that was taken isn't given back after a crash, however soon that comes" {
  just_before_noon(hospital(), _ => {
    Peers.answer("202", "accepted")
    Peers.refuse("202")
    wait(20s)
    set_disk_fault(:slow(100ms))
    while porter() == "201" { wait(20ms) }
    power_loss()
    set_disk_fault(:ok)
    toggle_break(1)
    _ = start_worker()
    wait(10s)
    expect Peers.changes == ["400>100", "400>203"]
  })
}

test "a number isn't given back if the change that took it lands after the overrun has begun" {
  just_before_noon(hospital(), worker => {
    Peers.answer("202", "accepted")
    set_peer_behavior("phones", Behavior { path: "/forwards/400", response: :late(20s) })
    wait_until(at("12:00") + 5s)
    toggle_break(1)
    wait(5s)
    set_peer("phones", :ok)
    is_restarted = each(false, true)
    if is_restarted { worker.signal(:kill) }
    wait(30s)
    if is_restarted { _ = start_worker() }
    wait(10s)
    expect Peers.changes == ["400>202", "400>203"]
  })
}

test "someone who gets a number back as cover only has it as cover" {
  var roster = hospital()
  roster.staff[0].standby = [period("12:00", "12:05")]
  just_before_noon(roster, worker => {
    Peers.answer("202", "accepted")
    wait_until(at("12:01"))
    toggle_break(1)
    wait(10s)
    if each(false, true) {
      worker.signal(:kill)
      _ = start_worker()
      wait(10s)
    }

    expect Peers.last_message("201", "400") == "You have Porter (400) as cover."

    // It has to stay that way while the number is on its way elsewhere.
    Peers.faults = each<List<Fault>>([], [Fault { failure: :refused }])
    wait_until(at("12:05") + 10s)
    Peers.faults = []
    wait(5s)
    expect Peers.changes == ["400>202", "400>201", "400>203"]
  })
}

test "cover whose own shift has passed while the worker was stopped still overruns" {
  var roster = hospital()
  roster.roles[0].shifts = [
    shift("Ann", "08:00", "12:00"),
    shift("Cy", "12:05", "12:20"),
    shift("Bob", "12:20", "20:00"),
  ]
  just_before_noon(roster, worker => {
    Peers.answer("203", "accepted")
    wait_until(at("12:01"))
    expect Peers.last_message("203", "400") == "You have Porter (400) as cover."
    worker.signal(:kill)
    move_clock(20m)
    _ = start_worker()
    wait(10s)
    expect Peers.last_message("203", "400").contains("for a few more minutes")
  })
}

// Bob has a swap from noon, but he's on a break, and there's no cover. The overrun is a minute.
fn with_swap_at_noon() -> Roster {
  var roster = Roster { ..hospital(), overrun_minutes: 1 }
  roster.staff[1].breaks = [period("11:00", "13:00")]
  roster.staff[2].standby = []
  roster.roles[0].shifts = [shift("Ann", "08:00", "20:00")]
  roster.roles[0].swaps = [swap_to("Bob", "12:00", "14:00")]
  roster
}

// Says whether Ann keeps the number until about this time, and it then goes to the switchboard.
fn leaves_ann_at(time: Moment) -> Bool {
  wait_until(time - 1s)
  Peers.changes.is_empty() and becomes_true(9s, () => Peers.changes == ["400>100"])
}

test "a swap that's accepted late leaves a whole overrun, and a restart doesn't lengthen it" {
  just_before_noon(with_swap_at_noon(), worker => {
    accepted_at = at("12:00") + each(35s, 70s)
    wait_until(accepted_at)
    Peers.answer("202", "accepted")
    if each(false, true) {
      wait(20s)
      worker.signal(:term)
      wait(10s)
      _ = start_worker()
    }

    expect leaves_ann_at(accepted_at + 1m)
  })
}

test "an overrun runs from when a swap began, whatever made it late" {
  var roster = with_swap_at_noon()
  cause = each("no room", "a broken roster", "a stop", "a late entry")
  if cause == "no room" { roster.staff[1].max_roles = 0 }
  if cause == "a late entry" { roster.roles[0].swaps = [] }
  just_before_noon(roster, worker => {
    if cause == "a broken roster" { write_file("roster.json", "") }
    Peers.accepting = ["202"]
    if cause != "a late entry" { Peers.answer("202", "accepted") }
    wait(10s)
    if cause == "a stop" { worker.signal(:kill) }

    began = at("12:00") + each(35s, 70s)
    wait_until(began)
    edit_roster(mended => {
      mended.staff[1].max_roles = 1
      mended.roles[0].swaps = with_swap_at_noon().roles[0].swaps
    })

    if cause == "a stop" { _ = start_worker() }
    expect leaves_ann_at(began + 1m)
  })
}
