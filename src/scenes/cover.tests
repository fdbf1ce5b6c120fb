// Who covers when a holder has a break or loses their handset, and how cover keeps a number.
import server/scenarios {
  Behavior, Peers, becomes_true, power_loss, set_disk_fault, set_peer_behavior, wait, write_file,
}
import ../roster { Person, Role, Roster }
import ../samples { all_day_role, hospital, period, shift }
import ./fake_phones { FakePhones }
import ./scene {
  edit_roster, in_hospital, skip_to, soon, start_morning, start_shifts, start_worker, stays,
}

with scenarios
with Peers = FakePhones {}

test "a dead battery moves a number on, and a short loss of signal doesn't" {
  in_hospital(() => {
    worker = start_worker()
    expect soon("203 100")
    Peers.switch_off("203")
    wait(6s)
    Peers.reachable.push("203")
    expect stays("203 100")

    Peers.switch_off("203")
    expect soon("100 100")
    Peers.reachable.push("203")
    expect soon("203 100")

    worker.signal(:term)
    expect worker.wait_for_exit(1s) == 0 and not worker.stderr().contains("warning")
    expect Peers.changes == ["400>203", "401>100", "400>100", "400>203"]
  })
}

test "a break that's added to the roster is covered" {
  in_hospital(() => {
    _ = start_morning()
    edit_roster(changed => changed.staff[0].breaks = [period("09:00", "09:30")])
    expect soon("203 204")
    skip_to("09:30")
    expect soon("201 204")
  })
}

test "prompts that hang don't hold up cover" {
  in_hospital(() => {
    _ = start_morning()
    set_peer_behavior("phones", Behavior { path: "/prompts", response: :stall })
    Peers.switch_off("201")
    expect becomes_true(13s, () => Peers.duty_lines() == "203 204")
  })
}

// Bob and Cy are both on standby, and nobody has accepted a shift. Bob is tried first as cover.
fn with_two_on_standby() -> Roster {
  var roster = hospital()
  roster.staff[1].standby = [period("08:00", "20:00")]
  roster
}

test "someone who's struck off doesn't cover, though they had a shift before" {
  var roster = with_two_on_standby()
  roster.roles[0].shifts[1] = shift("Bob", "01:00", "08:00")
  in_hospital(roster, () => {
    worker = start_morning()
    is_restarted = each(false, true)
    if is_restarted { worker.signal(:kill) }
    edit_roster(changed => {
      changed.roles[0].qualified = ["Ann", "Cy"]
      if each(false, true) { _ = changed.staff.remove(1) }
    })

    if is_restarted { _ = start_worker() }

    Peers.switch_off("201")
    expect soon("203 204") and stays("203 204")
  })
}

test "cover that's changed by hand is changed back, whichever of the two is tried first" {
  in_hospital(with_two_on_standby(), () => {
    (cover, other) = each(("202", "203"), ("203", "202"))
    Peers.forward_by_hand("400", cover)
    _ = start_worker()
    expect soon("{cover} 100") and stays("{cover} 100")
    Peers.forward_by_hand("400", each(other, "205", "100"))
    expect soon("{cover} 100") and stays("{cover} 100")
  })
}

test "cover that's changed by hand while the worker is stopped is changed back" {
  in_hospital(with_two_on_standby(), () => {
    Peers.forward_by_hand("400", "203")
    _ = start_worker()
    expect soon("203 100") and stays("203 100")
    power_loss()
    Peers.forward_by_hand("400", "202")
    _ = start_worker()
    expect soon("203 100")
  })
}

test "a stop saves where the numbers are, so the same cover is kept after it" {
  in_hospital(with_two_on_standby(), () => {
    worker = start_worker()
    expect soon("202 100") and stays("202 100")
    set_disk_fault(:full)
    Peers.switch_off("202")
    expect soon("203 100")
    wait(3s)
    set_disk_fault(:ok)
    worker.signal(:term)
    expect worker.wait_for_exit(1s) == 0

    Peers.reachable.push("202")
    _ = start_worker()
    expect stays("203 100")
  })
}

test "the worker starts without its placements if they're damaged, and keeps the cover it finds" {
  in_hospital(with_two_on_standby(), () => {
    write_file("state/placements.json", "[")
    Peers.forward_by_hand("400", "203")
    worker = start_worker()
    expect soon("203 100") and stays("203 100")
    expect worker.stderr().contains("warning: starting without")
  })
}

// Bob is the only cover for the more important role. Cy can only be a porter.
fn with_scarce_cover() -> Roster {
  all_day = period("08:00", "20:00")
  Roster {
    switchboard: "100",
    staff: [
      Person { name: "Ann", handset: "201" },
      Person { name: "Bob", handset: "202", standby: [all_day] },
      Person { name: "Cy", handset: "203", standby: [all_day] },
      Person { name: "Di", handset: "204", breaks: [period("10:00", "11:00")] },
    ],
    roles: [
      all_day_role("Cardiac arrest", "400", "Ann", ["Ann", "Bob"]),
      all_day_role("Porter", "401", "Di", ["Di", "Bob", "Cy"]),
    ],
  }
}

test "a more important role takes its only cover from a lesser one" {
  in_hospital(with_scarce_cover(), () => {
    (other_cover, in_the_end) = each(("203", "203"), ("100", "202"))
    if other_cover == "100" { Peers.switch_off("203") }
    _ = start_shifts("201", "204")
    skip_to("10:00")
    expect soon("201 202")

    Peers.changes.clear()
    Peers.switch_off("201")
    expect soon("202 {other_cover}") and stays("202 {other_cover}")
    expect Peers.changes == ["401>{other_cover}", "400>202"]
    Peers.reachable.push("201")
    expect soon("201 {in_the_end}") and stays("201 {in_the_end}")
  })
}

test "when two roles take cover at once, each gets the person who was freed for it" {
  var roster = with_scarce_cover()
  roster.staff[0].breaks = roster.staff[3].breaks
  roster.roles = [
    all_day_role("Cardiac arrest", "400", "Ann", ["Ann", "Cy", "Bob"]),
    all_day_role("Porter", "401", "Di", ["Di", "Cy"]),
    Role { name: "Linen", number: "402", qualified: ["Cy"] },
    Role { name: "Post", number: "403", qualified: ["Bob"] },
  ]

  in_hospital(roster, () => {
    _ = start_shifts("201", "204")
    expect stays("201 204") and Peers.forwards["402"] == "203" and Peers.forwards["403"] == "202"
    skip_to("10:00")
    expect soon("202 203") and stays("202 203")
  })
}
