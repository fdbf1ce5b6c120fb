// The messages that tell people which numbers they have.
import server/scenarios {
  Behavior, Peers, power_loss, set_disk_fault, set_peer, set_peer_behavior, wait,
}
import ../samples { hospital, period }
import ./fake_phones { FakePhones }
import ./scene {
  are_sent, edit_roster, in_hospital, is_asked, save_roster, soon, start_morning,
  start_quiet_morning, start_worker, stays,
}

with scenarios
with Peers = FakePhones {}

test "people are told when they get a number and when it leaves them, even after an outage" {
  in_hospital(() => {
    _ = start_morning()
    wait(5s)
    expect Peers.messages.has("201: You have Porter (400) for your shift.")
    Peers.messages.clear()

    set_peer_behavior("phones", Behavior { path: "/messages", response: :status(503) })
    edit_roster(changed => changed.staff[0].breaks = [period("09:00", "09:30")])
    expect soon("203 204") and stays("203 204")
    set_peer("phones", :ok)
    wait(20s)
    expect Peers.messages.sorted()
      == ["201: You no longer have Porter (400).", "203: You have Porter (400) as cover."]
  })
}

test "nobody is told of a change that didn't read back" {
  in_hospital(() => {
    _ = start_morning()
    wait(5s)
    Peers.messages.clear()
    Peers.ignored_number = "400"
    edit_roster(changed => changed.staff[0].breaks = [period("09:00", "09:30")])
    wait(20s)
    expect Peers.messages.is_empty()
  })
}

test "someone whose break began while the worker was stopped is told that the number has gone" {
  in_hospital(() => {
    is_disk_full = each(false, true)
    worker = start_worker()
    expect is_asked("201") and is_asked("204")
    if is_disk_full { set_disk_fault(:full) }
    for handset in ["201", "204"] { Peers.answer(handset, "accepted") }
    expect soon("201 204") and stays("201 204")

    worker.signal(:kill)
    set_disk_fault(:ok)
    Peers.messages.clear()
    edit_roster(changed => changed.staff[0].breaks = [period("09:00", "09:30")])
    _ = start_worker()
    expect are_sent([
      "201: You no longer have Porter (400).",
      "203: You have Porter (400) as cover.",
      "204: You have Pharmacist (401) for your shift.",
    ])
  })
}

test "a message that was still owed at a power cut is sent after it" {
  in_hospital(() => {
    _ = start_quiet_morning()
    set_peer_behavior("phones", Behavior { path: "/messages", response: :status(503) })
    Peers.switch_off("201")
    expect soon("203 204") and stays("203 204")

    power_loss()
    set_peer("phones", :ok)
    _ = start_worker()
    wait(20s)
    expect Peers.messages.has("201: You no longer have Porter (400).")
  })
}

test "someone who keeps a role that's renamed isn't told that it has gone" {
  in_hospital(() => {
    _ = start_worker()
    expect are_sent(["203: You have Porter (400) as cover."])
    Peers.messages.clear()
    edit_roster(changed => changed.roles[0].name = "Night porter")
    expect are_sent(["203: You have Night porter (400) as cover."])
  })
}

test "someone who's given a number by hand is told if it can't be changed back" {
  in_hospital(() => {
    _ = start_quiet_morning()
    Peers.forward_by_hand("400", "205")
    expect are_sent([])

    Peers.ignored_number = "400"
    Peers.forward_by_hand("400", "205")
    expect are_sent([
      "201: You no longer have Porter (400).",
      "205: You have Porter (400) for now, as its calls are forwarded to you.",
    ])
  })
}

// Cy covers for a moment, and only hears that he has the number after hearing that it has gone.
fn cover_for_ann_with_late_messages() {
  set_peer_behavior("phones", Behavior { path: "/messages", response: :late(25s) })
  edit_roster(changed => changed.staff[0].breaks = [period("09:00", "09:30")])
  expect soon("203 204")
  wait(3s)
  set_peer("phones", :ok)
  save_roster(hospital())
  wait(40s)
  expect Peers.last_message("203", "400") == "You have Porter (400) as cover."
}

test "a message that arrives after a newer one isn't left as the last word" {
  in_hospital(() => {
    _ = start_quiet_morning()
    cover_for_ann_with_late_messages()
    wait(30s)
    expect Peers.last_message("201", "400") == "You have Porter (400) for your shift."
    expect Peers.last_message("203", "400") == "You no longer have Porter (400)."
  })
}

test "a restart doesn't forget someone whose last message came late" {
  in_hospital(() => {
    _ = start_quiet_morning()
    cover_for_ann_with_late_messages()
    power_loss()
    _ = start_worker()
    wait(10s)
    expect Peers.last_message("203", "400") == "You no longer have Porter (400)."
  })
}

test "a message that's on its way at a stop isn't left as the last word" {
  in_hospital(() => {
    worker = start_quiet_morning()
    set_peer_behavior("phones", Behavior { path: "/messages", response: :late(25s) })
    edit_roster(changed => changed.staff[0].breaks = [period("09:00", "09:30")])
    expect soon("203 204")
    wait(each(3s, 10s))
    worker.signal(each(:term, :kill))
    wait(1s)

    set_peer("phones", :ok)
    save_roster(hospital())
    _ = start_worker()
    wait(70s)
    expect Peers.last_message("201", "400") == "You have Porter (400) for your shift."
    expect Peers.last_message("203", "400") == "You no longer have Porter (400)."
  })
}

test "a message that got through at a second try isn't repeated" {
  in_hospital(() => {
    set_peer_behavior("phones", Behavior { path: "/messages", response: :status(503) })
    _ = start_worker()
    wait(10s)
    set_peer("phones", :ok)
    wait(70s)
    expect are_sent(["203: You have Porter (400) as cover."])
  })
}
