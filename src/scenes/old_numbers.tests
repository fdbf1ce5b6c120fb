// Numbers that leave the roster.
import server/scenarios { Behavior, Peers, power_loss, set_peer, set_peer_behavior, wait }
import ../samples { hospital, period }
import ./fake_phones { FakePhones }
import ./scene {
  are_sent, edit_roster, in_hospital, save_roster, soon, start_quiet_morning, start_worker, stays,
}

with scenarios
with Peers = FakePhones {}

fn renumber_porter() { edit_roster(changed => changed.roles[0].number = "450") }

test "a number that leaves the roster goes to the switchboard, and is then left alone" {
  in_hospital(() => {
    worker = start_quiet_morning()
    is_restarted = each(false, true)
    if is_restarted { worker.signal(:kill) }
    renumber_porter()
    if is_restarted { _ = start_worker() }
    expect soon("100 204") and stays("100 204") and Peers.forwards["450"] == "201"
    expect Peers.last_message("201", "400") == "You no longer have Porter (400)."

    by_hand = each("999", "201")
    Peers.forward_by_hand("400", by_hand)
    expect stays("{by_hand} 204")
    power_loss()
    _ = start_worker()
    expect stays("{by_hand} 204")
  })
}

test "a number that leaves the roster stays if it was moved by hand, or is now another line" {
  in_hospital(() => {
    worker = start_quiet_morning()
    worker.signal(:kill)
    reason = each(0..3)
    if reason == 0 { Peers.forward_by_hand("400", "203") }
    edit_roster(changed => {
      changed.roles[0].number = "450"
      if reason == 1 { changed.staff[4].handset = "400" }
      if reason == 2 { changed.switchboard = "400" }
    })

    lines = Peers.duty_lines()
    restarted = start_worker()
    expect stays(lines) and not restarted.stderr().contains("warning")
  })
}

test "a number that leaves the roster waits, with a warning, while its move would make a loop" {
  in_hospital(() => {
    worker = start_quiet_morning()
    Peers.forward_by_hand("100", "400")
    renumber_porter()
    expect stays("201 204") and Peers.forwards["450"] == "201"
    expect worker.stderr().count("warning: number 400 has left the roster") == 1

    if each(false, true) {
      power_loss()
      _ = start_worker()
    }

    Peers.forward_by_hand("100", "555")
    expect soon("100 204")
  })
}

test "a number that leaves the roster after a stop goes even if its last move wasn't read back" {
  in_hospital(() => {
    worker = start_quiet_morning()
    set_peer_behavior("phones", Behavior { path: "/forwards/400", response: :late(20s) })
    edit_roster(changed => changed.staff[0].breaks = [period("09:00", "09:30")])
    wait(6s)
    worker.signal(each(:term, :kill))
    expect Peers.duty_lines() == "201 204" and soon("203 204")

    set_peer("phones", :ok)
    save_roster(hospital())
    renumber_porter()
    _ = start_worker()
    expect soon("100 204")
  })
}

test "a number that leaves the roster is only said to have gone once it stops ringing there" {
  in_hospital(() => {
    _ = start_quiet_morning()
    Peers.ignored_number = "400"
    renumber_porter()
    expect are_sent(["201: You have Porter (450) for your shift."])

    Peers.messages.clear()
    Peers.forward_by_hand("400", "450")
    expect are_sent([])
    Peers.forward_by_hand("400", "100")
    expect are_sent(["201: You no longer have Porter (400)."])
  })
}
