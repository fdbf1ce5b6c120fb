// A phone system that fails, or whose forwarding other people change.
import random
import server/scenarios { Peers, becomes_true, power_loss, set_peer, wait }
import ../roster { Number }
import ../samples { hospital, period }
import ./fake_phones { FakePhones }
import ./scene { in_hospital, skip_to, soon, start_morning, start_worker, stays }

with scenarios
with Peers = FakePhones {}

test "forwarding that's changed by hand is put right, without making a loop" {
  in_hospital(() => {
    worker = start_worker()
    expect soon("203 100")
    Peers.forward_by_hand("401", "205")
    expect soon("203 100")
    Peers.forward_by_hand("203", "400")
    expect soon("100 100")

    Peers.forwards.swap_remove("203")
    expect soon("203 100")
    Peers.forward_by_hand("100", "400")
    Peers.switch_off("203")
    expect stays("203 100")
    expect worker.stderr().contains("400 should be forwarded to 100, but goes to 203")
  })
}

test "a change that doesn't read back is reported once, and holds up no other number" {
  in_hospital(() => {
    Peers.ignored_number = "400"
    worker = start_worker()
    expect soon("- 100") and stays("- 100")
    expect worker.stderr()
        .count("warning: number 400 should be forwarded to 203, but goes to nowhere")
      == 1

    Peers.ignored_number = ""
    expect soon("203 100")
    expect becomes_true(
      1s,
      () => worker.stderr().contains("cleared: number 400 should be forwarded"),
    )
  })
}

test "an outage of the phone system moves nothing" {
  in_hospital(() => {
    worker = start_worker()
    expect soon("203 100")
    set_peer("phones", each(:down, :stall, :status(500)))
    wait(30s)
    set_peer("phones", :ok)
    expect stays("203 100") and Peers.changes.size == 2
    expect worker.stderr().contains("warning: can't poll the handsets")
  })
}

test "late changes break no rule while batteries fail and people forward their own handsets" (
  seed: u8,
) {
  in_hospital(() => {
    _ = start_morning()
    set_peer("phones", :flaky(30))
    var rng = random.new(seed)
    for _ in 0..6 {
      Peers.reachable = List<Text>.filled_by(5, i => "20{i + 1}").filter(_ => rng.below(3) > 0)
      Peers.forward_by_hand("20{rng.below(4) + 1}", "40{rng.below(2)}")
      wait(7s)
      Peers.forwards.retain((line, _) => line.starts_with("4"))
      Peers.revision += 1
      wait(7s)
    }

    set_peer("phones", :ok)
    Peers.reachable = ["201", "204"]
    wait(30s)  // The worker may be in a call that hangs, and then needs five polls to catch up.
    expect stays("201 204")
  })
}

test "a change by hand neither ends an overrun nor begins one" {
  in_hospital(() => {
    _ = start_morning()
    skip_to("12:01")
    Peers.forward_by_hand("400", "203")
    expect soon("201 204")

    Peers.switch_off("201")
    expect soon("203 204")
    Peers.reachable.push("201")
    expect stays("203 204")
    Peers.forward_by_hand("400", "201")
    expect soon("203 204")
  })
}

test "a number that waits at the switchboard for a refused handset doesn't go back as an overrun" {
  (has_cover, fallback, line) =
    each<(Bool, Number?, Text)>((true, none, "203"), (false, "555", "555"), (false, none, "100"))

  var roster = hospital()
  roster.staff[1].breaks = [period("12:01", "12:30")]
  roster.roles[0].fallback = fallback
  if not has_cover { roster.staff[2].standby = [] }
  in_hospital(roster, () => {
    _ = start_morning()
    Peers.accepting.push("202")
    Peers.refuse("202")
    skip_to("12:00")
    expect soon("100 204") and stays("100 204")

    is_restarted = each(false, true)
    if is_restarted { power_loss() }
    skip_to("12:01")
    if is_restarted { _ = start_worker() }
    expect soon("{line} 204") and stays("{line} 204")
    expect Peers.last_message("201", "400") == "You no longer have Porter (400)."
  })
}
