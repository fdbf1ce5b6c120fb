// A disk that is full, slow or hung, and files that the worker can't start with.
import server/scenarios {
  Peers, becomes_true, power_loss, run_command, set_disk_fault, wait, write_file,
}
import ./fake_phones { FakePhones }
import ./scene {
  holders_of, in_hospital, offer_swap_to_bob, skip_to, soon, start_morning, start_worker, stays,
}

with scenarios
with Peers = FakePhones {}

test "a full disk stops no handover" {
  in_hospital(() => {
    worker = start_morning()
    set_disk_fault(:full)
    Peers.accepting.push("202")
    skip_to("12:00")
    expect soon("202 204") and worker.stderr().contains("warning: can't save the answers")
    set_disk_fault(:ok)
    expect becomes_true(5s, () => worker.stderr().contains("cleared: can't save the answers"))
  })
}

test "a disk that's slow or has hung stops no handover, cover or message" {
  in_hospital(() => {
    worker = start_morning()
    wait(5s)
    set_disk_fault(each(:slow(2m), :stalled("state"), :stalled("roster.json")))
    Peers.accepting.push("202")
    skip_to("12:00")
    expect soon("202 204")
    Peers.switch_off("202")
    expect soon("203 204") and stays("203 204")
    expect Peers.last_message("203", "400") == "You have Porter (400) as cover."
    expect worker.stderr().contains("the disk hasn't answered")

    // What was held up is written in the end, so a restart doesn't ask Bob again.
    set_disk_fault(:ok)
    wait(5m)
    expect holders_of("400").last_items(2) == ["Bob (202), shift", "Cy (203), cover"]
    power_loss()
    Peers.accepting = []
    Peers.reachable.push("202")
    _ = start_worker()
    expect soon("202 204")
  })
}

test "an answer that couldn't be saved is found again after a power cut" {
  in_hospital(() => {
    _ = start_morning()
    offer_swap_to_bob()
    set_disk_fault(:full)
    Peers.answer("202", "accepted")
    expect soon("202 204") and stays("202 204")

    power_loss()
    set_disk_fault(:ok)
    _ = start_worker()
    expect stays("202 204")
  })
}

test "the worker won't start beside another, or with a damaged file" {
  in_hospital(() => {
    worker = start_morning()
    second = run_command("run roster.json state")
    expect second.exit_code == 1 and second.stderr.contains("another worker is using")

    worker.signal(:kill)
    write_file(each("roster.json", "state/handovers.json"), "[")
    expect run_command("run roster.json state").exit_code == 1
  })
}
