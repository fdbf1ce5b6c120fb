// A disk that is full, slow or hung, and files that the worker can't start with.
import json
import server/scenarios {
  Peers, becomes_true, power_loss, read_file, run_command, set_disk_fault, wait, write_file,
}
import ../samples { at, swap_to }
import ./fake_phones { FakePhones, Fault }
import ./scene {
  edit_roster, holders_of, in_hospital, offer_swap_to_bob, skip_to, soon, start_morning,
  start_worker, stays, wait_until,
}

with scenarios
with Peers = FakePhones {}

test "a full disk stops no handover" {
  in_hospital(() => {
    worker = start_morning()
    set_disk_fault(:full)
    Peers.accepting.push("202")
    skip_to("12:00")
    expect soon("202 204") and worker.stderr().contains("warning: can't save the answers")
    set_disk_fault(:ok)
    expect becomes_true(5s, () => worker.stderr().contains("cleared: can't save the answers"))
  })
}

test "a disk that's slow or has hung stops no handover, cover or message" {
  in_hospital(() => {
    worker = start_morning()
    wait(5s)
    set_disk_fault(each(:slow(2m), :stalled("state"), :stalled("roster.json")))
    Peers.accepting.push("202")
    skip_to("12:00")
    expect soon("202 204")
    Peers.switch_off("202")
    expect soon("203 204") and stays("203 204")
    expect Peers.last_message("203", "400") == "You have Porter (400) as cover."
    expect worker.stderr().contains("the disk hasn't answered")

    // What was held up is written in the end, so a restart doesn't ask Bob again.
    set_disk_fault(:ok)
    wait(5m)
    expect holders_of("400").last_items(2) == ["Bob (202), shift", "Cy (203), cover"]
    power_loss()
    Peers.accepting = []
    Peers.reachable.push("202")
    _ = start_worker()
    expect soon("202 204")
  })
}

test "an answer that couldn't be saved is found again after a power cut" {
  in_hospital(() => {
    _ = start_morning()
    offer_swap_to_bob()
    set_disk_fault(:full)
    Peers.answer("202", "accepted")
    expect soon("202 204") and stays("202 204")

    power_loss()
    set_disk_fault(:ok)
    _ = start_worker()
    expect stays("202 204")
  })
}

test "the worker won't start beside another, or with a damaged file" {
  in_hospital(() => {
    worker = start_morning()
    second = run_command("run roster.json state")
    expect second.exit_code == 1 and second.stderr.contains("another worker is using")

    worker.signal(:kill)
    write_file(each("roster.json", "state/handovers.json"), "[")
    expect run_command("run roster.json state").exit_code == 1
  })
}

// The code's names for these fields may change, but an older or a newer release has to read them.
test "the files in STATE keep their names for swaps, and for a change that may yet be made" {
  in_hospital(() => {
    worker = start_morning()
    Peers.accepting = ["202", "203"]
    Peers.faults = [Fault { number: "400", failure: :refused }]
    edit_roster(changed => {
      changed.roles[0].swaps = [swap_to("Bob", "09:01", "09:05"), swap_to("Cy", "09:05", "09:30")]
    })

    wait_until(at("09:02"))
    worker.signal(:term)
    expect worker.wait_for_exit(1s) == 0

    answers = json.parse(read_file("state/handovers.json") else "")
    expect answers.at("handbacks").item(0).at("at").text() == "{at("09:05")}"
    expect answers.at("handbacks").item(0).at("began").text().starts_with("2027-03-01T09:01:00")
    expect answers.at("beginnings").item(0).at("at").text() == "{at("09:05")}"
    expect answers.at("beginnings").item(0).at("end").text() == "{at("09:30")}"

    placements = json.parse(read_file("state/placements.json") else "")
    expect placements.at("lines").at("400").text() == "201"
    expect placements.at("wanted").at("400").text() == "202"
    expect placements.at("strays").item(0).at("to").text() == "202"
  })
}
