// These tests run the real main on a simulated disk, network and clock.
import json
import server/scenarios {
  HostProcess, Peers, becomes_true, consistently, peer_address, run_command, set_peer,
  start_command, wait, write_file,
}
import ./fake_phones { FakePhones }
import ./roster { Roster }
import ./samples { hospital }

with scenarios
with Peers = FakePhones {}

fn in_hospital(sample: Roster = hospital(), scene: fn()) {
  scenarios.run(
    main,
    autostart: false,
    settings: ["PHONES_URL={peer_address("phones")}", "PHONES_TOKEN=secret"],
    files: [("roster.json", json.encode(sample))],
    scene,
  )
}

fn start_worker() -> HostProcess { start_command("run roster.json") }

// Says whether the porter's number and the pharmacist's soon go to these lines.
fn soon(lines: Str) -> Bool { becomes_true(20s, () => Peers.duty_lines() == lines) }

fn stays(lines: Str) -> Bool { consistently(20s, () => Peers.duty_lines() == lines) }

test "check says whether a roster can be used" {
  in_hospital(() => {
    expect run_command("check roster.json").stdout
      == "The roster is valid, with 2 roles and 5 people.\n"
    expect run_command("check missing.json").exit_code == 1

    write_file("roster.json", json.encode(hospital()).replace("202", "201"))
    refused = run_command("check roster.json")
    expect refused.exit_code == 1 and refused.stderr == "dutyphone: the number 201 is used twice\n"
  })
}

test "a dead battery moves a number on, and a short loss of signal doesn't" {
  in_hospital(() => {
    worker = start_worker()
    expect soon("203 100")
    Peers.switch_off("203")
    wait(6s)
    Peers.reachable.push("203")
    expect stays("203 100")

    Peers.switch_off("203")
    expect soon("100 100")
    Peers.reachable.push("203")
    expect soon("203 100")

    worker.signal(:term)
    expect worker.wait_for_exit(1s) == 0 and not worker.stderr().contains("warning")
    expect Peers.changes == ["400>203", "401>100", "400>100", "400>203"]
  })
}

test "forwarding that's changed by hand is put right, without making a loop" {
  in_hospital(() => {
    worker = start_worker()
    expect soon("203 100")
    Peers.forward_by_hand("401", "205")
    expect soon("203 100")
    Peers.forward_by_hand("203", "400")
    expect soon("100 100")

    Peers.forwards.swap_remove("203")
    expect soon("203 100")
    Peers.forward_by_hand("100", "400")
    Peers.switch_off("203")
    expect stays("203 100")
    expect worker.stderr().contains("400 should be forwarded to 100, but goes to 203")
  })
}

test "a change that doesn't read back is reported once, and holds up no other number" {
  in_hospital(() => {
    Peers.ignored_number = "400"
    worker = start_worker()
    expect soon("- 100") and stays("- 100")
    expect worker.stderr()
        .count("warning: number 400 should be forwarded to 203, but goes to nowhere")
      == 1

    Peers.ignored_number = ""
    expect soon("203 100")
    expect becomes_true(
      1s,
      () => worker.stderr().contains("cleared: number 400 should be forwarded"),
    )
  })
}

test "an outage of the phone system moves nothing" {
  in_hospital(() => {
    worker = start_worker()
    expect soon("203 100")
    set_peer("phones", each(:down, :stall, :status(500)))
    wait(30s)
    set_peer("phones", :ok)
    expect stays("203 100") and Peers.changes.size == 2
    expect worker.stderr().contains("warning: can't poll the handsets")
  })
}
