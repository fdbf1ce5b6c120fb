// What a running worker records in the timeline.
import json
import server/scenarios { Peers, read_file, run_command, set_disk_fault, wait }
import ../samples { holder_in, period }
import ./fake_phones { FakePhones }
import ./scene {
  edit_roster, holders_of, in_hospital, skip_to, soon, start_morning, start_worker, stays,
}

with scenarios
with Peers = FakePhones {}

test "the timeline is written as JSON lines, with nothing lost to a full disk or a stop" {
  in_hospital(() => {
    worker = start_morning()
    set_disk_fault(:full)
    Peers.switch_off("201")
    expect soon("203 204") and stays("203 204")
    set_disk_fault(:ok)
    worker.signal(:term)
    expect worker.wait_for_exit(1s) == 0

    lines = (read_file("state/timeline.jsonl") else "").lines().map(line => json.parse(line))
    expect lines.map(line => line.at("event").text()).join(" ")
      == "resumed held held held held held held held checked"
    expect lines[7].at("holder").json()
      == `{"kind":"person","name":"Cy","handset":"203","reason":"cover"}`
  })
}

test "the timeline shows what the phone system did, and when nobody was watching" {
  in_hospital(() => {
    expect run_command("timeline state").exit_code == 1
    worker = start_morning()
    Peers.ignored_number = "400"
    Peers.switch_off("201")
    wait(20s)

    worker.signal(:kill)
    Peers.forward_by_hand("400", "205")
    skip_to("10:00")
    _ = start_worker()
    wait(70s)
    expect holders_of("400", "--at 2027-03-01T10:30:00+01:00") == ["unknown"]
    expect holders_of("400") == [
      "not forwarded",
      "Cy (203), cover",
      "Ann (201), shift",
      "Ann (201), unplanned",
      "unknown",
      "Eve (205), unplanned",
    ]
  })
}

test "whatever fails as a break begins, people are told and the timeline has one holder at a time" {
  set_time_limit(120s)
  in_hospital(() => {
    worker = start_morning()
    wait(5s)
    edit_roster(changed => changed.staff[0].breaks = [period("09:00", "20:00")])
    (date, steady) = (Clock.now(), Clock.monotonic())
    simulate(() => wait(6s))
    if worker.exit_code() is not none { _ = start_worker() }

    wait(30s)
    expect Peers.duty_lines() == "203 204"
    expect Peers.last_message("201", "400") == "You no longer have Porter (400)."
    expect Peers.last_message("203", "400") == "You have Porter (400) as cover."

    table = run_command("timeline state --number 400").stdout
    holders = table.lines().map(row => holder_in(row))
    expect holders.has("Ann (201), shift")
      and holders.count(holder => holder == "Cy (203), cover") >= 2

    // If the clock was put back, some times came twice, and have a row for each.
    if Clock.now() - date > Clock.monotonic() - steady - 1ms {
      expect table.words().filter(word => word.ends_with("Z")).is_sorted()
      expect holders.last() == "Cy (203), cover"
    }
  })
}
