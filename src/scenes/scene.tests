// What the scenes share. Each runs the real main on a simulated disk, network and clock, with
// FakePhones as its phone system.
import json
import server/scenarios {
  HostProcess, Peers, becomes_true, consistently, move_clock, peer_address, run_command,
  start_command, wait, write_file,
}
import ../main
import ../roster { Roster }
import ../samples { at, holder_in, hospital, swap_to }
import ./fake_phones { FakePhones }

with scenarios
with Peers = FakePhones {}

// Runs the scene from 09:00, with this roster in roster.json. The worker isn't started.
pub fn in_hospital(sample: Roster = hospital(), scene: fn()) {
  Peers.roster = sample
  scenarios.run(
    main.main,
    autostart: false,
    settings: ["PHONES_URL={peer_address("phones")}", "PHONES_TOKEN=secret"],
    files: [("roster.json", json.encode(sample))],
    scene,
  )
}

pub fn start_worker() -> HostProcess { start_command("run roster.json state") }

// The fake phone system judges each change by this roster from now on.
pub fn save_roster(roster: Roster) {
  write_file("roster.json", json.encode(roster))
  Peers.roster = roster
}

// Changes the roster that was last saved.
pub fn edit_roster(change: fn(edit Roster)) {
  var changed = copy Peers.roster
  change(edit changed)
  save_roster(changed)
}

// Sets the clock to this time of the same day, less `ahead`. No time passes for the worker.
pub fn skip_to(clock: Str, ahead: Duration = 0s) {
  today = Clock.now().round_down(24h)
  move_clock(today + (at(clock) - at("00:00")) - ahead - Clock.now())
}

pub fn wait_until(time: Moment) { wait(time - Clock.now()) }

pub fn is_asked(handset: Text) -> Bool { becomes_true(10s, () => Peers.question_on(handset) != "") }

// Says whether the porter's number and the pharmacist's soon go to these lines.
pub fn soon(lines: Str) -> Bool { becomes_true(20s, () => Peers.duty_lines() == lines) }

pub fn stays(lines: Str) -> Bool { consistently(20s, () => Peers.duty_lines() == lines) }

pub fn soon_rings(number: Text, line: Text) -> Bool {
  becomes_true(20s, () => Peers.forwards.get(number) == line)
}

// Waits, and says whether just these messages have been shown, in any order.
pub fn are_sent(messages: [Text]) -> Bool {
  wait(20s)
  Peers.messages.sorted() == messages
}

// Returns who the timeline says has held the number, row by row.
pub fn holders_of(number: Str, options: Str = "") -> List<Text> {
  shown = run_command("timeline state --number {number} {options}")
  expect shown.exit_code == 0
  shown.stdout.lines()[1..].map(row => holder_in(row))
}

// ## Ways for a scene to begin

// Starts the worker, and has Ann and Dee accept their shifts.
pub fn start_morning() -> HostProcess {
  Peers.accepting = ["201", "204"]
  worker = start_worker()
  expect soon("201 204")
  worker
}

// Starts the worker, and has these two accept their shifts but nothing after that.
pub fn start_shifts(porter: Text, other: Text) -> HostProcess {
  Peers.accepting = [porter, other]
  worker = start_worker()
  expect soon("{porter} {other}")
  Peers.accepting = []
  worker
}

pub fn offer_swap_to_bob() {
  edit_roster(changed => changed.roles[0].swaps = [swap_to("Bob", "09:00", "10:00")])
  expect is_asked("202")
}

// Starts the morning, and forgets the messages that Ann and Dee get for it.
pub fn start_quiet_morning() -> HostProcess {
  worker = start_morning()
  wait(5s)
  Peers.messages.clear()
  worker
}
