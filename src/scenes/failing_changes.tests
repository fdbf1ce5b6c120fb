// These tests run the real main against a phone system on which some changes keep failing.
import random { Rng }
import server/scenarios { HostProcess, Peers, becomes_true, consistently, wait }
import ../roster { Period, Person, Role, Roster, Shift }
import ../samples { at, shift }
import ./fake_phones { Failure, FakePhones, Fault }
import ./scene { edit_roster, in_hospital, start_worker }

with scenarios
with Peers = FakePhones {}

// Adds a role whose holder has it until 09:01. The number 4xx begins on the handset 2xx, and passes
// to 3xx if it has a next shift.
fn add_role(edit roster: Roster, has_next_shift: Bool = true) {
  digits = roster.roles.size.zero_pad(2)
  (first, second) = ("First {digits}", "Second {digits}")
  roster.staff.push(Person { name: first, handset: "2{digits}" })
  roster.staff.push(Person { name: second, handset: "3{digits}" })
  var shifts: List<Shift> = [shift(first, "08:00", "09:01")]
  if has_next_shift { shifts.push(shift(second, "09:01", "20:00")) }
  roster.roles.push(Role {
    name: "Role {digits}",
    number: "4{digits}",
    qualified: [first, second],
    shifts,
  })
}

fn changing_shifts(roles: Size) -> Roster {
  var roster = Roster { switchboard: "100", staff: [], roles: [] }
  for _ in 0..roles { add_role(edit roster) }
  roster
}

// Starts the worker at 09:00, and the scene just before 09:01. Everyone accepts what they're asked.
fn before_handover(sample: Roster, scene: fn(HostProcess)) {
  Peers.reachable = sample.staff.map(person => person.handset + "")
  Peers.accepting = Peers.reachable
  in_hospital(sample, () => {
    worker = start_worker()
    wait(59s)
    Peers.changes.clear()
    scene(worker)
  })
}

// Returns where each role's number is forwarded, in the roster's order.
fn lines() -> List<Text> {
  Peers.roster.roles.map(role => Peers.forwards.get(role.number) else "")
}

test "a change that takes the next call down with it holds up no number and no alert" {
  var roster = changing_shifts(3)
  roster.coordinator = "Role 02"
  for role in 1..3 {
    roster.roles[role].shifts = [shift("First 0{role}", "08:00", "20:00")]
  }

  roster.staff[2].breaks = [Period { start: at("09:01") + 25s, end: at("20:00") }]
  before_handover(roster, _ => {
    (failure, retry) = each((Failure.blocks, 30s), (Failure.trips, 7s))
    Peers.faults = [Fault { number: "400", to: "300", failure }]
    expect becomes_true(60s, () => lines()[0] == "100")
    expect becomes_true(at("09:02") + 25s - Clock.now(), () => lines()[1] == "100")
    expect consistently(90s, () => lines() == ["100", "100", "202"])
    expect Peers.open_alerts("202") == ["nobody has Role 00 (400).", "nobody has Role 01 (401)."]

    Peers.faults = []
    expect becomes_true(retry, () => lines()[0] == "300")
  })
}

test "refused handsets hold up no number when the phone system limits its calls" {
  before_handover(changing_shifts(15), _ => {
    refused = each(10, 5)
    handsets = List<Text>.filled_by(15, i => "{300 + i}")
    Peers.calls_per_second = 20
    Peers.faults = handsets[..refused].map(to => Fault { to, failure: :refused })
    expected = List<Text>.filled(refused, "100") + handsets[refused..]
    expect becomes_true(60s, () => lines() == expected)
    expect consistently(20s, () => lines() == expected)

    Peers.faults = []
    expect becomes_true(10s, () => lines() == handsets)
  })
}

// Trying nine changes again takes 19 calls, and so leaves none for a job whose round comes next.
test "changes that are tried again at every round don't shut out the polls of the handsets" {
  before_handover(changing_shifts(10), _ => {
    Peers.calls_per_second = 19
    Peers.faults = List.filled_by(9, i => Fault { to: "{300 + i}", failure: :refused })
    expect becomes_true(60s, () => lines()[9] == "309")
    for _ in 0..25 {
      Peers.switch_off("309")
      expect becomes_true(30s, () => lines()[9] == "100")
      Peers.reachable.push("309")
      expect becomes_true(30s, () => lines()[9] == "309")
    }
  })
}

// Adds roles that nobody follows on, and that fall back on 555.
fn add_shared_fallback(edit roster: Roster, roles: Size) {
  for _ in 0..roles {
    add_role(edit roster, has_next_shift: false)
    roster.roles[roster.roles.size - 1].fallback = "555"
  }
}

test "a fallback that hangs holds up no number, however many share it" {
  var roster = changing_shifts(0)
  sharing: Size = each(12, 60)
  add_shared_fallback(edit roster, sharing)
  add_role(edit roster)
  before_handover(roster, worker => {
    logged = worker.stderr().size
    Peers.faults = [Fault { to: "555", failure: :hangs }]
    wait(30s)
    expect lines() == List<Text>.filled(sharing, "100") + ["{300 + sharing}"]
    expect Peers.changes.size == sharing + 1

    wait(60s)
    log = worker.stderr()[logged..]
    expect log.count("should be forwarded to 555, but goes to 100") == sharing
    expect not log.contains("cleared")
  })
}

test "while forty fallbacks hang, a number still leaves a handset each time that it's lost" {
  var roster = changing_shifts(1)
  add_shared_fallback(edit roster, 40)
  before_handover(roster, _ => {
    Peers.faults = [Fault { to: "555", failure: :hangs }]
    for role in roster.roles[1..] { Peers.forward_by_hand(role.number, "100") }
    wait(10s)
    for _ in 0..2 {
      Peers.switch_off("300")
      wait(20s)
      Peers.reachable.push("300")
      wait(20s)
    }

    Peers.switch_off("300")
    expect becomes_true(30s, () => lines()[0] == "100")
    expect consistently(60s, () => lines()[0] == "100")
    Peers.faults = []
    expect becomes_true(15s, () => lines() == ["100"] + List<Text>.filled(40, "555"))
  })
}

test "a limit on calls sends no number by way of the switchboard" {
  before_handover(changing_shifts(90), _ => {
    Peers.calls_per_second = each(19, 20)
    expect becomes_true(60s, () => lines().all(line => line.starts_with("3")))
    expect Peers.changes.size == 90
  })
}

test "numbers that have left the roster take turns with the rest while they fail" {
  var roster = changing_shifts(3)
  for edit role in roster.roles[..2] { role.shifts = [shift(role.qualified[0], "08:00", "20:00")] }
  before_handover(roster, _ => {
    failure = each(Failure.all)
    Peers.faults = [Fault { number: "400", failure }, Fault { to: "302", failure }]
    edit_roster(changed => changed.roles.remove_range(0, 2))
    expect becomes_true(60s, () => Peers.forwards["401"] == "100" and lines() == ["100"])

    wait(30s)
    mended = Peers.faults.remove(each(0, 1))
    expect becomes_true(60s, () => {
      if mended.to is none { Peers.forwards["400"] == "100" } else { lines() == ["302"] }
    })
  })
}

// ## Drawn faults

// Returns where the role's number should go after 09:01, on a phone system that works.
fn right_line(role: Role) -> Text {
  next = "3{role.number[1..]}"
  if role.shifts.size == 2 and Peers.reachable.has(next) { next } else { role.fallback else "100" }
}

fn would_work(number: Text, to: Text) -> Bool {
  not Peers.faults.any(fault => fault.applies_to(number, to))
}

// Returns the numbers that the phone system would let the worker put somewhere better.
fn held_up() -> List<Text> {
  Peers.roster.roles.filter_map(role => {
    best = try [right_line(role), "100"].first_where(line => would_work(role.number, line))
    if Peers.forwards[role.number] == best { none } else { role.number + "" }
  })
}

fn drawn_roster(edit rng: Rng) -> Roster {
  var roster = Roster { switchboard: "100", overrun_minutes: 0, staff: [], roles: [] }
  for index in 0..rng.below(15) + 2 {
    add_role(edit roster, has_next_shift: rng.below(3) > 0)
    if rng.below(2) == 0 {
      roster.roles[index].fallback = "{555 + rng.below(2) * index}"
    }
  }

  roster
}

// Any of the changes that are due may be refused, and two may fail in any way.
fn drawn_faults(edit rng: Rng) -> List<Fault> {
  var faults = Peers.roster.roles.map(role => {
    Fault { number: role.number + "", to: right_line(role), failure: :refused }
  })

  rng.shuffle(edit faults)
  for edit fault in faults[..2] { fault.failure = Failure.all[rng.below(Failure.all.size)] }
  faults.truncate(rng.below(faults.size) + 1)
  faults
}

test "whichever changes keep failing, every other is made, and each is once it works" (seed: u32) {
  set_time_limit(120s)
  var rng = random.new(seed)
  before_handover(drawn_roster(edit rng), _ => {
    Peers.faults = drawn_faults(edit rng)
    if rng.below(2) == 0 { Peers.calls_per_second = 20 }
    expect becomes_true(60s, () => held_up() == [])

    // The worker has to go on hearing of lost handsets, too.
    wait(1s * rng.below(30))
    Peers.switch_off("{300 + rng.below(Peers.roster.roles.size)}")
    expect becomes_true(60s, () => held_up() == [])

    _ = Peers.faults.remove(rng.below(Peers.faults.size))
    expect becomes_true(90s, () => held_up() == [])
    Peers.faults = []
    expect becomes_true(35s, () => held_up() == [])
  })
}

// Every change to some lines fails, in one way or in several.
fn drawn_failing_lines(edit rng: Rng) -> List<Fault> {
  var failing = Set.of(Peers.roster.roles.map(role => right_line(role))).keys()
  failing.retain(line => line != "100" and rng.below(4) > 0)
  kinds = Failure.all.filter(_ => rng.below(2) == 0) + [Failure.hangs]
  failing.map(to => Fault { to, failure: kinds[rng.below(kinds.size)] })
}

test "however many lines fail, and however slowly, every number leaves its last holder" (
  seed: u32,
) {
  set_time_limit(120s)
  var rng = random.new(seed)
  before_handover(drawn_roster(edit rng), _ => {
    Peers.faults = drawn_failing_lines(edit rng)
    limit = if Peers.faults.any(fault => fault.failure is :blocks) { 45s } else { 25s }
    expect becomes_true(limit, () => lines().all(line => not line.starts_with("2")))

    // The worker can't know that a line fails until it has tried it.
    expect becomes_true(15s + 30s * Peers.faults.size, () => held_up() == [])
    Peers.faults = []
    expect becomes_true(30s, () => held_up() == [])
  })
}

test "a number or a line that keeps failing blocks no other, even if it's the switchboard" (
  seed: u32,
) {
  set_time_limit(120s)
  var rng = random.new(seed)
  before_handover(drawn_roster(edit rng), _ => {
    role = copy Peers.roster.roles[rng.below(Peers.roster.roles.size)]
    failure = Failure.all[rng.below(Failure.all.size)]
    Peers.faults = [
      match rng.below(3) {
        0 => Fault { number: role.number + "", failure }
        1 => Fault { to: right_line(role), failure }
        else => Fault { to: "100", failure }
      },
    ]

    expect becomes_true(if failure is :blocks { 90s } else { 45s }, () => held_up() == [])
    Peers.faults = []
    expect becomes_true(30s, () => held_up() == [])
  })
}
