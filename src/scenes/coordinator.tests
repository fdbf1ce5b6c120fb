// These tests run the real main on a Thursday, in a hospital that has a coordinator.
import server/scenarios {
  Behavior, HostProcess, Peers, becomes_true, move_clock, power_loss, read_file, set_disk_fault,
  set_peer, set_peer_behavior, wait, write_file,
}
import ../roster { Period, Person, Role, Roster, Shift, Swap }
import ../samples
import ./fake_phones { FakePhones }
import ./scene {
  edit_roster, in_hospital, is_asked, save_roster, skip_to, soon_rings, start_worker, wait_until,
}

with scenarios
with Peers = FakePhones {}

fn at(clock: Str) -> Moment { samples.at(clock) + 3 * 24h }

fn period(start: Str, end: Str) -> Period { Period { start: at(start), end: at(end) } }

fn shift(person: Str, start: Str, end: Str) -> Shift {
  Shift { person, start: at(start), end: at(end) }
}

// Ann hands the porter's number to Bob at 08:00, and it has no cover. Cy is the coordinator, and
// Di can cover for him.
fn site() -> Roster {
  Roster {
    switchboard: "100",
    coordinator: "Site manager",
    staff: [
      Person { name: "Ann", handset: "201" },
      Person { name: "Bob", handset: "202" },
      Person { name: "Cy", handset: "203" },
      Person { name: "Di", handset: "204", standby: [period("00:00", "23:59")] },
    ],
    roles: [
      Role {
        name: "Porter",
        number: "400",
        qualified: ["Ann", "Bob"],
        shifts: [shift("Ann", "00:00", "08:00"), shift("Bob", "08:00", "20:00")],
      },
      Role {
        name: "Site manager",
        number: "499",
        qualified: ["Cy", "Di"],
        shifts: [shift("Cy", "00:00", "23:59")],
      },
    ],
  }
}

fn site_with_ann_all_day() -> Roster {
  var roster = site()
  roster.roles[0].shifts = [shift("Ann", "00:00", "20:00")]
  roster
}

// Starts the worker at this time, and has Ann and Cy accept their shifts but nothing after that.
fn on_site(clock: Str, sample: Roster, scene: fn(HostProcess)) {
  in_hospital(sample, () => {
    move_clock(at(clock) - Clock.now())
    Peers.accepting = ["201", "203"]
    worker = start_worker()
    expect soon_rings("400", "201") and soon_rings("499", "203")
    Peers.accepting = []
    scene(worker)
  })
}

// Waits, and returns the alerts and clearings that have been shown since the last call.
fn sent_within(time: Duration) -> List<Text> {
  wait(time)
  sent = Peers.alerts.sorted()
  Peers.alerts.clear()
  sent
}

const nobody = "nobody has Porter (400)."
const unanswered = "Bob hasn't answered for Porter (400) from Thu 08:00."
const lost = "Ann's handset (201) is lost."

test "a handover that's ignored is alerted, and then so is the role that it leaves with nobody" {
  on_site("07:55", site(), worker => {
    expect sent_within(2m).is_empty()
    skip_to("08:00")
    expect sent_within(59s).is_empty() and sent_within(7s) == ["203: Alert: {unanswered}"]
    skip_to("08:10")
    expect sent_within(59s).is_empty() and sent_within(7s) == ["203: Alert: {nobody}"]

    skip_to("08:15")
    Peers.answer("202", "accepted")
    expect sent_within(10s) == ["203: Cleared: {unanswered}", "203: Cleared: {nobody}"]
    expect Peers.forwards["400"] == "202" and sent_within(2m).is_empty()
    for words in [unanswered, nobody] {
      expect worker.stderr().count("Alert: {words}") == 1
      expect worker.stderr().count("Cleared: {words}") == 1
    }
  })
}

test "a handover that's accepted half a minute late isn't alerted" {
  on_site("07:59", site(), _ => {
    wait_until(at("08:00") + 30s)
    Peers.answer("202", "accepted")
    expect sent_within(2m).is_empty() and Peers.forwards["400"] == "202"
  })
}

test "without a coordinator, nothing is alerted, logged or saved" {
  on_site("07:55", Roster { ..site(), coordinator: none }, worker => {
    expect is_asked("202")
    Peers.answer("202", "declined")
    Peers.switch_off("201")
    expect sent_within(2m).is_empty() and Peers.prompts.is_empty()
    expect not worker.stderr().contains("Alert") and read_file("state/alerts.json") is none
  })
}

fn lose_anns_handset() {
  Peers.switch_off("201")
  expect soon_rings("400", "100") and sent_within(55s).is_empty()
  expect sent_within(10s) == ["203: Alert: {lost}", "203: Alert: {nobody}"]
}

fn send_cy_on_a_break() {
  edit_roster(roster => roster.staff[2].breaks = [period("00:00", "23:00")])
}

test "alerts follow the coordinator, outlast a restart, and are cleared for all who had them" {
  on_site("10:00", site_with_ann_all_day(), worker => {
    lose_anns_handset()
    send_cy_on_a_break()
    expect sent_within(8s) == ["204: Alert: {lost}", "204: Alert: {nobody}"]

    worker.signal(each(:term, :kill))
    wait(1s)
    restarted = start_worker()
    expect sent_within(2m).all(message => message.contains("Alert"))

    restarted.signal(each(:term, :kill))
    Peers.reachable.push("201")
    wait(1s)
    _ = start_worker()
    expect sent_within(2m) == [
      "203: Cleared: {lost}",
      "203: Cleared: {nobody}",
      "204: Cleared: {lost}",
      "204: Cleared: {nobody}",
    ]

    expect Peers.forwards["400"] == "201"
  })
}

test "the switchboard gets the alerts while nobody has the coordinator's role" {
  on_site("10:00", site_with_ann_all_day(), _ => {
    Peers.switch_off("204")
    lose_anns_handset()
    send_cy_on_a_break()
    expect sent_within(8s) == ["100: Alert: {lost}", "100: Alert: {nobody}"]
    expect sent_within(50s).is_empty()
    expect sent_within(10s) == ["100: Alert: nobody has Site manager (499)."]
  })
}

test "a role with no shift is no trouble, and a roster that can't be used is" {
  on_site("19:59", site_with_ann_all_day(), _ => {
    expect sent_within(3m).is_empty() and Peers.forwards["400"] == "100"
    skip_to("21:00")
    if each(true, false) {
      write_file("roster.json", "half a roster")
    } else {
      set_disk_fault(:stalled("roster.json"))
    }

    expect sent_within(59s).is_empty()
    expect sent_within(12s) == ["203: Alert: the roster can't be used."]
    set_disk_fault(:ok)
    save_roster(Peers.roster)
    expect sent_within(35s) == ["203: Cleared: the roster can't be used."]
  })
}

test "a swap that's waiting for room is alerted" {
  var roster = site_with_ann_all_day()
  roster.roles[0].qualified.push("Cy")
  roster.roles[0].swaps = [Swap { id: "1", person: "Cy", start: at("08:00"), end: at("12:00") }]
  on_site("07:55", roster, _ => {
    words = "Cy has no room for Porter (400) from Thu 08:00."
    skip_to("08:00")
    expect sent_within(59s).is_empty() and sent_within(7s) == ["203: Alert: {words}"]
    edit_roster(changed => changed.staff[2].max_roles = 2)
    expect sent_within(8s) == ["203: Cleared: {words}"] and Peers.forwards["400"] == "203"
  })
}

test "nothing is cleared while the phone system can't be read, even after a restart" {
  on_site("10:00", site_with_ann_all_day(), _ => {
    lose_anns_handset()
    path = each("/forwards", "/handsets")
    set_peer_behavior("phones", Behavior { path, response: :status(500) })
    if each(false, true) {
      power_loss()
      _ = start_worker()
    }

    expect sent_within(2m).is_empty()
    set_peer("phones", :ok)
    expect sent_within(20s).all(message => message.contains("Alert"))
  })
}

test "a restart doesn't clear a question that followed its person to a new handset meanwhile" {
  on_site("07:59", site(), worker => {
    expect sent_within(130s) == ["203: Alert: {unanswered}"]
    worker.signal(:kill)
    edit_roster(roster => roster.staff[1].handset = "205")
    _ = start_worker()
    expect sent_within(20s) == ["203: Alert: {unanswered}"]
  })
}

test "an alert that fails is tried again while it's true, and delays no change" {
  on_site("10:00", site_with_ann_all_day(), _ => {
    set_peer_behavior("phones", Behavior {
      path: "/messages",
      response: each(:stall, :status(503)),
    })

    Peers.switch_off("201")
    expect sent_within(90s).is_empty()
    edit_roster(roster => roster.staff[1].standby = [period("00:00", "20:00")])
    expect becomes_true(4100ms, () => Peers.forwards["400"] == "202")

    wait(10s)
    set_peer("phones", :ok)
    expect sent_within(20s) == ["203: Alert: {lost}", "203: Cleared: {nobody}"]
  })
}

test "an alert that's shown after its clearing isn't left as the last word" {
  on_site("10:00", site_with_ann_all_day(), worker => {
    Peers.switch_off("201")
    wait(60s)
    set_peer_behavior("phones", Behavior { path: "/messages", response: :late(40s) })
    wait(15s)
    is_restarted = each(false, true)
    if is_restarted { worker.signal(:kill) }
    set_peer("phones", :ok)
    Peers.reachable.push("201")
    if is_restarted { _ = start_worker() }

    wait(45s)
    expect Peers.open_alerts("203") == [lost, nobody]
    wait(25s)
    expect Peers.open_alerts("203").is_empty()
  })
}

test "a disk that fails or hangs stops no alert" {
  on_site("10:00", site_with_ann_all_day(), _ => {
    set_disk_fault(each(:full, :stalled("state")))
    lose_anns_handset()
    Peers.reachable.push("201")
    expect sent_within(20s) == ["203: Cleared: {lost}", "203: Cleared: {nobody}"]
  })
}

test "whatever fails as the coordinator changes and a trouble ends, the last words come true" {
  set_time_limit(120s)
  on_site("10:00", site_with_ann_all_day(), worker => {
    lose_anns_handset()
    send_cy_on_a_break()
    edit_roster(roster => roster.staff[1].standby = [period("00:00", "20:00")])
    simulate(() => wait(6s))
    if worker.exit_code() is not none { _ = start_worker() }

    wait(80s)
    expect Peers.open_alerts("204") == [lost]
    expect Peers.alerts.has("203: Cleared: {nobody}") and not Peers.open_alerts("203").has(nobody)
  })
}

const declined = "Bob declined Porter (400) from Thu 08:00."
const offer = "Ask Bob again to take Porter (400) from Thu 08:00?"

fn bob_declines() {
  expect is_asked("202")
  Peers.answer("202", "declined")
  expect sent_within(7s) == ["203: Alert: {declined}"]
  expect Peers.question_on("203") == offer and Peers.question_on("202") == ""
}

fn site_with_swap() -> Roster {
  var roster = site_with_ann_all_day()
  roster.roles[0].swaps = [Swap { id: "1", person: "Bob", start: at("08:00"), end: at("12:00") }]
  roster
}

test "a decline is alerted at once, and the coordinator can have it asked again" {
  on_site("07:52", each(site(), site_with_swap()), worker => {
    for _ in 0..2 {
      bob_declines()
      Peers.answer("203", "accepted")
      expect sent_within(7s) == ["203: Cleared: {declined}"]
      expect Peers.prompts.size == 1 and Peers.question_on("202").starts_with("Take Porter (400)")
    }

    Peers.answer("202", "accepted")
    expect sent_within(10s).is_empty() and Peers.forwards["400"] == "201"
    skip_to("08:00")
    expect soon_rings("400", "202") and sent_within(2m).is_empty() and Peers.prompts.is_empty()
    expect worker.stderr().count(": declined") == 2 and not worker.stderr().contains("warning")
  })
}

test "if a swap is canceled just before the coordinator accepts, nobody is asked again" {
  on_site("07:52", site_with_swap(), worker => {
    bob_declines()
    shown = Peers.prompts_shown
    is_stopped = each(false, true)
    if is_stopped { worker.signal(:kill) }
    simulate(only: [], () => {
      wait(each(0ms, 500ms, 1500ms))
      edit_roster(roster => roster.roles[0].swaps[0].canceled = true)
      Peers.answer("203", "accepted")
      if is_stopped { _ = start_worker() }
      wait(10s)
    })

    expect sent_within(10s) == ["203: Cleared: {declined}"] and Peers.prompts.is_empty()
    expect Peers.prompts_shown == shown
    skip_to("08:00")
    expect sent_within(2m).is_empty() and Peers.forwards["400"] == "201"
  })
}

test "asking again about a swap waits while the roster is broken" {
  on_site("07:52", site_with_swap(), _ => {
    bob_declines()
    write_file("roster.json", "half a roster")
    Peers.answer("203", "accepted")
    expect sent_within(20s).is_empty() and Peers.question_on("202") == ""

    is_canceled = each(false, true)
    edit_roster(roster => roster.roles[0].swaps[0].canceled = is_canceled)
    expect sent_within(7s) == ["203: Cleared: {declined}"]
    expect (Peers.question_on("202") == "") == is_canceled
  })
}

test "an offer that's declined isn't made again, and the alert stands until the shift ends" {
  on_site("07:52", site(), _ => {
    bob_declines()
    if each(false, true) { set_disk_fault(:full) }
    Peers.answer("203", "declined")
    expect sent_within(10s).is_empty()
    send_cy_on_a_break()
    expect sent_within(10s) == ["204: Alert: {declined}"] and Peers.question_on("204") == ""

    power_loss()
    set_disk_fault(:ok)
    _ = start_worker()
    wait(20s)
    expect Peers.prompts.is_empty()
    expect Peers.open_alerts("203") == [declined] and Peers.open_alerts("204") == [declined]

    Peers.alerts.clear()
    skip_to("20:00")
    expect sent_within(5s) == ["203: Cleared: {declined}", "204: Cleared: {declined}"]
  })
}

test "an offer moves with the coordinator, and the one that's left behind can't be answered" {
  on_site("07:52", site(), _ => {
    bob_declines()
    before = copy Peers.prompts
    send_cy_on_a_break()
    expect sent_within(10s) == ["204: Alert: {declined}"]
    expect Peers.prompts.size == 1 and Peers.question_on("204") == offer

    for id, prompt in before { Peers.prompts[id] = prompt }
    Peers.answer("203", each("accepted", "declined"))
    expect sent_within(10s).is_empty()
    expect Peers.prompts.size == 1 and Peers.question_on("204") == offer

    Peers.answer("204", "accepted")
    expect sent_within(7s) == ["203: Cleared: {declined}", "204: Cleared: {declined}"]
    expect Peers.question_on("202") != ""
  })
}

test "an offer outlasts a restart, and an answer that comes during one counts" {
  on_site("07:52", site(), _ => {
    bob_declines()
    ids = Peers.prompts.keys()
    power_loss()
    _ = start_worker()
    expect sent_within(10s) == ["203: Alert: {declined}"] and Peers.prompts.keys() == ids

    power_loss()
    Peers.answer("203", "accepted")
    _ = start_worker()
    expect sent_within(10s) == ["203: Cleared: {declined}"] and Peers.question_on("202") != ""
  })
}

test "an offer that hangs doesn't hold up the answer to a handover" {
  on_site("08:00", site_with_swap(), _ => {
    Peers.slow_handset = "203"
    expect is_asked("202")
    Peers.answer("202", "declined")
    wait(10s + 1s * each(0..7))

    Peers.accepting = ["202"]
    edit_roster(roster => roster.roles[0].shifts[0].person = "Bob")
    expect becomes_true(4100ms, () => Peers.prompts.size == 1)
    expect becomes_true(6100ms, () => Peers.forwards["400"] == "202")
  })
}

test "whatever fails as the coordinator accepts an offer, Bob is only on duty by his own answer" {
  set_time_limit(120s)
  on_site("08:00", site_with_swap(), worker => {
    bob_declines()
    Peers.answer("203", "accepted")
    simulate(() => wait(6s))
    if worker.exit_code() is not none { _ = start_worker() }

    // If the disk failed before a crash, the coordinator's answer was lost and is asked for again.
    wait(20s)
    if Peers.question_on("203") == offer { Peers.answer("203", "accepted") }
    wait(20s)
    expect Peers.prompts.size == 1 and not Peers.changes.has("400>202")
    Peers.answer("202", "accepted")
    wait(80s)
    expect Peers.forwards["400"] == "202" and Peers.open_alerts("203").is_empty()
  })
}
