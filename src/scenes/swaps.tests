// Swaps and trades: when they begin, and what happens when they end or are called off.
import random
import server/scenarios {
  Peers, becomes_true, move_clock, power_loss, run_command, set_disk_fault, wait, write_file,
}
import ../roster { Person, Roster, Swap }
import ../samples { all_day_role, at, hospital, period, swap_to }
import ./fake_phones { FakePhones }
import ./scene {
  edit_roster, in_hospital, is_asked, offer_swap_to_bob, save_roster, skip_to, soon, start_morning,
  start_shifts, start_worker, stays, wait_until,
}

with scenarios
with Peers = FakePhones {}

test "a swap moves the number when it's accepted, and back when it's canceled" {
  in_hospital(() => {
    _ = start_morning()
    offer_swap_to_bob()
    expect Peers.question_on("202") == "Take Porter (400) as a swap, from Mon 09:00?"
    Peers.answer("202", "accepted")
    expect soon("202 204")
    save_roster(hospital())
    expect soon("201 204")
  })
}

// Ann and Bob are down to trade roles from 12:00 to 16:00.
fn with_trade() -> Roster {
  var porter = all_day_role("Porter", "400", "Ann", ["Ann", "Bob"])
  var pharmacy = all_day_role("Pharmacy", "401", "Bob", ["Ann", "Bob"])
  porter.swaps = [swap_to("Bob", "12:00", "16:00")]
  pharmacy.swaps = [swap_to("Ann", "12:00", "16:00")]
  Roster {
    switchboard: "100",
    staff: [
      Person { name: "Ann", handset: "201" },
      Person { name: "Bob", handset: "202", breaks: [period("13:00", "13:30")] },
    ],
    roles: [porter, pharmacy],
  }
}

test "half a trade waits for the other half, and both shifts stay in force meanwhile" {
  in_hospital(with_trade(), () => {
    worker = start_shifts("201", "202")
    skip_to("11:55")
    expect is_asked("201")
    Peers.answer("201", "accepted")
    wait(10s)
    skip_to("12:30")
    expect stays("201 202")
    wait(1m)
    holders = run_command("timeline state --at {at("12:30") + 10s}").stdout
    expect holders.contains("Ann (201), shift") and holders.contains("Bob (202), shift")
    expect worker.stderr().count("warning: the swap of Pharmacy to Ann is waiting") == 1

    skip_to("13:00")
    expect soon("201 100")
    skip_to("13:30")
    expect soon("201 202")
    expect Peers.prompts.values().map(prompt => prompt.text)
      == ["Take Porter (400) as a swap, from Mon 12:00?"]

    if each(true, false) {
      skip_to("14:00")
      Peers.answer("202", "accepted")
      expect soon("202 201")
    } else {
      skip_to("15:55")
      expect stays("201 202") and Peers.prompts.size == 1
      skip_to("16:00")
      expect stays("201 202") and Peers.prompts.is_empty()
    }
  })
}

test "a swap that starts with its shift gets the number straight from the person before" {
  in_hospital(() => {
    _ = start_morning()
    Peers.accepting = ["202", "203"]
    edit_roster(changed => changed.roles[0].swaps = [swap_to("Cy", "12:00", "13:00")])
    skip_to("11:59")
    wait(10s)
    Peers.changes.clear()

    // The forwarder may be the first job to see that it's time.
    simulate(only: [], () => {
      skip_to("12:00")
      wait(10s)
    })

    expect Peers.changes == ["400>203"]
  })
}

test "an accepted swap begins, with no detour, if the roster is broken or hangs just then" {
  in_hospital(() => {
    _ = start_morning()
    Peers.accepting = ["202", "203"]
    edit_roster(changed => changed.roles[0].swaps = [swap_to("Cy", "12:00", "13:00")])
    skip_to("11:59")
    wait(59s)
    Peers.changes.clear()
    if each(true, false) {
      write_file("roster.json", "")
    } else {
      set_disk_fault(:stalled("roster.json"))
    }

    wait(10s)
    expect Peers.changes == ["400>203"]
    set_disk_fault(:ok)
  })
}

test "a trade that's half canceled before it could begin, while the worker is stopped, waits" {
  in_hospital(with_trade(), () => {
    worker = start_shifts("201", "202")
    Peers.accepting = ["201", "202"]
    skip_to("11:55")
    wait(10s)
    worker.signal(:kill)
    Peers.accepting = []
    edit_roster(changed => changed.roles[0].swaps = [])

    skip_to("12:30")
    _ = start_worker()
    expect stays("201 202") and Peers.prompts.is_empty()
  })
}

test "a swap is known to have begun after a crash, however soon that comes" {
  in_hospital(() => {
    worker = start_morning()
    Peers.accepting = ["202"]
    edit_roster(changed => changed.roles[0].swaps = [swap_to("Bob", "09:01", "10:00")])
    move_clock(each(0ms, 500ms, 1s, 1500ms))
    wait_until(at("09:01") + 100ms)
    worker.signal(:kill)
    save_roster(hospital())
    _ = start_worker()
    expect is_asked("201") and soon("203 204")
  })
}

test "the role has to be taken back after a swap that passed while the worker was stopped" {
  in_hospital(() => {
    worker = start_morning()
    Peers.accepting = ["202"]
    edit_roster(changed => changed.roles[0].swaps = [swap_to("Bob", "09:05", "10:00")])
    wait(10s)
    worker.signal(:kill)
    skip_to("10:30")
    _ = start_worker()
    expect is_asked("201") and soon("203 204")
  })
}

test "a swap that was running under an earlier release carries on" {
  in_hospital(with_trade(), () => {
    saved = `{"asks":[{"id":"1","turn":SHIFT,"handset":"201","answer":"accepted"},`
      + `{"id":"2","turn":SWAP,"handset":"202","answer":"accepted"}],`
      + `"handbacks":[{"swap":SWAP,"at":"2027-03-01T16:00:00Z"}]}`
    ann = `{"role":"Porter","person":"Ann","start":"2027-03-01T08:00:00Z"}`
    bob = `{"role":"Porter","person":"Bob","start":"2027-03-01T12:00:00Z","swap":"Bob at 12:00"}`
    write_file("state/handovers.json", saved.replace("SHIFT", ann).replace("SWAP", bob))

    skip_to("12:30")
    Peers.forward_by_hand("400", "202")
    _ = start_worker()
    expect soon("202 100") and stays("202 100")
    skip_to("15:55")
    expect becomes_true(
      10s,
      () => Peers.prompts.any((_, prompt) => prompt.text.ends_with("16:00?")),
    )
  })
}

test "canceling a running swap asks the shift's person afresh, even after a restart" {
  in_hospital(() => {
    _ = start_shifts("201", "204")
    Peers.switch_off("203")
    offer_swap_to_bob()
    Peers.answer("202", "accepted")
    expect soon("202 204")
    skip_to("09:52")
    expect is_asked("201")
    Peers.answer("201", "declined")
    wait(10s)

    skip_to("09:55")
    swap = swap_to("Bob", "09:00", "10:00")
    edit_roster(
      changed => changed.roles[0].swaps = each(
        [Swap { ..swap, canceled: true }],
        [],
        [Swap { ..swap, person: "Dee" }],
        [Swap { ..swap, start: at("09:10") }],
      )
    )

    expect soon("100 204") and stays("100 204")
    expect Peers.question_on("201") == "Take Porter (400) for your shift, from Mon 09:55?"

    prompts = Peers.prompts.keys()
    power_loss()
    skip_to("09:58")
    _ = start_worker()
    expect stays("100 204") and Peers.prompts.keys() == prompts
    Peers.answer("201", "accepted")
    expect soon("201 204")
  })
}

test "tidying up a swap that's over doesn't undo the answer about taking the role back" {
  in_hospital(() => {
    (at_first, afterward, lines) =
      each(("accepted", "declined", "203 204"), ("declined", "accepted", "201 204"))

    Peers.accepting = ["202", "204"]
    _ = start_worker()
    expect is_asked("201")
    Peers.answer("201", at_first)
    swap = swap_to("Bob", "09:00", "10:00")
    edit_roster(changed => changed.roles[0].swaps = [swap])
    expect soon("202 204")
    skip_to("10:15")
    expect is_asked("201")
    Peers.answer("201", afterward)
    expect soon(lines) and stays(lines)

    edit_roster(
      changed => changed.roles[0].swaps = each(
        [],
        [Swap { ..swap, canceled: true }],
        [Swap { ..swap, end: at("09:50") }],
        [Swap { ..swap, end: at("10:10") }],
      )
    )

    expect stays(lines) and Peers.prompts.is_empty()
  })
}

test "a swap that's accepted just after it was canceled changes nothing" {
  in_hospital(() => {
    _ = start_morning()
    offer_swap_to_bob()
    simulate(only: [], () => {
      wait(each(0ms, 500ms, 1500ms))
      save_roster(hospital())
      Peers.answer("202", "accepted")
      wait(10s)
    })

    expect not Peers.changes.has("400>202")
    expect becomes_true(20s, () => Peers.prompts.is_empty()) and Peers.duty_lines() == "201 204"
  })
}

test "a swap that's canceled or deleted a second before its start changes nothing" {
  in_hospital(() => {
    _ = start_morning()
    Peers.accepting = ["202"]
    swap = swap_to("Bob", "09:01", "10:00")
    edit_roster(changed => changed.roles[0].swaps = [swap])
    move_clock(each(0ms, 500ms, 1s, 1500ms))
    wait_until(swap.start - 1s)
    before = (copy Peers.changes, copy Peers.messages, Peers.prompts_shown)

    edit_roster(changed => changed.roles[0].swaps = each([Swap { ..swap, canceled: true }], []))
    expect stays("201 204") and (Peers.changes, Peers.messages, Peers.prompts_shown) == before
  })
}

// Neither half of a trade has room without the other, so nothing at all may happen.
test "however and however late half a trade is called off before its start, nothing changes" (
  seed: u32,
) {
  var rng = random.new(seed)
  in_hospital(with_trade(), () => {
    _ = start_shifts("201", "202")
    Peers.accepting = ["201", "202"]
    move_clock(at("11:59") + 45s + 1ms * rng.below(2000) - Clock.now())
    wait_until(at("12:00") - 1ms * (rng.below(2500) + 1))
    Peers.accepting = []
    before = (copy Peers.changes, copy Peers.messages, Peers.prompts_shown)

    role = rng.below(2)
    edit_roster(changed => match rng.below(3) {
      0 => changed.roles[role].swaps = []
      1 => changed.roles[role].swaps[0].canceled = true
      else => changed.roles[role].swaps[0].start = at("15:00")
    })

    wait(20s)
    expect (Peers.changes, Peers.messages, Peers.prompts_shown) == before
  })
}

test "while the roster is broken the last good one is used, but no swap is accepted" {
  in_hospital(() => {
    worker = start_morning()
    offer_swap_to_bob()
    write_file("roster.json", "half a roster")
    Peers.answer("202", "accepted")
    expect stays("201 204")
      and worker.stderr().contains("warning: still using the last good roster")

    Peers.accepting.push("202")
    skip_to("12:00")
    expect soon("202 204")
  })
}

test "a swap that was accepted while the roster was broken goes ahead if it's still wanted" {
  in_hospital(() => {
    _ = start_morning()
    offer_swap_to_bob()
    write_file("roster.json", "")
    Peers.answer("202", "accepted")
    wait(10s)
    edit_roster(changed => changed.roles[0].swaps = [swap_to("Bob", "09:00", "10:00")])
    expect soon("202 204")
  })
}

test "a swap that's canceled and then accepted while the worker is stopped changes nothing" {
  in_hospital(() => {
    worker = start_morning()
    offer_swap_to_bob()
    worker.signal(:kill)
    save_roster(hospital())
    Peers.answer("202", "accepted")
    _ = start_worker()
    expect stays("201 204") and Peers.prompts.is_empty()
  })
}

// The fake phone system checks the rules at each change, including those that arrive late.
test "whatever fails while two people trade roles, no rule is broken and the trade is made" {
  set_time_limit(120s)
  in_hospital(() => {
    worker = start_morning()
    edit_roster(changed => {
      changed.roles[0].swaps = [swap_to("Dee", "09:00", "20:00")]
      changed.roles[1].swaps = [swap_to("Ann", "09:00", "20:00")]
    })

    simulate(() => wait(12s))
    if worker.exit_code() is not none { _ = start_worker() }

    // If the disk failed before a crash, the questions were never saved, and are asked again.
    wait(30s)
    expect stays("204 201")
  })
}
