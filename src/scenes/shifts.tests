// Asking people to take their shifts, and hearing their answers.
import server/scenarios { Peers, becomes_true, power_loss, wait }
import ./fake_phones { FakePhones }
import ./scene {
  edit_roster, in_hospital, is_asked, offer_swap_to_bob, skip_to, soon, start_morning, start_worker,
  stays,
}

with scenarios
with Peers = FakePhones {}

test "a handover waits for the incoming person to accept" {
  in_hospital(() => {
    _ = start_morning()
    skip_to("11:55")
    expect is_asked("202")
    expect Peers.question_on("202") == "Take Porter (400) for your shift, from Mon 12:00?"

    skip_to("12:01")
    expect stays("201 204")
    Peers.answer("202", "accepted")
    expect soon("202 204") and becomes_true(10s, () => Peers.prompts.is_empty())
  })
}

test "a shift that's declined goes to cover" {
  in_hospital(() => {
    _ = start_morning()
    skip_to("12:09")
    expect is_asked("202")
    Peers.answer("202", "declined")
    skip_to("12:10")
    expect soon("203 204") and stays("203 204")
  })
}

test "a prompt that the phone system loses is shown again" {
  in_hospital(() => {
    _ = start_worker()
    expect is_asked("201")
    Peers.prompts.clear()
    expect is_asked("201")
  })
}

test "a prompt with an unknown answer counts as pending, and holds up no other" {
  in_hospital(() => {
    worker = start_worker()
    expect is_asked("201") and is_asked("204")
    Peers.answer("204", "expired")
    Peers.answer("201", "accepted")
    if each(false, true) {
      expect soon("201 100") and stays("201 100")
      expect worker.stderr().count("warning") == 1 and worker.stderr().contains("expired")
    } else {
      worker.signal(:kill)
      Peers.forward_by_hand("400", "201")
      Peers.changes.clear()
      _ = start_worker()
      expect stays("201 100") and Peers.changes.is_empty()
    }

    expect Peers.prompts.values().map(prompt => prompt.answer) == ["expired"]
    for _, edit prompt in Peers.prompts { prompt.answer = "accepted" }
    expect soon("201 204")
  })
}

test "someone who moves to a spare handset is asked there, and the old one can't answer" {
  in_hospital(() => {
    Peers.accepting = ["204"]
    _ = start_worker()
    expect is_asked("201")
    edit_roster(changed => {
      changed.staff[0].handset = "202"
      changed.staff[1].handset = "201"
    })

    Peers.answer("201", "accepted")
    expect is_asked("202") and stays("203 204")
    Peers.answer("202", "accepted")
    expect soon("202 204")
  })
}

test "a restart moves no number, and asks nobody again" {
  in_hospital(() => {
    _ = start_morning()
    offer_swap_to_bob()
    wait(10s)
    (changes, prompts) = (copy Peers.changes, Peers.prompts.keys())
    Peers.accepting = []

    power_loss()
    _ = start_worker()
    wait(20s)
    expect Peers.changes == changes and Peers.prompts.keys() == prompts
    Peers.answer("202", "accepted")
    expect soon("202 204")
  })
}
