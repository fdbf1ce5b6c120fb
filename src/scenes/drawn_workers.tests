// Runs the real main through drawn days, and compares what people see with the model: the prompts,
// the forwarding, the messages, the alerts and the timeline.
import random { Rng }
import server/scenarios {
  Behavior, DiskFault, HostProcess, Peers, move_clock, power_loss, run_command, set_disk_fault,
  set_peer, set_peer_behavior, wait,
}
import time
import ../drawn { pick, tick }
import ../model { Answer, Model, Offer, Question }
import ../roster { Role }
import ../samples { holder_in }
import ./fake_phones { FakePhones }
import ./scene { in_hospital, save_roster, start_worker }

with scenarios
with Peers = FakePhones {}

// What `timeline` has to say of one time. A crash may have turned it into "unknown".
data Sample { at: Moment, holders: Map<Text, Text>, may_be_lost: Bool = false }

type Day {
  model: Model,
  worker: HostProcess,
  answers: List<Answer> = [],  // The model hasn't heard these yet.
  to_offers: List<Answer> = [],
  samples: List<Sample> = [],
}

// A prompt that's already showing keeps its text if the role's number changes, so this omits that.
fn shows(question: Question, handset: Text, text: Text) -> Bool {
  stint = question.stint
  kind = if stint.swap is none { "for your shift" } else { "as a swap" }
  handset == question.handset
    and text.starts_with("Take {stint.role} (")
    and text.ends_with(") {kind}, from Mon {time.format(stint.start)[11..16]}?")
}

fn Day.answer(edit self, question: Question, is_yes: Bool) {
  for id, prompt in copy Peers.prompts {
    if prompt.answer == "pending" and shows(question, prompt.handset, prompt.text) {
      Peers.prompts[id].answer = if is_yes { "accepted" } else { "declined" }
    }
  }

  @answers.push(Answer { serial: question.serial, is_yes })
}

fn shows_offer(offer: Offer, handset: Text, text: Text) -> Bool {
  stint = offer.stint
  handset == offer.handset
    and text.starts_with("Ask {stint.person} again to take {stint.role} (")
    and text.ends_with(") from Mon {time.format(stint.start)[11..16]}?")
}

fn Day.answer_offer(edit self, offer: Offer, is_yes: Bool) {
  for id, prompt in copy Peers.prompts {
    if prompt.answer == "pending" and shows_offer(offer, prompt.handset, prompt.text) {
      Peers.prompts[id].answer = if is_yes { "accepted" } else { "declined" }
    }
  }

  @to_offers.push(Answer { serial: offer.serial, is_yes })
}

// A swap that's canceled ends when the worker sees that, and a prompt then shows the minute. So
// this leaves the worker some time to see it in the same minute as the model.
fn Day.set_model_clock(edit self) {
  if Clock.now() - Clock.now().round_down(1m) > 50s { wait(10s) }
  @model.now = Clock.now()
}

fn Day.restart_worker(edit self) {
  @set_model_clock()
  @worker = start_worker()
}

// Anyone whose question this withdraws accepts it, just too late.
fn Day.change_roster(edit self, edit rng: Rng) {
  @set_model_clock()
  @model.roster = drawn.edited(@model.roster, edit rng, @model.now)
  save_roster(@model.roster)
  standing = @model.standing_questions()
  for question in @model.questions.filter(question => not standing.has(question)) {
    @answer(question, is_yes: true)
  }
}

// An overrun after a swap that began late ends partway through a tick. The model's time doesn't
// pass by itself, so this skips past that too, and on to the next tick if it leaves too little.
fn Day.skip_ahead(edit self) {
  var time = Clock.now().round_down(tick) + tick + 1s
  for end in @model.runs.flat_map(run => [run.from + tick, run.from + 2 * tick]).sorted() {
    if end.round_down(tick) != time.round_down(tick) { continue }
    time = max(time, end + 15s)
    if time - time.round_down(tick) > 5m { time = time.round_down(tick) + tick + 1s }
  }

  move_clock(time - Clock.now())
  @model.now = Clock.now()
}

// The model isn't told, since none of these is an answer.
fn garble_pending_prompts(edit rng: Rng) {
  odd: List<Text?> = [`"expired"`, `"ACCEPTED"`, `""`, "null", "true", `{"accepted":[]}`, none]
  Peers.odd_answers.clear()
  for handset in drawn.handsets {
    if rng.below(3) == 0 { Peers.odd_answers[handset] = odd[rng.below(odd.size)] }
  }
}

fn Day.let_something_happen(edit self, edit rng: Rng) {
  any_line = pick(edit rng, drawn.handsets + drawn.numbers + ["100", "555"])
  match rng.below(13) {
    0..=2 => {
      @set_model_clock()
      for question in copy @model.questions {
        if rng.below(3) > 0 { @answer(question, is_yes: rng.below(5) > 0) }
      }

      for offer in copy @model.offers {
        if rng.below(3) > 0 { @answer_offer(offer, is_yes: rng.below(3) > 0) }
      }
    }
    3..=6 => @change_roster(edit rng)
    7 | 8 => @skip_ahead()
    9 => {
      @model.reachable = drawn.handsets.filter(_ => rng.below(4) > 0)
      Peers.reachable = @model.reachable
    }
    10 => Peers.forward_by_hand(pick(edit rng, drawn.numbers), any_line)
    11 => Peers.forward_by_hand("555", any_line)
    else => {
      Peers.forwards.retain((line, _) => not drawn.handsets.has(line))
      Peers.forward_by_hand(pick(edit rng, drawn.handsets), any_line)
    }
  }
}

fn Day.stop_worker(edit self, edit rng: Rng) {
  if rng.below(2) == 0 {
    @worker.signal(:term)
    expect @worker.wait_for_exit(1s) == 0
  } else {
    power_loss()
    for edit sample in @samples {
      if Clock.now() - sample.at < 65s { sample.may_be_lost = true }
    }
  }

  wait(1s)
  @samples.push(Sample { at: Clock.now(), holders: Map() })
  wait(1s)
}

// The model has no disk, so the worker has to keep up with it whatever is wrong with the real one.
fn Day.carry_on_with_bad_disk(edit self, edit rng: Rng) {
  faults: List<DiskFault> = [:error, :slow(20s), :stalled("state")]
  set_disk_fault(faults[rng.below(faults.size)], optional: true)
  for _ in 0..3 {
    @let_something_happen(edit rng)
    @compare(can_save: false)
  }

  set_disk_fault(:ok)
  wait(45s)
}

fn Day.restart_with_messages_on_their_way(edit self, edit rng: Rng) {
  set_peer_behavior("phones", Behavior { path: "/messages", response: :late(40s) })
  for _ in 0..2 {
    @let_something_happen(edit rng)
    @catch_up()
  }

  @stop_worker(edit rng)
  set_peer("phones", :ok)
  for _ in 0..3 { @let_something_happen(edit rng) }
  @restart_worker()
  wait(60s)
}

fn Day.take_step(edit self, edit rng: Rng) {
  // The model's time doesn't pass by itself, so no step may run on into the next tick.
  if Clock.now() - @model.now.round_down(tick) > tick - 4m { return @skip_ahead() }

  match rng.below(12) {
    0 | 1 => {
      @stop_worker(edit rng)
      for _ in 0..3 { @let_something_happen(edit rng) }
      @restart_worker()
    }
    2 => {
      set_peer_behavior("phones", Behavior { path: "/messages", response: :flaky(50) })
      @let_something_happen(edit rng)
      wait(15s)
      set_peer("phones", :ok)
      wait(60s)
    }
    3 => @carry_on_with_bad_disk(edit rng)
    4 => @restart_with_messages_on_their_way(edit rng)
    5 | 6 => {
      wait(60s)
      @compare_alerts(has_minute_passed: true)
      @let_something_happen(edit rng)
    }
    else => @let_something_happen(edit rng)
  }
}

fn Day.holder_of(self, role: Role) -> Text {
  if model.shown_as_fallback(@model.roster, @model.forwards, role) is some(shown) { return shown }
  place = @model.places[role.number]
  end = model.line_that_rings(@model.forwards, role.number) else panic("the model has no loops")
  if end != place.line and end != "100" { return "line {end}" }
  person = @model.roster.staff.first_where(person => person.handset == place.line)
    else return "switchboard"

  "{person.name} ({place.line}), {place.why.replace("already_covering", "cover")}"
}

table wording(why: Str) -> Str {
  "shift"   => "for your shift"
  "swap"    => "as a swap"
  "overrun" => "for a few more minutes, while the next person takes over"
  else      => "as cover"
}

fn Day.compare_messages(self) {
  for handset in drawn.handsets {
    for role in @model.roster.roles {
      place = @model.places[role.number]
      if place.line == handset and place.why != "nobody" {
        expect Peers.last_message(handset, role.number)
          == "You have {role.name} ({role.number}) {wording(place.why)}."
      } else if @holder_of(role).ends_with("({handset}), fallback") {
        expect Peers.last_message(handset, role.number)
          == "You have {role.name} ({role.number}) as its fallback."
      }
    }

    for number in drawn.numbers {
      if Peers.last_message(handset, number).starts_with("You have") {
        expect model.line_that_rings(Peers.forwards, number) == handset
      }
    }
  }
}

// Until a minute has passed, the coordinator need only have heard of the declines.
fn Day.compare_alerts(self, has_minute_passed: Bool = false) {
  troubles = @model.troubles().keys().map(words => "{words}.")
  for handset in drawn.handsets + ["100"] {
    expect Peers.open_alerts(handset).all(words => troubles.has(words))
  }

  told = Peers.open_alerts(@model.coordinator() else return)
  for words in troubles {
    if has_minute_passed or words.contains(" declined ") { expect told.has(words) }
  }
}

// Has the model and the worker both act on the last step.
fn Day.catch_up(edit self, can_save: Bool = true) {
  @model.hear(replace(edit @answers, []), replace(edit @to_offers, []))
  @model.move_numbers(Peers.forwards)
  @model.make_offers()
  wait(16s)
  if not can_save { wait(1s) }  // The forwarder gives the disk that long to save a new plan.
  @model.break_rings(Peers.forwards)
}

fn Day.compare(edit self, can_save: Bool = true) {
  @catch_up(can_save)
  expect Peers.forwards == @model.forwards

  // An answered prompt stays until its answer has been saved.
  prompts = Peers.prompts.values().filter(prompt => can_save or prompt.answer == "pending")
  expect prompts.size == @model.questions.size + @model.offers.size
  for question in @model.questions {
    expect prompts.any(prompt => shows(question, prompt.handset, prompt.text))
  }

  for offer in @model.offers {
    expect prompts.any(prompt => shows_offer(offer, prompt.handset, prompt.text))
  }

  @compare_messages()
  @compare_alerts()
  holders = Map.of(@model.roster.roles, role => (role.number + "", @holder_of(role)))
  @samples.push(Sample { at: Clock.now(), holders })
  wait(3s)
}

fn compare_timeline(sample: Sample) {
  shown = run_command("timeline state --at {sample.at}")
  expect shown.exit_code == 0
  var holders = Map<Text, Text>()
  for row in shown.stdout.lines()[1..] {
    holder = holder_in(row)
    if holder != "unknown" { holders[row.cut(' ').0] = holder }
  }

  if sample.may_be_lost and holders.is_empty() { return }
  expect holders == sample.holders
}

test "on any day, the worker asks, forwards, tells and records what the model does" (seed: u32) {
  set_time_limit(120s)
  var rng = random.new(seed)
  in_hospital(() => {
    roster = drawn.roster_near(edit rng, Clock.now())
    save_roster(roster)
    Peers.reachable = drawn.handsets

    var day = Day {
      model: Model { roster, now: Clock.now(), reachable: drawn.handsets },
      worker: start_worker(),
    }

    day.compare()
    for _ in 0..20 {
      garble_pending_prompts(edit rng)
      day.take_step(edit rng)
      day.compare()
    }

    day.worker.signal(:term)
    expect day.worker.wait_for_exit(1s) == 0
    for sample in day.samples { compare_timeline(sample) }
  })
}
