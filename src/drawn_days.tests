// Compares the handovers, the plan, the changes and the troubles with the model, over days on which
// anything may happen in any order.
import random { Rng }
import zone { Zone }
import ./decision { Outlook }
import ./drawn { pick, tick }
import ./forwarding { Table }
import ./handovers { Handovers, Reply, Turn }
import ./model { Answer, Model, Stint }
import ./placements { Placements }
import ./plan { Target }
import ./roster { Roster, Swap }
import ./samples { at }
import ./tries { Tries }
import ./troubles { Survey }

// The roster, the time and the reachable handsets are the model's.
type Day {
  model: Model,
  handovers: Handovers = Handovers.new(),
  table: Table = Table { revision: 0, forwards: Map() },
  placements: Placements = Placements {},
  targets: List<Target> = [],
  ids: List<Text> = [],        // The real id of each question, by its serial number in the model.
  offer_ids: List<Text> = [],  // The same for each offer.
  ids_used: Int = 0,
}

fn Day.let_something_happen(edit self, edit rng: Rng, edit answers: List<Answer>) {
  handset = pick(edit rng, drawn.handsets)
  any_line = pick(edit rng, drawn.handsets + drawn.numbers + ["100", "555"])
  match rng.below(21) {
    0..=6 => if rng.choice(@model.questions) is some(question) {
      answers.push(Answer { serial: question.serial, is_yes: rng.below(5) > 0 })
    }
    // This question has most likely been answered or withdrawn.
    7 | 8 => answers.push(Answer { serial: @ids.size - 1 - rng.below(6), is_yes: rng.below(5) > 0 })
    9..=13 => @model.roster = drawn.edited(@model.roster, edit rng, @model.now)
    14 | 15 =>
      @model.now = @model.now.round_down(tick) + tick * (rng.below(2) + 1) - 1ms * rng.below(2)
    16 => @model.reachable = drawn.handsets.filter(_ => rng.below(6) > 0)
    17 | 18 => @table.forwards[pick(edit rng, drawn.numbers)] = any_line
    19 => {
      @table.forwards.swap_remove("555")
      if rng.below(3) > 0 { @table.forwards["555"] = any_line }
    }
    else => {
      @table.forwards.retain((line, _) => not drawn.handsets.has(line) or rng.below(3) == 0)
      if rng.below(2) == 0 { @table.forwards[handset] = any_line }
    }
  }
}

fn Day.update(edit self, replies: [Reply]) {
  var ids_used = @ids_used
  var handovers = @handovers.updated(@model.roster, replies, @model.now)
    .with_offers_answered(@model.roster, replies, @model.now)

  handovers.ask_what_is_due(@model.roster, @model.now, () => {
    ids_used += 1
    "{ids_used}"
  })

  (@handovers, @ids_used) = (handovers, ids_used)
}

fn is_same(turn: Turn, stint: Stint) -> Bool {
  turn.role == stint.role
    and turn.start == stint.start
    and turn.swap == stint.swap
    and turn.person == stint.person
}

fn replies_for(answers: [Answer], ids: [Text]) -> List<Reply> {
  answers.filter_map(answer => {
    Reply {
      id: try ids.get(answer.serial),
      answer: if answer.is_yes { :accepted } else { :declined },
    }
  })
}

fn Day.compare_questions(edit self, answers: [Answer], to_offers: [Answer] = []) {
  // An answer can make another question needless, and that's withdrawn in the next round.
  @update(replies_for(answers, @ids) + replies_for(to_offers, @offer_ids))
  @update([])
  @model.hear(answers, to_offers)

  open = @handovers.unanswered()
  expect open.size == @model.questions.size
  for question in @model.questions {
    ask = open.first_where(ask => is_same(ask.turn, question.stint))
      else panic("the model asks {question}")

    expect ask.handset == question.handset
    if question.serial == @ids.size {
      expect not @ids.has(ask.id)
      @ids.push(ask.id)
    }

    expect ask.id == @ids[question.serial]
  }
}

// Plans again after each change, as the forwarder does.
fn Day.forward(edit self) {
  roster = @model.roster
  var moves = Map<Text, Int>(), unfinished = List<Target>()
  loop {
    reachable = Set.of(@model.reachable)
    outlook = Outlook { roster, handovers: @handovers, table: @table, reachable, now: @model.now }
    decision = outlook.decide(edit @placements, unfinished, Tries.new())
    @targets = decision.targets
    permit = decision.next else break
    expect permit.to == "100" or permit.to == @model.places[permit.number].line

    // A number moves once, or twice if it has to wait at the switchboard.
    moves.increment(permit.number)
    expect moves[permit.number] <= 2
    unfinished = @targets
    @table.forwards[permit.number] = permit.to
    model.expect_safe_change(roster, @table.forwards, permit.number)
  }
}

fn Day.compare_forwarding(edit self) {
  @model.move_numbers(@table.forwards)
  @forward()
  @model.break_rings(@table.forwards)
  expect @table.forwards == @model.forwards

  // A number that was already where it's wanted only counts as placed in the next round.
  @forward()
  for target in @targets {
    expect (target.ground?.name else "nobody") == @model.places[target.number].why
  }

  @compare_troubles()
  @compare_offers()
}

fn Day.compare_offers(edit self) {
  var ids_used = @ids_used
  if troubles.coordinator(@model.roster, @table.forwards) is some(handset) {
    @handovers.offer_to(handset, @model.roster, @model.now, () => {
      ids_used += 1
      "{ids_used}"
    })
  }

  @ids_used = ids_used
  @model.make_offers()
  open = @handovers.open_offers()
  expect open.size == @model.offers.size
  for expected in @model.offers {
    (offer, _) = open.first_where(((_, turn)) => is_same(turn, expected.stint))
      else panic("the model offers {expected}")

    if expected.serial == @offer_ids.size {
      expect not @offer_ids.has(offer.id)
      @offer_ids.push(offer.id)
    }

    expect offer.id == @offer_ids[expected.serial] and offer.handset == expected.handset
  }
}

fn Day.compare_troubles(self) {
  found = Survey {
    roster: @model.roster,
    is_roster_broken: false,
    handovers: @handovers,
    reachable: Set.of(@model.reachable),
    forwards: @table.forwards,
    now: @model.now,
  }.troubles(Zone.new_utc())

  expect Set.of(found.map(trouble => trouble.words)) == @model.troubles()
  expect troubles.coordinator(@model.roster, @table.forwards) == @model.coordinator()
}

fn Day.new(edit rng: Rng) -> Day {
  roster = drawn.roster_near(edit rng, at("09:00"))
  Day { model: Model { roster, now: at("09:00"), reachable: drawn.handsets } }
}

fn Day.take_step(edit self, edit rng: Rng) {
  var answers = List<Answer>()
  for _ in 0..=rng.below(3) { @let_something_happen(edit rng, edit answers) }

  // This offer may have been answered, moved or withdrawn.
  to_offer = Answer { serial: @offer_ids.size - 1 - rng.below(4), is_yes: rng.below(3) > 0 }
  @compare_questions(answers, if rng.below(3) == 0 { [to_offer] } else { [] })
}

fn compare_a_day(edit rng: Rng) {
  var day = Day.new(edit rng)
  for _ in 0..100 {
    day.take_step(edit rng)
    day.compare_forwarding()
  }
}

test "on any day, the right people are asked and the right people hold the numbers" (seed: u32) {
  set_time_limit(120s)
  var rng = random.new(seed)
  for _ in 0..20 { compare_a_day(edit rng) }
}

// Everyone is asked at 09:00, and most say yes at once.
fn Day.crowded(edit rng: Rng) -> Day {
  roster = drawn.crowded_roster(edit rng, at("09:00"))
  var day = Day { model: Model { roster, now: at("09:00"), reachable: drawn.handsets } }
  day.compare_questions([])
  day
}

fn Day.most_say_yes(self, edit rng: Rng) -> List<Answer> {
  @model.questions
    .filter(_ => rng.below(6) > 0)
    .map(question => Answer { serial: question.serial, is_yes: true })
}

test "among trades, chains and rivals, the right swaps begin" (seed: u32) {
  set_time_limit(120s)
  var rng = random.new(seed)
  for _ in 0..20 {
    var day = Day.crowded(edit rng)
    for _ in 0..4 {
      day.compare_questions(day.most_say_yes(edit rng))
      day.compare_forwarding()
      day.take_step(edit rng)
      day.compare_forwarding()
    }
  }
}

// This doesn't ask the model, which could share a mistake in the rules.
test "no swap takes a role from its shift for someone who can't hold it" (seed: u32) {
  var rng = random.new(seed)
  for _ in 0..20 {
    var day = Day.crowded(edit rng)
    day.update(day.most_say_yes(edit rng)
      .map(yes => Reply { id: day.ids[yes.serial], answer: :accepted }))

    on_duty = day.duties().0.filter_map(turn => turn)
    for turn in on_duty.filter(turn => turn.swap is not none) {
      expect on_duty.count(other => other.person == turn.person)
        <= (day.model.roster.person(turn.person)?.max_roles else 0)
    }
  }
}

test "when cover is scarce, the right roles take it and give it up" (seed: u32) {
  var rng = random.new(seed)
  roster = drawn.roster_of_cover(edit rng, at("09:00"))
  var day = Day { model: Model { roster, now: at("09:00"), reachable: [] } }
  for _ in 0..100 {
    if rng.below(3) == 0 { rng.shuffle(edit day.model.roster.roles) }
    day.model.reachable = drawn.handsets.filter(_ => rng.below(5) > 0)
    day.compare_forwarding()
  }
}

// Returns who is on duty in each role, and which questions are open.
fn Day.duties(edit self) -> (List<Turn?>, Set<Turn>) {
  @update([])
  on_duty = @model.roster.roles.map(role => @handovers.accepted_turn_at(role, @model.now))
  (on_duty, Set.of(@handovers.unanswered().map(ask => ask.turn)))
}

fn Day.edit_swaps(edit self, edit rng: Rng) {
  for _ in 0..10 {
    var changed = copy @model.roster
    period = drawn.period_near(edit rng, @model.now)
    drawn.edit_swaps(edit changed.roles[rng.below(changed.roles.size)].swaps, edit rng, period)
    if drawn.is_valid(changed, @model.now) { @model.roster = changed }
  }
}

// This doesn't ask the model either. A crowded roster's roles have one shift each.
test "once a swap has begun, its shift's person is only on duty by a new question" (seed: u32) {
  set_time_limit(120s)
  var rng = random.new(seed)
  for _ in 0..20 {
    var day = Day.crowded(edit rng), were_on_duty = List<Turn?>(), stale_ids = Set<Text>()
    for _ in 0..12 {
      asks = copy day.handovers.asks
      answering = day.handovers.unanswered().filter(_ => rng.below(3) > 0)
      day.update(answering.map(ask => Reply { id: ask.id, answer: :accepted }))
      on_duty = day.duties().0
      for turn in on_duty.filter_map(turn => turn) {
        if turn.swap is none {
          expect day.handovers.asks.all(ask => ask.turn != turn or not stale_ids.has(ask.id))
        } else if not were_on_duty.has(turn) {
          stale_ids.extend(asks.filter(ask => ask.turn.role == turn.role).map(ask => ask.id))
        }
      }

      were_on_duty = on_duty
      if rng.below(3) == 0 { day.model.now += tick } else { day.edit_swaps(edit rng) }
    }
  }
}

// An overrun goes by who was on duty, so that has to stay as it really was. This doesn't ask the
// model, which could share a mistake in the rules.
test "however late a swap begins, it doesn't change who was on duty before that" (seed: u32) {
  set_time_limit(120s)
  var rng = random.new(seed)
  for _ in 0..20 {
    var day = Day.crowded(edit rng), past = List<(Moment, List<Turn?>)>()
    day.model.roster.overrun_minutes = 60
    for _ in 0..12 {
      answering =
        day.handovers.unanswered().filter(ask => ask.turn.swap is none or rng.below(3) == 0)
      day.update(answering.map(ask => Reply { id: ask.id, answer: :accepted }))
      on_duty = day.duties().0
      past.push((day.model.now, on_duty))
      for (time, turns) in past {
        for index, turn in turns {
          person = turn?.person else continue
          expect day.handovers.was_on_duty(day.model.roster.roles[index], person, time, time)
        }
      }

      day.model.now += 1m * (rng.below(4) + 1)
    }
  }
}

fn swaps_to_come(roster: Roster, now: Moment) -> List<List<Swap>> {
  roster.roles.map(role => role.swaps.filter(swap => swap.end > now))
}

// Makes any edits at all to swaps, so long as they're over both before and after.
fn with_past_rewritten(take roster: Roster, edit rng: Rng, now: Moment) -> Roster {
  for _ in 0..30 {
    var changed = copy roster
    period = drawn.period_near(edit rng, now - 2 * tick)
    drawn.edit_swaps(edit changed.roles[rng.below(roster.roles.size)].swaps, edit rng, period)
    if swaps_to_come(changed, now) == swaps_to_come(roster, now) and drawn.is_valid(changed, now) {
      roster = changed
    }
  }

  roster
}

// This doesn't ask the model, which could share a mistake in the rules.
test "no edit to swaps that are over changes who is on duty, or who is asked" (seed: u32) {
  set_time_limit(120s)
  var rng = random.new(seed), day = Day.new(edit rng)
  for _ in 0..100 {
    day.take_step(edit rng)

    // A swap may be edited before the worker has seen that it's over.
    var untouched = copy day
    untouched.model.now = day.model.now + tick * rng.below(3)
    var rewritten = copy untouched
    rewritten.model.roster = with_past_rewritten(day.model.roster, edit rng, untouched.model.now)
    expect rewritten.duties() == untouched.duties()
  }
}
