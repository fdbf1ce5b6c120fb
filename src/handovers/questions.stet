// Which questions are put to people, how long each stands, and what their replies change.
part of handovers

// Returns the turns that have begun or soon will, which are the ones to ask about.
fn Handovers.due(self, roster: Roster, now: Moment) -> Set<Turn> {
  var turns = Set<Turn>()
  for role in roster.roles {
    for time in @turning_points(role, now, now + roster.ask_ahead()) {
      if swap_turn_at(role, time) is some(turn) { turns.add(turn) }
      if @turn_at(role, time) is some(turn) { turns.add(turn) }
    }
  }

  turns
}

pub fn Handovers.ask_what_is_due(edit self, roster: Roster, now: Moment, new_id: fn() -> Text) {
  claim every ask in @asks { ask.answer is :pending or (old @asks).has(ask) }
  claim every ask in old @asks { @asks.has(ask) }

  for turn in @due(roster, now) {
    if @asks.any(ask => ask.turn == turn) { continue }

    // If the clock is put back, a turn may be due again for someone who has since left.
    person = roster.person(turn.person) else continue
    @asks.push(Ask { id: new_id(), turn, handset: person.handset })
  }
}

// Drops the questions that no longer stand, and records the answers to the rest.
fn Handovers.with_replies(self, roster: Roster, replies: [Reply], now: Moment) -> Handovers {
  Handovers { ..self, asks: @standing_asks(roster, now).map(ask => ask.after(replies)) }
}

fn Handovers.standing_asks(self, roster: Roster, now: Moment) -> List<Ask> {
  claim every ask in result { @asks.has(ask) and not is_called_off(ask.turn, roster) }

  due = @due(roster, now)
  @asks.filter(ask => {
    @is_current(ask.turn, roster, now)
      and (ask.answer is not :pending or is_still_open(ask, roster, due))
  })
}

// Says whether a turn is still on the roster, and recent enough to matter.
fn Handovers.is_current(self, turn: Turn, roster: Roster, now: Moment) -> Bool {
  role = roster.role(turn.role) else return false
  since = horizon(role, roster, now)
  if turn.swap is not none {
    return end_of_swap(turn, roster) is some(end) and end > since
  }

  // An answer about a hand-back that has been called off mustn't count for a later swap's.
  if turn.start > now and @shift_turn_at(role, turn.start) != turn { return false }
  role.shifts.any(shift => {
    shift.end > since and shift.person == turn.person and shift.start <= turn.start < shift.end
  })
}

// Whoever has the old handset mustn't answer for someone who has moved to a spare.
fn is_still_open(ask: Ask, roster: Roster, due: Set<Turn>) -> Bool {
  due.has(ask.turn) and roster.person(ask.turn.person)?.handset == ask.handset
}

// Only the first answer counts.
fn Ask.after(self, replies: [Reply]) -> Ask {
  if @answer is not :pending { return self }
  reply = replies.first_where(reply => reply.id == @id) else return self
  Ask { ..self, answer: reply.answer }
}

pub fn Handovers.unanswered(self) -> List<Ask> { @asks.filter(ask => ask.answer is :pending) }

// Returns the questions that were declined, and would otherwise still be open.
pub fn Handovers.declines(self, roster: Roster, now: Moment) -> List<Ask> {
  due = @due(roster, now)
  @asks.filter(ask => ask.answer is :declined and due.has(ask.turn))
}

// Returns the turns that have started with no answer. It doesn't go by the open questions, as one
// that's following its person to a new handset is missing for a moment after a restart.
pub fn Handovers.overdue(self, roster: Roster, now: Moment) -> List<Turn> {
  @due(roster, now).keys().filter(turn => {
    turn.start <= now
      and not @asks.any(ask => ask.turn == turn and ask.answer is not :pending)
      and roster.person(turn.person) is not none
  })
}
