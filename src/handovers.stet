// Who has been asked to take a role, what they answered, and so who is on duty.
import json { Json }
import ./roster { Name, Role, Roster, Shift, Swap }

// What a person is asked to accept: a role from some time on, by a shift or by the swap with this
// id. It has no end, so a shift can be made longer or shorter without asking again.
pub data Turn { role: Name, person: Name, start: Moment, swap: Name? = none }

pub type Answer = pending | accepted | declined

// An id is never used again, so an answer to a question that was withdrawn matches nothing, even if
// the same turn is back on the roster.
pub data Ask { id: Text, turn: Turn, handset: Text, answer: Answer = :pending }

pub data Reply { id: Text, answer: Answer }
pub Reply is Json

pub type Handovers { pub readonly asks: List<Ask> = [] }
pub Handovers is Json { is_saved = true }

pub fn Handovers.new() -> Handovers { Handovers {} }

fn swap_turn(role: Role, swap: Swap) -> Turn {
  Turn { role: role.name, person: swap.person, start: swap.start, swap: swap.id }
}

pub fn Handovers.is_accepted(self, turn: Turn) -> Bool {
  @asks.any(ask => ask.turn == turn and ask.answer is :accepted)
}

fn swap_turn_at(role: Role, time: Moment) -> Turn? {
  swap = try role.swaps.first_where(swap => not swap.canceled and swap.start <= time < swap.end)
  swap_turn(role, swap)
}

fn shift_at(role: Role, time: Moment) -> read Shift? {
  role.shifts.first_where(shift => shift.start <= time < shift.end)
}

// Taking the role back after a swap is a handover too, so it starts a new turn.
fn Handovers.shift_turn_at(self, role: Role, time: Moment) -> Turn? {
  claim match shift_at(role, time) {
    none => result is none
    some(shift) => result is some(turn)
      and turn.role == role.name
      and turn.person == shift.person
      and turn.swap is none
      and shift.start <= turn.start <= time
      and @is_handover(role, shift, turn.start)
      and @has_no_swap_ending(role, turn.start, time)
  }

  shift = try shift_at(role, time)
  var start = shift.start
  for swap in role.swaps {
    invariant shift.start <= start <= time and @is_handover(role, shift, start)

    if swap.canceled { continue }
    if start < swap.end <= time and @is_accepted(swap_turn(role, swap)) { start = swap.end }
  }

  Turn { role: role.name, person: shift.person, start }
}

// Returns the turn of the person who ought to have the role. A swap only counts once it's accepted.
pub fn Handovers.turn_at(self, role: Role, time: Moment) -> Turn? {
  if swap_turn_at(role, time) is some(turn) and @is_accepted(turn) { return turn }
  @shift_turn_at(role, time)
}

// The swap has been accepted as it now stands, and isn't canceled.
spec fn Handovers.is_agreed(self, role: Role, swap: Swap) -> Bool {
  not swap.canceled and any ask in @asks {
    ask.answer is :accepted
      and ask.turn.role == role.name
      and ask.turn.person == swap.person
      and ask.turn.swap == swap.id
      and ask.turn.start == swap.start
  }
}

spec fn Handovers.is_in_force(self, role: Role, swap: Swap, time: Moment) -> Bool {
  swap.start <= time < swap.end and @is_agreed(role, swap)
}

// The role is handed to the shift's person at this time, as the shift begins or a swap ends.
spec fn Handovers.is_handover(self, role: Role, shift: Shift, time: Moment) -> Bool {
  time == shift.start or any swap in role.swaps { swap.end == time and @is_agreed(role, swap) }
}

spec fn Handovers.has_no_swap_ending(self, role: Role, after: Moment, until: Moment) -> Bool {
  every swap in role.swaps {
    if after < swap.end <= until { not @is_agreed(role, swap) }
  }
}

// The time is within the shift, and its person said yes to the latest handover, which was at
// `start`.
spec fn Handovers.is_working(self, role: Role, shift: Shift, start: Moment, time: Moment) -> Bool {
  said_yes = any ask in @asks {
    ask.answer is :accepted
      and ask.turn.role == role.name
      and ask.turn.person == shift.person
      and ask.turn.swap is none
      and ask.turn.start == start
  }

  said_yes
    and shift.start <= start <= time < shift.end
    and @is_handover(role, shift, start)
    and @has_no_swap_ending(role, start, time)
}

// The roster has the turn's person down for the role at this time, and they said yes to that very
// shift or swap.
pub spec fn Handovers.has_taken_on(self, role: Role, turn: Turn, time: Moment) -> Bool {
  if turn.swap is some(id) {
    any swap in role.swaps {
      swap.id == id and swap.person == turn.person and @is_in_force(role, swap, time)
    }
  } else {
    any shift in role.shifts {
      shift.person == turn.person and @is_working(role, shift, turn.start, time)
    }
  }
}

// At most one shift and one live swap include this time, as on any roster that's accepted.
spec fn has_no_overlap(role: Role, time: Moment) -> Bool {
  (every first in role.shifts {
    every second in role.shifts {
      if first.start <= time < first.end and second.start <= time < second.end { first == second }
    }
  })
    and every first in role.swaps {
      every second in role.swaps {
        if first.start <= time < first.end and second.start <= time < second.end {
          first.canceled or second.canceled or first == second
        }
      }
    }
}

pub fn Handovers.accepted_turn_at(self, role: Role, time: Moment) -> Turn? {
  claim if result is some(turn) { @has_taken_on(role, turn, time) }

  // Whoever has accepted a swap is on duty throughout it.
  claim every swap in role.swaps {
    if has_no_overlap(role, time) and @is_in_force(role, swap, time) {
      result is some(turn) and turn.person == swap.person and turn.swap == swap.id
    }
  }

  // Otherwise it's whoever has the shift, if they have accepted it.
  claim every shift in role.shifts {
    every start: Moment {
      if has_no_overlap(role, time)
          and (every swap in role.swaps { not @is_in_force(role, swap, time) })
          and @is_working(role, shift, start, time) {
        result is some(turn) and turn.person == shift.person and turn.swap is none
      }
    }
  }

  turn = try @turn_at(role, time)
  if @is_accepted(turn) { turn } else { none }
}

// Returns `first`, and each later time up to `last` at which a turn may begin.
fn turning_points(role: Role, first: Moment, last: Moment) -> List<Moment> {
  claim every time in result { time == first or first < time <= last }

  var times: List<Moment> = [first]
  for shift in role.shifts {
    if first < shift.start <= last { times.push(shift.start) }
  }

  for swap in role.swaps {
    if first < swap.start <= last { times.push(swap.start) }
    if first < swap.end <= last { times.push(swap.end) }
  }

  times
}

pub fn Handovers.was_on_duty(self, role: Role, name: Str, first: Moment, last: Moment) -> Bool {
  claim if result and first <= last {
    any time: Moment {
      first <= time <= last and @accepted_turn_at(role, time) is some(turn) and turn.person == name
    }
  }

  turning_points(role, first, last).any(time => {
    @accepted_turn_at(role, time) is some(turn) and turn.person == name
  })
}

// Returns the turns that have begun or soon will, which are the ones to ask about.
fn Handovers.due(self, roster: Roster, now: Moment) -> Set<Turn> {
  var turns = Set<Turn>()
  for role in roster.roles {
    for time in turning_points(role, now, now + roster.ask_ahead()) {
      if swap_turn_at(role, time) is some(turn) { turns.add(turn) }
      if @turn_at(role, time) is some(turn) { turns.add(turn) }
    }
  }

  turns
}

// Says whether a turn is still on the roster, and recent enough to matter. A swap matters for as
// long as the shift that it interrupted does.
fn is_current(turn: Turn, roster: Roster, now: Moment) -> Bool {
  role = roster.roles.first_where(role => role.name == turn.role) else return false
  recently = now - roster.overrun()
  horizon = shift_at(role, recently)?.start else recently
  if turn.swap is none {
    return role.shifts.any(shift => {
      shift.end > horizon and shift.person == turn.person and shift.start <= turn.start < shift.end
    })
  }

  role.swaps.any(swap => swap.end > horizon and not swap.canceled and swap_turn(role, swap) == turn)
}

// Whoever has the old handset mustn't answer for someone who has moved to a spare.
fn is_still_open(ask: Ask, roster: Roster, due: Set<Turn>) -> Bool {
  due.has(ask.turn) and roster.person(ask.turn.person)?.handset == ask.handset
}

// Only the first answer counts.
fn Ask.after(self, replies: [Reply]) -> Ask {
  if @answer is not :pending { return self }
  reply = replies.first_where(reply => reply.id == @id) else return self
  Ask { ..self, answer: reply.answer }
}

// Drops the questions that no longer stand, and records the answers to the rest. The roster has to
// have been read after the replies were, so that a cancellation that came first is seen first.
pub fn Handovers.settled(self, roster: Roster, replies: [Reply], now: Moment) -> Handovers {
  // Nothing counts as accepted unless a reply to that very question said so.
  claim every ask in result.asks {
    if ask.answer is :accepted {
      any earlier in @asks {
        earlier.id == ask.id
          and earlier.turn == ask.turn
          and (earlier.answer is :accepted or replies.has(Reply { id: ask.id, answer: :accepted }))
      }
    }
  }

  due = @due(roster, now)
  standing = @asks.filter(ask => {
    is_current(ask.turn, roster, now)
      and (ask.answer is not :pending or is_still_open(ask, roster, due))
  })

  Handovers { asks: standing.map(ask => ask.after(replies)) }
}

// The turn is for a swap that has been canceled, or taken off the roster.
spec fn is_called_off(turn: Turn, roster: Roster) -> Bool {
  turn.swap is some(id) and every role in roster.roles {
    every swap in role.swaps {
      if role.name == turn.role and swap.id == id { swap.canceled }
    }
  }
}

// This also covers a reply whose question has already been dropped, as no ask then has its id.
pub proof fn late_reply_changes_nothing(
  before: Handovers,
  roster: Roster,
  others: [Reply],
  with_late: [Reply],
  late: Reply,
  now: Moment,
) {
  require every ask in before.asks {
    if ask.id == late.id { is_called_off(ask.turn, roster) }
  }

  require others == with_late.filter(reply => reply.id != late.id)
  claim before.settled(roster, with_late, now) == before.settled(roster, others, now)
}

pub fn Handovers.ask_what_is_due(edit self, roster: Roster, now: Moment, new_id: fn() -> Text) {
  claim every ask in @asks { ask.answer is :pending or (old @asks).has(ask) }
  claim every ask in old @asks { @asks.has(ask) }

  for turn in @due(roster, now) {
    if @asks.any(ask => ask.turn == turn) { continue }
    person = roster.person(turn.person) else panic("only staff are rostered")
    @asks.push(Ask { id: new_id(), turn, handset: person.handset })
  }
}

pub fn Handovers.unanswered(self) -> List<Ask> { @asks.filter(ask => ask.answer is :pending) }
