// Who is on duty at a given time, going by the answers and the swaps that have begun.
part of handovers

fn swap_turn(role: Role, swap: Swap) -> Turn {
  Turn { role: role.name, person: swap.person, start: swap.start, swap: swap.id }
}

pub fn Handovers.is_accepted(self, turn: Turn) -> Bool {
  @asks.any(ask => ask.turn == turn and ask.answer is :accepted)
}

fn Handovers.is_running(self, swap: Turn, time: Moment) -> Bool {
  @begun_swaps.any(begun => begun.swap == swap and begun.since() <= time < begun.end)
}

fn swap_turn_at(role: Role, time: Moment) -> Turn? {
  swap = try role.swaps.first_where(swap => not swap.canceled and swap.start <= time < swap.end)
  swap_turn(role, swap)
}

fn shift_at(role: Role, time: Moment) -> read Shift? {
  role.shifts.first_where(shift => shift.start <= time < shift.end)
}

// Taking the role back after a swap is a handover too, so it starts a new turn.
fn Handovers.shift_turn_at(self, role: Role, time: Moment) -> Turn? {
  claim match shift_at(role, time) {
    none => result is none
    some(shift) => result is some(turn)
      and turn.role == role.name
      and turn.person == shift.person
      and turn.swap is none
      and shift.start <= turn.start <= time
      and @is_handover(role, shift, turn.start)
      and @has_no_swap_ending(role, turn.start, time)
  }

  shift = try shift_at(role, time)
  var start = shift.start
  for begun in @begun_swaps {
    if begun.swap.role == role.name and start < begun.end <= time { start = begun.end }
  }

  Turn { role: role.name, person: shift.person, start }
}

// Returns the turn of the person who ought to have the role. A swap only counts once it has begun.
pub fn Handovers.turn_at(self, role: Role, time: Moment) -> Turn? {
  if swap_turn_at(role, time) is some(turn) and @is_accepted(turn) and @is_running(turn, time) {
    return turn
  }

  @shift_turn_at(role, time)
}

pub fn Handovers.accepted_turn_at(self, role: Role, time: Moment) -> Turn? {
  claim if result is some(turn) { @has_taken_on(role, turn, time) }

  // Once a swap has begun, its person is on duty until it ends.
  claim every swap in role.swaps {
    if has_no_overlap(role, time) and @is_in_force(role, swap, time) {
      result is some(turn) and turn.person == swap.person and turn.swap == swap.id
    }
  }

  // Otherwise it's whoever has the shift, if they have accepted it.
  claim every shift in role.shifts {
    every start: Moment {
      if has_no_overlap(role, time)
          and (every swap in role.swaps { not @is_in_force(role, swap, time) })
          and @is_working(role, shift, start, time) {
        result is some(turn) and turn.person == shift.person and turn.swap is none
      }
    }
  }

  turn = try @turn_at(role, time)
  if @is_accepted(turn) { turn } else { none }
}

// Returns `first`, and each later time up to `last` at which a turn may begin.
fn Handovers.turning_points(self, role: Role, first: Moment, last: Moment) -> List<Moment> {
  claim every time in result { time == first or first < time <= last }

  var times: List<Moment> = [first]
  for shift in role.shifts {
    if first < shift.start <= last { times.push(shift.start) }
  }

  for swap in role.swaps {
    if first < swap.start <= last { times.push(swap.start) }
    if first < swap.end <= last { times.push(swap.end) }
  }

  for begun in @begun_swaps {
    if begun.swap.role != role.name { continue }
    if first < begun.since() <= last { times.push(begun.since()) }
    if first < begun.end <= last { times.push(begun.end) }
  }

  times
}

pub fn Handovers.was_on_duty(self, role: Role, name: Str, first: Moment, last: Moment) -> Bool {
  claim if result and first <= last {
    any time: Moment {
      first <= time <= last and @accepted_turn_at(role, time) is some(turn) and turn.person == name
    }
  }

  @turning_points(role, first, last).any(time => {
    @accepted_turn_at(role, time) is some(turn) and turn.person == name
  })
}

// ## Terms for the claims

// The swap has been accepted as it now stands, and isn't canceled.
spec fn Handovers.is_agreed(self, role: Role, swap: Swap) -> Bool {
  not swap.canceled and any ask in @asks {
    ask.answer is :accepted
      and ask.turn.role == role.name
      and ask.turn.person == swap.person
      and ask.turn.swap == swap.id
      and ask.turn.start == swap.start
  }
}

spec fn Handovers.is_in_force(self, role: Role, swap: Swap, time: Moment) -> Bool {
  has_begun = any begun in @begun_swaps {
    (begun.began else swap.start) <= time < begun.end
      and begun.swap.role == role.name
      and begun.swap.person == swap.person
      and begun.swap.swap == swap.id
      and begun.swap.start == swap.start
  }

  swap.start <= time < swap.end and @is_agreed(role, swap) and has_begun
}

// The role is handed to the shift's person at this time, as the shift begins or a swap ends.
spec fn Handovers.is_handover(self, role: Role, shift: Shift, time: Moment) -> Bool {
  time == shift.start
    or any begun in @begun_swaps { begun.swap.role == role.name and begun.end == time }
}

spec fn Handovers.has_no_swap_ending(self, role: Role, after: Moment, until: Moment) -> Bool {
  every begun in @begun_swaps {
    if after < begun.end <= until { begun.swap.role != role.name }
  }
}

// The time is within the shift, and its person said yes to the latest handover, which was at
// `start`.
spec fn Handovers.is_working(self, role: Role, shift: Shift, start: Moment, time: Moment) -> Bool {
  said_yes = any ask in @asks {
    ask.answer is :accepted
      and ask.turn.role == role.name
      and ask.turn.person == shift.person
      and ask.turn.swap is none
      and ask.turn.start == start
  }

  said_yes
    and shift.start <= start <= time < shift.end
    and @is_handover(role, shift, start)
    and @has_no_swap_ending(role, start, time)
}

// The roster has the turn's person down for the role at this time, and they said yes to that very
// shift or swap.
pub spec fn Handovers.has_taken_on(self, role: Role, turn: Turn, time: Moment) -> Bool {
  if turn.swap is some(id) {
    any swap in role.swaps {
      swap.id == id and swap.person == turn.person and @is_in_force(role, swap, time)
    }
  } else {
    any shift in role.shifts {
      shift.person == turn.person and @is_working(role, shift, turn.start, time)
    }
  }
}

// At most one shift and one live swap include this time, as on any roster that's accepted.
spec fn has_no_overlap(role: Role, time: Moment) -> Bool {
  (every first in role.shifts {
    every second in role.shifts {
      if first.start <= time < first.end and second.start <= time < second.end { first == second }
    }
  })
    and every first in role.swaps {
      every second in role.swaps {
        if first.start <= time < first.end and second.start <= time < second.end {
          first.canceled or second.canceled or first == second
        }
      }
    }
}
