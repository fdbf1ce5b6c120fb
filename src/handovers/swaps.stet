// When each accepted swap begins and ends.
part of handovers

// A swap that has taken its role, which has to be handed back at `end`. That's kept here because
// the roster's past may be tidied or corrected. Earlier releases didn't save `began`.
pub data BegunSwap { swap: Turn, end: Moment, began: Moment? = none }

pub BegunSwap is Json { end as "at" }

fn BegunSwap.since(self) -> Moment { @began else @swap.start }

// An accepted swap that will have room at `begins`, if nothing changes first. That's worked out
// ahead so that the other jobs never see the shift in force when the swap should be. It's only a
// type of its own because handovers.json spells the two differently.
pub data ForeseenSwap { swap: Turn, begins: Moment, end: Moment }

pub ForeseenSwap is Json { begins as "at" }

fn ForeseenSwap.as_begun(self) -> BegunSwap { BegunSwap { swap: @swap, end: @end, began: @begins } }

// Returns none if the turn isn't for a live swap on the roster.
fn end_of_swap(turn: Turn, roster: Roster) -> Moment? {
  claim if roster.role(turn.role) is some(role) {
    match result {
      some(end) => any swap in role.swaps {
        not swap.canceled and swap.id == turn.swap and swap.end == end
      }
      none => every swap in role.swaps { swap.canceled or swap_turn(role, swap) != turn }
    }
  }

  role = try roster.role(turn.role)
  role.swaps.first_where(swap => not swap.canceled and swap_turn(role, swap) == turn)?.end
}

// Counts each foreseen swap that has passed altogether, as during a stop, as one that ran, so that
// it has to be handed back. The rest have moved nothing yet, so they're dropped to be judged again.
fn Handovers.with_missed_swaps(self, now: Moment) -> Handovers {
  Handovers {
    ..self,
    foreseen_swaps: @foreseen_swaps.filter(foreseen => foreseen.end <= now),
  }.with_due_swaps_begun(now)
}

// Moves the end of each running swap to where the roster has it, and forgets those long over.
fn Handovers.with_swap_ends_from(self, roster: Roster, now: Moment) -> Handovers {
  // The clock may have been put back, and earlier releases saved swaps that were still to begin.
  started = @begun_swaps.filter(begun => begun.swap.start <= now)
  stopped = started.filter(begun => begun.with_end_from(roster, now).end <= now < begun.end)
  Handovers {
    ..self,
    asks: @asks.filter(ask => not stopped.any(it => is_voided_by(it.swap, ask.turn, roster, now))),
    begun_swaps: started
      .map(begun => begun.with_end_from(roster, now))
      .filter(begun => begun.matters(roster, now)),
  }
}

// Its end follows the roster until that has come. If it's called off, it ends now.
fn BegunSwap.with_end_from(self, roster: Roster, now: Moment) -> BegunSwap {
  if @end <= now { return self }

  // It stays begun if the clock is put back.
  BegunSwap { ..self, end: end_of_swap(@swap, roster) else now, began: min(@since(), now) }
}

fn BegunSwap.matters(self, roster: Roster, now: Moment) -> Bool {
  roster.role(@swap.role) is some(role) and @end > horizon(role, roster, now)
}

// When a swap stops early, the answers about its role's earlier turns are void. So they put nobody
// back on duty, and earn nobody an overrun.
fn is_voided_by(stopped: Turn, turn: Turn, roster: Roster, now: Moment) -> Bool {
  turn.role == stopped.role
    and turn != stopped
    and turn.start <= now
    and not (end_of_swap(turn, roster) is some(end) and now < end)
}

// Works out when each accepted swap will have room, which may be now.
fn Handovers.with_swaps_foreseen(self, roster: Roster, now: Moment) -> Handovers {
  claim result.asks == @asks and result.begun_swaps == @begun_swaps
  claim every foreseen in result.foreseen_swaps {
    now <= foreseen.begins and end_of_swap(foreseen.swap, roster) == foreseen.end
  }

  var later = copy self, foreseen_swaps = List<ForeseenSwap>()
  for begins in @chances_to_begin(roster, now) {
    for swap in later.ready_swaps(roster, begins) {
      end = end_of_swap(swap, roster) else panic("a waiting swap is on the roster")
      foreseen = ForeseenSwap { swap, begins, end }
      later.begun_swaps.push(foreseen.as_begun())
      foreseen_swaps.push(foreseen)
    }
  }

  Handovers { ..self, foreseen_swaps }
}

// Returns, in order, each time from now on at which a swap may find room. That's when it starts, or
// when its person comes off another turn.
fn Handovers.chances_to_begin(self, roster: Roster, now: Moment) -> List<Moment> {
  claim every time in result { now <= time }

  accepted = @asks.filter(ask => ask.answer is :accepted).map(ask => ask.turn)
  unbegun = accepted.filter(turn => turn.swap is not none and not @is_running(turn, now))
  var times = Set.of([now])
  for turn in accepted {
    if not unbegun.any(swap => swap.person == turn.person) { continue }
    role = roster.role(turn.role) else continue
    end = if turn.swap is none {
      shift_at(role, turn.start)?.end
    } else {
      end_of_swap(turn, roster)
    }

    times.extend([turn.start, end else continue])
  }

  times.keys().filter(time => time >= now).sorted()
}

// Returns the waiting swaps that have room. Only being on duty uses up room, and cover doesn't.
fn Handovers.ready_swaps(self, roster: Roster, time: Moment) -> List<Turn> {
  var waiting = List<Move>(), spare = Map<Text, Int>()
  for index, role in roster.roles {
    giver = @accepted_turn_at(role, time)?.person
    if giver is some(name) {
      spare.get_or_insert_by(name, () => roster.max_roles_of(name)) -= 1
    }

    taker = @waiting_swap(role, time)?.person else continue
    _ = spare.get_or_insert_by(taker, () => roster.max_roles_of(taker))
    waiting.push(Move { role: index, giver, taker })
  }

  room.moves_that_fit(waiting, spare)
    .filter_map(move => @waiting_swap(roster.roles[move.role], time))
}

// Returns the role's swap for this time, if it has been accepted and hasn't begun.
pub fn Handovers.waiting_swap(self, role: Role, time: Moment) -> Turn? {
  turn = try swap_turn_at(role, time)
  if @is_accepted(turn) and not @is_running(turn, time) { turn } else { none }
}

// Begins each swap that was foreseen to begin by now.
fn Handovers.with_due_swaps_begun(self, now: Moment) -> Handovers {
  due = @foreseen_swaps.filter(foreseen => foreseen.begins <= now)
  Handovers {
    ..self,
    begun_swaps: @begun_swaps + due.map(foreseen => foreseen.as_begun()),
    foreseen_swaps: @foreseen_swaps.filter(foreseen => foreseen.begins > now),
  }
}

pub fn Handovers.when_next_swap_begins(self) -> Moment? {
  @foreseen_swaps.map(foreseen => foreseen.begins).min()
}

// Says whether this still shows who is on duty, or has to be updated first.
pub fn Handovers.is_up_to_date_at(self, now: Moment) -> Bool {
  @foreseen_swaps.all(foreseen => now < foreseen.begins)
    and not @begun_swaps.any(begun => now < begun.since() and now < begun.end)
}
