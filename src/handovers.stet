// Who has been asked to take a role, what they answered, and so who is on duty.
import json { Json }
import zone { Zone }
import ./room { Move }
import ./roster { Name, Role, Roster, Shift, Swap }

// What a person is asked to accept: a role from some time on, by a shift or by the swap with this
// id. It has no end, so a shift can be made longer or shorter without asking again.
pub data Turn { role: Name, person: Name, start: Moment, swap: Name? = none }

pub fn Turn.shown_start(self, local_zone: Zone) -> Text { local_zone.format("%a %H:%M", @start) }

pub type Answer = pending | accepted | declined

// An id is never used again, so an answer to a question that was withdrawn matches nothing, even if
// the same turn is back on the roster.
pub data Ask {
  id: Text,
  turn: Turn,
  handset: Text,
  answer: Answer = :pending,
  offer: Offer? = none,
}

// A prompt that lets the coordinator have a declined question asked again. It gets a new id when it
// moves, so that an answer on the old handset matches nothing.
pub data Offer { id: Text, handset: Text, is_declined: Bool = false }

pub data Reply { id: Text, answer: Answer }

// A swap that has taken its role, which has to be handed back at `end`. That's kept here because
// the roster's past may be tidied or corrected. Earlier releases didn't save `began`.
pub data BegunSwap { swap: Turn, end: Moment, began: Moment? = none }

pub BegunSwap is Json { end as "at" }

fn BegunSwap.since(self) -> Moment { @began else @swap.start }

// An accepted swap that will have room at `begins`, if nothing changes first. That's worked out
// ahead so that the other jobs never see the shift in force when the swap should be. It's only a
// type of its own because handovers.json spells the two differently.
pub data ForeseenSwap { swap: Turn, begins: Moment, end: Moment }

pub ForeseenSwap is Json { begins as "at" }

fn ForeseenSwap.as_begun(self) -> BegunSwap { BegunSwap { swap: @swap, end: @end, began: @begins } }

pub type Handovers {
  pub readonly asks: List<Ask> = [],
  begun_swaps: List<BegunSwap> = [],
  foreseen_swaps: List<ForeseenSwap> = [],
}

pub Handovers is Json {
  is_saved = true
  begun_swaps as "handbacks"
  foreseen_swaps as "beginnings"
}

pub fn Handovers.new() -> Handovers { Handovers {} }

fn swap_turn(role: Role, swap: Swap) -> Turn {
  Turn { role: role.name, person: swap.person, start: swap.start, swap: swap.id }
}

pub fn Handovers.is_accepted(self, turn: Turn) -> Bool {
  @asks.any(ask => ask.turn == turn and ask.answer is :accepted)
}

fn Handovers.is_running(self, swap: Turn, time: Moment) -> Bool {
  @begun_swaps.any(begun => begun.swap == swap and begun.since() <= time < begun.end)
}

fn swap_turn_at(role: Role, time: Moment) -> Turn? {
  swap = try role.swaps.first_where(swap => not swap.canceled and swap.start <= time < swap.end)
  swap_turn(role, swap)
}

fn shift_at(role: Role, time: Moment) -> read Shift? {
  role.shifts.first_where(shift => shift.start <= time < shift.end)
}

// Taking the role back after a swap is a handover too, so it starts a new turn.
fn Handovers.shift_turn_at(self, role: Role, time: Moment) -> Turn? {
  claim match shift_at(role, time) {
    none => result is none
    some(shift) => result is some(turn)
      and turn.role == role.name
      and turn.person == shift.person
      and turn.swap is none
      and shift.start <= turn.start <= time
      and @is_handover(role, shift, turn.start)
      and @has_no_swap_ending(role, turn.start, time)
  }

  shift = try shift_at(role, time)
  var start = shift.start
  for begun in @begun_swaps {
    if begun.swap.role == role.name and start < begun.end <= time { start = begun.end }
  }

  Turn { role: role.name, person: shift.person, start }
}

// Returns the turn of the person who ought to have the role. A swap only counts once it has begun.
pub fn Handovers.turn_at(self, role: Role, time: Moment) -> Turn? {
  if swap_turn_at(role, time) is some(turn) and @is_accepted(turn) and @is_running(turn, time) {
    return turn
  }

  @shift_turn_at(role, time)
}

// The swap has been accepted as it now stands, and isn't canceled.
spec fn Handovers.is_agreed(self, role: Role, swap: Swap) -> Bool {
  not swap.canceled and any ask in @asks {
    ask.answer is :accepted
      and ask.turn.role == role.name
      and ask.turn.person == swap.person
      and ask.turn.swap == swap.id
      and ask.turn.start == swap.start
  }
}

spec fn Handovers.is_in_force(self, role: Role, swap: Swap, time: Moment) -> Bool {
  has_begun = any begun in @begun_swaps {
    (begun.began else swap.start) <= time < begun.end
      and begun.swap.role == role.name
      and begun.swap.person == swap.person
      and begun.swap.swap == swap.id
      and begun.swap.start == swap.start
  }

  swap.start <= time < swap.end and @is_agreed(role, swap) and has_begun
}

// The role is handed to the shift's person at this time, as the shift begins or a swap ends.
spec fn Handovers.is_handover(self, role: Role, shift: Shift, time: Moment) -> Bool {
  time == shift.start
    or any begun in @begun_swaps { begun.swap.role == role.name and begun.end == time }
}

spec fn Handovers.has_no_swap_ending(self, role: Role, after: Moment, until: Moment) -> Bool {
  every begun in @begun_swaps {
    if after < begun.end <= until { begun.swap.role != role.name }
  }
}

// The time is within the shift, and its person said yes to the latest handover, which was at
// `start`.
spec fn Handovers.is_working(self, role: Role, shift: Shift, start: Moment, time: Moment) -> Bool {
  said_yes = any ask in @asks {
    ask.answer is :accepted
      and ask.turn.role == role.name
      and ask.turn.person == shift.person
      and ask.turn.swap is none
      and ask.turn.start == start
  }

  said_yes
    and shift.start <= start <= time < shift.end
    and @is_handover(role, shift, start)
    and @has_no_swap_ending(role, start, time)
}

// The roster has the turn's person down for the role at this time, and they said yes to that very
// shift or swap.
pub spec fn Handovers.has_taken_on(self, role: Role, turn: Turn, time: Moment) -> Bool {
  if turn.swap is some(id) {
    any swap in role.swaps {
      swap.id == id and swap.person == turn.person and @is_in_force(role, swap, time)
    }
  } else {
    any shift in role.shifts {
      shift.person == turn.person and @is_working(role, shift, turn.start, time)
    }
  }
}

// At most one shift and one live swap include this time, as on any roster that's accepted.
spec fn has_no_overlap(role: Role, time: Moment) -> Bool {
  (every first in role.shifts {
    every second in role.shifts {
      if first.start <= time < first.end and second.start <= time < second.end { first == second }
    }
  })
    and every first in role.swaps {
      every second in role.swaps {
        if first.start <= time < first.end and second.start <= time < second.end {
          first.canceled or second.canceled or first == second
        }
      }
    }
}

pub fn Handovers.accepted_turn_at(self, role: Role, time: Moment) -> Turn? {
  claim if result is some(turn) { @has_taken_on(role, turn, time) }

  // Once a swap has begun, its person is on duty until it ends.
  claim every swap in role.swaps {
    if has_no_overlap(role, time) and @is_in_force(role, swap, time) {
      result is some(turn) and turn.person == swap.person and turn.swap == swap.id
    }
  }

  // Otherwise it's whoever has the shift, if they have accepted it.
  claim every shift in role.shifts {
    every start: Moment {
      if has_no_overlap(role, time)
          and (every swap in role.swaps { not @is_in_force(role, swap, time) })
          and @is_working(role, shift, start, time) {
        result is some(turn) and turn.person == shift.person and turn.swap is none
      }
    }
  }

  turn = try @turn_at(role, time)
  if @is_accepted(turn) { turn } else { none }
}

// Returns `first`, and each later time up to `last` at which a turn may begin.
fn Handovers.turning_points(self, role: Role, first: Moment, last: Moment) -> List<Moment> {
  claim every time in result { time == first or first < time <= last }

  var times: List<Moment> = [first]
  for shift in role.shifts {
    if first < shift.start <= last { times.push(shift.start) }
  }

  for swap in role.swaps {
    if first < swap.start <= last { times.push(swap.start) }
    if first < swap.end <= last { times.push(swap.end) }
  }

  for begun in @begun_swaps {
    if begun.swap.role != role.name { continue }
    if first < begun.since() <= last { times.push(begun.since()) }
    if first < begun.end <= last { times.push(begun.end) }
  }

  times
}

pub fn Handovers.was_on_duty(self, role: Role, name: Str, first: Moment, last: Moment) -> Bool {
  claim if result and first <= last {
    any time: Moment {
      first <= time <= last and @accepted_turn_at(role, time) is some(turn) and turn.person == name
    }
  }

  @turning_points(role, first, last).any(time => {
    @accepted_turn_at(role, time) is some(turn) and turn.person == name
  })
}

// Returns the turns that have begun or soon will, which are the ones to ask about.
fn Handovers.due(self, roster: Roster, now: Moment) -> Set<Turn> {
  var turns = Set<Turn>()
  for role in roster.roles {
    for time in @turning_points(role, now, now + roster.ask_ahead()) {
      if swap_turn_at(role, time) is some(turn) { turns.add(turn) }
      if @turn_at(role, time) is some(turn) { turns.add(turn) }
    }
  }

  turns
}

// Whatever has ended by this time no longer matters. So a swap matters for as long as the shift
// that it interrupted does.
fn horizon(role: Role, roster: Roster, now: Moment) -> Moment {
  recently = now - roster.overrun()
  shift_at(role, recently)?.start else recently
}

// Returns none if the turn isn't for a live swap on the roster.
fn end_of_swap(turn: Turn, roster: Roster) -> Moment? {
  claim if roster.role(turn.role) is some(role) {
    match result {
      some(end) => any swap in role.swaps {
        not swap.canceled and swap.id == turn.swap and swap.end == end
      }
      none => every swap in role.swaps { swap.canceled or swap_turn(role, swap) != turn }
    }
  }

  role = try roster.role(turn.role)
  role.swaps.first_where(swap => not swap.canceled and swap_turn(role, swap) == turn)?.end
}

// Says whether a turn is still on the roster, and recent enough to matter.
fn Handovers.is_current(self, turn: Turn, roster: Roster, now: Moment) -> Bool {
  role = roster.role(turn.role) else return false
  since = horizon(role, roster, now)
  if turn.swap is not none {
    return end_of_swap(turn, roster) is some(end) and end > since
  }

  // An answer about a hand-back that has been called off mustn't count for a later swap's.
  if turn.start > now and @shift_turn_at(role, turn.start) != turn { return false }
  role.shifts.any(shift => {
    shift.end > since and shift.person == turn.person and shift.start <= turn.start < shift.end
  })
}

// Its end follows the roster until that has come. If it's called off, it ends now.
fn BegunSwap.with_end_from(self, roster: Roster, now: Moment) -> BegunSwap {
  if @end <= now { return self }

  // It stays begun if the clock is put back.
  BegunSwap { ..self, end: end_of_swap(@swap, roster) else now, began: min(@since(), now) }
}

fn BegunSwap.matters(self, roster: Roster, now: Moment) -> Bool {
  roster.role(@swap.role) is some(role) and @end > horizon(role, roster, now)
}

// When a swap stops early, the answers about its role's earlier turns are void. So they put nobody
// back on duty, and earn nobody an overrun.
fn is_voided_by(stopped: Turn, turn: Turn, roster: Roster, now: Moment) -> Bool {
  turn.role == stopped.role
    and turn != stopped
    and turn.start <= now
    and not (end_of_swap(turn, roster) is some(end) and now < end)
}

// Moves the end of each running swap to where the roster has it, and forgets those long over.
fn Handovers.with_swap_ends_from(self, roster: Roster, now: Moment) -> Handovers {
  // The clock may have been put back, and earlier releases saved swaps that were still to begin.
  started = @begun_swaps.filter(begun => begun.swap.start <= now)
  stopped = started.filter(begun => begun.with_end_from(roster, now).end <= now < begun.end)
  Handovers {
    ..self,
    asks: @asks.filter(ask => not stopped.any(it => is_voided_by(it.swap, ask.turn, roster, now))),
    begun_swaps: started
      .map(begun => begun.with_end_from(roster, now))
      .filter(begun => begun.matters(roster, now)),
  }
}

// Returns the role's swap for this time, if it has been accepted and hasn't begun.
pub fn Handovers.waiting_swap(self, role: Role, time: Moment) -> Turn? {
  turn = try swap_turn_at(role, time)
  if @is_accepted(turn) and not @is_running(turn, time) { turn } else { none }
}

// Returns the waiting swaps that have room. Only being on duty uses up room, and cover doesn't.
fn Handovers.ready_swaps(self, roster: Roster, time: Moment) -> List<Turn> {
  var waiting = List<Move>(), spare = Map<Text, Int>()
  for index, role in roster.roles {
    giver = @accepted_turn_at(role, time)?.person
    if giver is some(name) {
      spare.get_or_insert_by(name, () => roster.max_roles_of(name)) -= 1
    }

    taker = @waiting_swap(role, time)?.person else continue
    _ = spare.get_or_insert_by(taker, () => roster.max_roles_of(taker))
    waiting.push(Move { role: index, giver, taker })
  }

  room.moves_that_fit(waiting, spare)
    .filter_map(move => @waiting_swap(roster.roles[move.role], time))
}

// Returns, in order, each time from now on at which a swap may find room. That's when it starts, or
// when its person comes off another turn.
fn Handovers.chances_to_begin(self, roster: Roster, now: Moment) -> List<Moment> {
  claim every time in result { now <= time }

  accepted = @asks.filter(ask => ask.answer is :accepted).map(ask => ask.turn)
  unbegun = accepted.filter(turn => turn.swap is not none and not @is_running(turn, now))
  var times = Set.of([now])
  for turn in accepted {
    if not unbegun.any(swap => swap.person == turn.person) { continue }
    role = roster.role(turn.role) else continue
    end = if turn.swap is none {
      shift_at(role, turn.start)?.end
    } else {
      end_of_swap(turn, roster)
    }

    times.extend([turn.start, end else continue])
  }

  times.keys().filter(time => time >= now).sorted()
}

// Works out when each accepted swap will have room, which may be now.
fn Handovers.with_swaps_foreseen(self, roster: Roster, now: Moment) -> Handovers {
  claim result.asks == @asks and result.begun_swaps == @begun_swaps
  claim every foreseen in result.foreseen_swaps {
    now <= foreseen.begins and end_of_swap(foreseen.swap, roster) == foreseen.end
  }

  var later = copy self, foreseen_swaps = List<ForeseenSwap>()
  for begins in @chances_to_begin(roster, now) {
    for swap in later.ready_swaps(roster, begins) {
      end = end_of_swap(swap, roster) else panic("a waiting swap is on the roster")
      foreseen = ForeseenSwap { swap, begins, end }
      later.begun_swaps.push(foreseen.as_begun())
      foreseen_swaps.push(foreseen)
    }
  }

  Handovers { ..self, foreseen_swaps }
}

// Begins each swap that was foreseen to begin by now.
fn Handovers.with_due_swaps_begun(self, now: Moment) -> Handovers {
  due = @foreseen_swaps.filter(foreseen => foreseen.begins <= now)
  Handovers {
    ..self,
    begun_swaps: @begun_swaps + due.map(foreseen => foreseen.as_begun()),
    foreseen_swaps: @foreseen_swaps.filter(foreseen => foreseen.begins > now),
  }
}

pub fn Handovers.when_next_swap_begins(self) -> Moment? {
  @foreseen_swaps.map(foreseen => foreseen.begins).min()
}

// Says whether this still shows who is on duty, or has to be updated first.
pub fn Handovers.is_up_to_date_at(self, now: Moment) -> Bool {
  @foreseen_swaps.all(foreseen => now < foreseen.begins)
    and not @begun_swaps.any(begun => now < begun.since() and now < begun.end)
}

// Counts each foreseen swap that has passed altogether, as during a stop, as one that ran, so that
// it has to be handed back. The rest have moved nothing yet, so they're dropped to be judged again.
fn Handovers.with_missed_swaps(self, now: Moment) -> Handovers {
  Handovers {
    ..self,
    foreseen_swaps: @foreseen_swaps.filter(foreseen => foreseen.end <= now),
  }.with_due_swaps_begun(now)
}

// Whoever has the old handset mustn't answer for someone who has moved to a spare.
fn is_still_open(ask: Ask, roster: Roster, due: Set<Turn>) -> Bool {
  due.has(ask.turn) and roster.person(ask.turn.person)?.handset == ask.handset
}

fn Handovers.standing_asks(self, roster: Roster, now: Moment) -> List<Ask> {
  claim every ask in result { @asks.has(ask) and not is_called_off(ask.turn, roster) }

  due = @due(roster, now)
  @asks.filter(ask => {
    @is_current(ask.turn, roster, now)
      and (ask.answer is not :pending or is_still_open(ask, roster, due))
  })
}

// Only the first answer counts.
fn Ask.after(self, replies: [Reply]) -> Ask {
  if @answer is not :pending { return self }
  reply = replies.first_where(reply => reply.id == @id) else return self
  Ask { ..self, answer: reply.answer }
}

// Drops the questions that no longer stand, and records the answers to the rest.
fn Handovers.with_replies(self, roster: Roster, replies: [Reply], now: Moment) -> Handovers {
  Handovers { ..self, asks: @standing_asks(roster, now).map(ask => ask.after(replies)) }
}

// Takes in the time, the roster and the replies, in that order. The roster has to have been read
// after the other two were, so that a cancellation that came first is seen first.
pub fn Handovers.updated(self, roster: Roster, replies: [Reply], now: Moment) -> Handovers {
  // Nothing counts as accepted unless a reply to that very question said so.
  claim every ask in result.asks {
    if ask.answer is :accepted {
      any earlier in @asks {
        earlier.id == ask.id
          and earlier.turn == ask.turn
          and (earlier.answer is :accepted or replies.has(Reply { id: ask.id, answer: :accepted }))
      }
    }
  }

  // A swap only begins if it stands on this roster, unless it has passed altogether unseen.
  claim every begun in result.begun_swaps {
    (any earlier in @begun_swaps { earlier.swap == begun.swap })
      or (any foreseen in @foreseen_swaps { foreseen.swap == begun.swap and foreseen.end <= now })
      or end_of_swap(begun.swap, roster) is not none
  }

  // One that begins now takes no time from whoever was on duty until now.
  claim every begun in result.begun_swaps {
    (any earlier in @with_missed_swaps(now).begun_swaps { earlier.swap == begun.swap })
      or begun.began == now
  }

  // A swap that has begun runs from then until the roster says, whatever room its person has.
  claim every begun in @with_missed_swaps(now).begun_swaps {
    if begun.swap.start <= now < begun.end
        and end_of_swap(begun.swap, roster) is some(end)
        and now < end {
      result.begun_swaps.has(BegunSwap { ..begun, end, began: min(begun.since(), now) })
    }
  }

  // If it's called off or cut short, no answer is left that could put a shift's person on duty now.
  claim every begun in @with_missed_swaps(now).begun_swaps {
    if begun.swap.swap is not none
        and begun.swap.start <= now < begun.end
        and (end_of_swap(begun.swap, roster) else now) <= now {
      every ask in result.asks {
        if ask.turn.role == begun.swap.role and ask.turn.swap is none { now < ask.turn.start }
      }
    }
  }

  // No role has to be handed back for any other reason.
  claim every begun in result.begun_swaps {
    (@with_missed_swaps(now).begun_swaps.has(begun) and begun.end <= now)
      or begun.end == (end_of_swap(begun.swap, roster) else now)
  }

  // A hand-back during the current shift is never undone.
  claim every begun in @with_missed_swaps(now).begun_swaps {
    if roster.role(begun.swap.role) is some(role)
        and begun.swap.start <= now
        and horizon(role, roster, now) < begun.end <= now {
      result.begun_swaps.has(begun)
    }
  }

  @with_missed_swaps(now)
    .with_swap_ends_from(roster, now)
    .with_replies(roster, replies, now)
    .with_swaps_foreseen(roster, now)
    .with_due_swaps_begun(now)
}

// The turn is for a swap that has been canceled, or taken off the roster.
spec fn is_called_off(turn: Turn, roster: Roster) -> Bool {
  turn.swap is some(id) and every role in roster.roles {
    every swap in role.swaps {
      if role.name == turn.role and swap.id == id { swap.canceled }
    }
  }
}

// This also covers a reply whose question has already been dropped, as no ask then has its id.
pub proof fn late_reply_changes_nothing(
  before: Handovers,
  roster: Roster,
  others: [Reply],
  with_late: [Reply],
  late: Reply,
  now: Moment,
) {
  require every ask in before.asks {
    if ask.id == late.id { is_called_off(ask.turn, roster) }
  }

  require others == with_late.filter(reply => reply.id != late.id)
  claim if before.updated(roster, with_late, now) returns first
      and before.updated(roster, others, now) returns second {
    first == second
  }

  current = before.with_missed_swaps(now).with_swap_ends_from(roster, now)
  standing = current.standing_asks(roster, now)
  prove if before.with_missed_swaps(now) returns _ {
    every ask in standing { before.asks.has(ask) and ask.id != late.id }
  }

  prove if before.with_missed_swaps(now) returns _ {
    identical(
      current.with_replies(roster, with_late, now),
      current.with_replies(roster, others, now),
    )
  }
}

pub fn Handovers.ask_what_is_due(edit self, roster: Roster, now: Moment, new_id: fn() -> Text) {
  claim every ask in @asks { ask.answer is :pending or (old @asks).has(ask) }
  claim every ask in old @asks { @asks.has(ask) }

  for turn in @due(roster, now) {
    if @asks.any(ask => ask.turn == turn) { continue }

    // If the clock is put back, a turn may be due again for someone who has since left.
    person = roster.person(turn.person) else continue
    @asks.push(Ask { id: new_id(), turn, handset: person.handset })
  }
}

pub fn Handovers.unanswered(self) -> List<Ask> { @asks.filter(ask => ask.answer is :pending) }

// Returns the questions that were declined, and would otherwise still be open.
pub fn Handovers.declines(self, roster: Roster, now: Moment) -> List<Ask> {
  due = @due(roster, now)
  @asks.filter(ask => ask.answer is :declined and due.has(ask.turn))
}

// Returns the turns that have started with no answer. It doesn't go by the open questions, as one
// that's following its person to a new handset is missing for a moment after a restart.
pub fn Handovers.overdue(self, roster: Roster, now: Moment) -> List<Turn> {
  @due(roster, now).keys().filter(turn => {
    turn.start <= now
      and not @asks.any(ask => ask.turn == turn and ask.answer is not :pending)
      and roster.person(turn.person) is not none
  })
}

// ## Asking again

// Returns none if the coordinator wants it asked again. `may_ask_again` says whether its offer
// still stands.
fn Ask.after_offer(self, may_ask_again: Bool, replies: [Reply]) -> Ask? {
  offer = @offer else return self
  if offer.is_declined { return self }
  if not may_ask_again { return Ask { ..self, offer: none } }
  match replies.first_where(reply => reply.id == offer.id)?.answer else :pending {
    :pending => self
    :accepted => none
    :declined => Ask { ..self, offer: Offer { ..offer, is_declined: true } }
  }
}

spec fn is_same_but_for_offer(first: Ask, second: Ask) -> Bool {
  first.id == second.id and first.turn == second.turn and first.answer == second.answer
}

// Withdraws the offers that no longer stand, and takes in the answers to the rest. Accepting one
// only forgets the decline, so that its turn is due to be asked about like any other.
pub fn Handovers.with_offers_answered(
  self,
  roster: Roster,
  replies: [Reply],
  now: Moment,
) -> Handovers {
  // No reply here puts anyone on duty or takes them off, and no swap begins or comes back.
  claim every turn: Turn { result.is_accepted(turn) == @is_accepted(turn) }
  claim result.begun_swaps == @begun_swaps and result.foreseen_swaps == @foreseen_swaps
  claim every ask in result.asks {
    any earlier in @asks { is_same_but_for_offer(earlier, ask) }
  }

  // A question is only forgotten if it's a decline whose latest offer has just been accepted.
  claim every ask in @asks {
    (any later in result.asks { is_same_but_for_offer(ask, later) })
      or (ask.answer is :declined
        and ask.offer is some(offer)
        and not offer.is_declined
        and replies.has(Reply { id: offer.id, answer: :accepted }))
  }

  claim every ask in @asks {
    if ask.offer is some(offer) and offer.is_declined { result.asks.has(ask) }
  }

  declines = @declines(roster, now)
  asks = @asks.filter_map(ask => {
    ask.after_offer(roster.coordinator is not none and declines.has(ask), replies)
  })

  Handovers { ..self, asks }
}

// Makes an offer about each decline, or moves it to this handset if it's unanswered.
pub fn Handovers.offer_to(
  edit self,
  handset: Text,
  roster: Roster,
  now: Moment,
  new_id: fn() -> Text,
) {
  claim @begun_swaps == old @begun_swaps and @foreseen_swaps == old @foreseen_swaps
  claim @asks.size == (old @asks).size and every index, earlier in old @asks {
    is_same_but_for_offer(earlier, @asks[index])
      and if earlier.offer is some(offer) and offer.is_declined { @asks[index] == earlier }
  }

  declines = @declines(roster, now)
  for edit ask in @asks {
    if not declines.has(ask) { continue }
    if ask.offer is some(offer) and (offer.is_declined or offer.handset == handset) { continue }
    ask.offer = Offer { id: new_id(), handset }
  }
}

// Returns each unanswered offer, with the turn that was declined.
pub fn Handovers.open_offers(self) -> List<(Offer, Turn)> {
  @asks.filter_map(ask => {
    offer = try ask.offer
    if offer.is_declined { none } else { (offer, ask.turn) }
  })
}
