// Who has been asked to take a role, what they answered, and so who is on duty. This file has the
// record and the steps that update it, and each part has the rules for one side of it.
part handovers/duty, handovers/swaps, handovers/questions, handovers/offers

import json { Json }
import zone { Zone }
import ./room { Move }
import ./roster { Name, Role, Roster, Shift, Swap }

// What a person is asked to accept: a role from some time on, by a shift or by the swap with this
// id. It has no end, so a shift can be made longer or shorter without asking again.
pub data Turn { role: Name, person: Name, start: Moment, swap: Name? = none }

pub fn Turn.shown_start(self, local_zone: Zone) -> Text { local_zone.format("%a %H:%M", @start) }

pub type Answer = pending | accepted | declined

// An id is never used again, so an answer to a question that was withdrawn matches nothing, even if
// the same turn is back on the roster.
pub data Ask {
  id: Text,
  turn: Turn,
  handset: Text,
  answer: Answer = :pending,
  offer: Offer? = none,
}

pub data Reply { id: Text, answer: Answer }

pub type Handovers {
  pub readonly asks: List<Ask> = [],
  begun_swaps: List<BegunSwap> = [],
  foreseen_swaps: List<ForeseenSwap> = [],
}

pub Handovers is Json {
  is_saved = true
  begun_swaps as "handbacks"
  foreseen_swaps as "beginnings"
}

pub fn Handovers.new() -> Handovers { Handovers {} }

// Whatever has ended by this time no longer matters. So a swap matters for as long as the shift
// that it interrupted does.
fn horizon(role: Role, roster: Roster, now: Moment) -> Moment {
  recently = now - roster.overrun()
  shift_at(role, recently)?.start else recently
}

// Takes in the time, the roster and the replies, in that order. The roster has to have been read
// after the other two were, so that a cancellation that came first is seen first.
pub fn Handovers.updated(self, roster: Roster, replies: [Reply], now: Moment) -> Handovers {
  // Nothing counts as accepted unless a reply to that very question said so.
  claim every ask in result.asks {
    if ask.answer is :accepted {
      any earlier in @asks {
        earlier.id == ask.id
          and earlier.turn == ask.turn
          and (earlier.answer is :accepted or replies.has(Reply { id: ask.id, answer: :accepted }))
      }
    }
  }

  // A swap only begins if it stands on this roster, unless it has passed altogether unseen.
  claim every begun in result.begun_swaps {
    (any earlier in @begun_swaps { earlier.swap == begun.swap })
      or (any foreseen in @foreseen_swaps { foreseen.swap == begun.swap and foreseen.end <= now })
      or end_of_swap(begun.swap, roster) is not none
  }

  // One that begins now takes no time from whoever was on duty until now.
  claim every begun in result.begun_swaps {
    (any earlier in @with_missed_swaps(now).begun_swaps { earlier.swap == begun.swap })
      or begun.began == now
  }

  // A swap that has begun runs from then until the roster says, whatever room its person has.
  claim every begun in @with_missed_swaps(now).begun_swaps {
    if begun.swap.start <= now < begun.end
        and end_of_swap(begun.swap, roster) is some(end)
        and now < end {
      result.begun_swaps.has(BegunSwap { ..begun, end, began: min(begun.since(), now) })
    }
  }

  // If it's called off or cut short, no answer is left that could put a shift's person on duty now.
  claim every begun in @with_missed_swaps(now).begun_swaps {
    if begun.swap.swap is not none
        and begun.swap.start <= now < begun.end
        and (end_of_swap(begun.swap, roster) else now) <= now {
      every ask in result.asks {
        if ask.turn.role == begun.swap.role and ask.turn.swap is none { now < ask.turn.start }
      }
    }
  }

  // No role has to be handed back for any other reason.
  claim every begun in result.begun_swaps {
    (@with_missed_swaps(now).begun_swaps.has(begun) and begun.end <= now)
      or begun.end == (end_of_swap(begun.swap, roster) else now)
  }

  // A hand-back during the current shift is never undone.
  claim every begun in @with_missed_swaps(now).begun_swaps {
    if roster.role(begun.swap.role) is some(role)
        and begun.swap.start <= now
        and horizon(role, roster, now) < begun.end <= now {
      result.begun_swaps.has(begun)
    }
  }

  @with_missed_swaps(now)
    .with_swap_ends_from(roster, now)
    .with_replies(roster, replies, now)
    .with_swaps_foreseen(roster, now)
    .with_due_swaps_begun(now)
}

// The turn is for a swap that has been canceled, or taken off the roster.
spec fn is_called_off(turn: Turn, roster: Roster) -> Bool {
  turn.swap is some(id) and every role in roster.roles {
    every swap in role.swaps {
      if role.name == turn.role and swap.id == id { swap.canceled }
    }
  }
}

// This also covers a reply whose question has already been dropped, as no ask then has its id.
pub proof fn late_reply_changes_nothing(
  before: Handovers,
  roster: Roster,
  others: [Reply],
  with_late: [Reply],
  late: Reply,
  now: Moment,
) {
  require every ask in before.asks {
    if ask.id == late.id { is_called_off(ask.turn, roster) }
  }

  require others == with_late.filter(reply => reply.id != late.id)
  claim if before.updated(roster, with_late, now) returns first
      and before.updated(roster, others, now) returns second {
    first == second
  }

  current = before.with_missed_swaps(now).with_swap_ends_from(roster, now)
  standing = current.standing_asks(roster, now)
  prove if before.with_missed_swaps(now) returns _ {
    every ask in standing { before.asks.has(ask) and ask.id != late.id }
  }

  prove if before.with_missed_swaps(now) returns _ {
    identical(
      current.with_replies(roster, with_late, now),
      current.with_replies(roster, others, now),
    )
  }
}
