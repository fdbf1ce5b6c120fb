// The offers that let the coordinator have a declined question asked again.
part of handovers

// A prompt that lets the coordinator have a declined question asked again. It gets a new id when it
// moves, so that an answer on the old handset matches nothing.
pub data Offer { id: Text, handset: Text, is_declined: Bool = false }

// Makes an offer about each decline, or moves it to this handset if it's unanswered.
pub fn Handovers.offer_to(
  edit self,
  handset: Text,
  roster: Roster,
  now: Moment,
  new_id: fn() -> Text,
) {
  claim @begun_swaps == old @begun_swaps and @foreseen_swaps == old @foreseen_swaps
  claim @asks.size == (old @asks).size and every index, earlier in old @asks {
    is_same_but_for_offer(earlier, @asks[index])
      and if earlier.offer is some(offer) and offer.is_declined { @asks[index] == earlier }
  }

  declines = @declines(roster, now)
  for edit ask in @asks {
    if not declines.has(ask) { continue }
    if ask.offer is some(offer) and (offer.is_declined or offer.handset == handset) { continue }
    ask.offer = Offer { id: new_id(), handset }
  }
}

// Returns each unanswered offer, with the turn that was declined.
pub fn Handovers.open_offers(self) -> List<(Offer, Turn)> {
  @asks.filter_map(ask => {
    offer = try ask.offer
    if offer.is_declined { none } else { (offer, ask.turn) }
  })
}

// Withdraws the offers that no longer stand, and takes in the answers to the rest. Accepting one
// only forgets the decline, so that its turn is due to be asked about like any other.
pub fn Handovers.with_offers_answered(
  self,
  roster: Roster,
  replies: [Reply],
  now: Moment,
) -> Handovers {
  // No reply here puts anyone on duty or takes them off, and no swap begins or comes back.
  claim every turn: Turn { result.is_accepted(turn) == @is_accepted(turn) }
  claim result.begun_swaps == @begun_swaps and result.foreseen_swaps == @foreseen_swaps
  claim every ask in result.asks {
    any earlier in @asks { is_same_but_for_offer(earlier, ask) }
  }

  // A question is only forgotten if it's a decline whose latest offer has just been accepted.
  claim every ask in @asks {
    (any later in result.asks { is_same_but_for_offer(ask, later) })
      or (ask.answer is :declined
        and ask.offer is some(offer)
        and not offer.is_declined
        and replies.has(Reply { id: offer.id, answer: :accepted }))
  }

  claim every ask in @asks {
    if ask.offer is some(offer) and offer.is_declined { result.asks.has(ask) }
  }

  declines = @declines(roster, now)
  asks = @asks.filter_map(ask => {
    ask.after_offer(roster.coordinator is not none and declines.has(ask), replies)
  })

  Handovers { ..self, asks }
}

// Returns none if the coordinator wants it asked again. `may_ask_again` says whether its offer
// still stands.
fn Ask.after_offer(self, may_ask_again: Bool, replies: [Reply]) -> Ask? {
  offer = @offer else return self
  if offer.is_declined { return self }
  if not may_ask_again { return Ask { ..self, offer: none } }
  match replies.first_where(reply => reply.id == offer.id)?.answer else :pending {
    :pending => self
    :accepted => none
    :declined => Ask { ..self, offer: Offer { ..offer, is_declined: true } }
  }
}

spec fn is_same_but_for_offer(first: Ask, second: Ask) -> Bool {
  first.id == second.id and first.turn == second.turn and first.answer == second.answer
}
