// Which messages to send, so that each handset's last one about a number agrees with where it goes.
import json { Json }
import ./forwarding { Table }
import ./sending { Ledger, Sendable }
import ./timeline { Holding, Reason }

// One reading of the forwarding. `is_final` says that the forwarder has no more changes to try.
pub data Reading { table: Table, holdings: Map<Text, Holding>, is_final: Bool }

// The role isn't part of this, since a role that's renamed hasn't left anyone.
pub data Recipient { handset: Text, number: Text }

pub type Status = has(Reason) | has_unplanned | released

pub data Message { to: Recipient, role: Text, status: Status }

table wording(reason: Reason) -> Str {
  :shift    => "for your shift"
  :swap     => "as a swap"
  :overrun  => "for a few more minutes, while the next person takes over"
  :cover    => "as cover"
  :fallback => "as its fallback"
}

pub Message is Sendable {
  fn handset(self) -> Text { @to.handset }

  fn text(self) -> Text {
    duty = "{@role} ({@to.number})"
    match @status {
      :has(reason) => "You have {duty} {wording(reason)}."
      :has_unplanned => "You have {duty} for now, as its calls are forwarded to you."
      :released => "You no longer have {duty}."
    }
  }
}

// Someone who may believe that they have a number.
pub data Believer { to: Recipient, role: Text }

fn Message.believer(self) -> Believer { Believer { to: @to, role: @role } }

// `unconfirmed` are the messages that may still be on their way.
pub data Believers { all: List<Believer> = [], unconfirmed: List<Message> = [] }
pub Believers is Json { is_saved = true }

pub fn holders_in(holdings: Map<Text, Holding>) -> List<Believer> {
  holdings.filter_map((number, holding) => {
    :person(held) = holding.holder else return none
    Believer { to: Recipient { handset: held.handset, number }, role: holding.role }
  })
}

// The status is none if it isn't known what they last saw.
data Told { role: Text, status: Status? }

// A stray is a message that seemed to fail. It may still be shown for up to this long afterward.
pub const longest_delay = 1m

pub type Outbox {
  told: Map<Recipient, Told> = Map(),  // Someone who knows that a number has gone isn't listed.
  strays: Map<Message, MonotonicTime> = Map(),  // When each of these last failed.
}

pub Outbox is Ledger {
  Item = Message

  fn mark_sent(edit self, message: Message) {
    if message.status is :released {
      @told.swap_remove(message.to)
    } else {
      @told[message.to] = Told { role: message.role, status: message.status }
    }
  }

  fn mark_failed(edit self, message: Message, now: MonotonicTime) {
    @doubt(message.believer())
    @strays[message] = now
  }
}

// Carries on from what the last run saved.
pub fn Outbox.new(saved: Believers, now: MonotonicTime) -> Outbox {
  var outbox = Outbox {}
  for message in saved.unconfirmed { outbox.mark_failed(message, now) }
  for believer in saved.all { outbox.doubt(believer) }
  outbox
}

fn Outbox.listed(self) -> List<Believer> {
  @told.map((to, told) => Believer { to, role: told.role })
}

// Returns what the next run has to know, if this one stops while it's sending these.
pub fn Outbox.believers(self, sending: [Message]) -> Believers {
  var unconfirmed = @strays.keys()
  for message in sending { unconfirmed.push_unique(message) }
  Believers { all: @listed(), unconfirmed }
}

// They'll be told where they stand, whatever they were told before.
pub fn Outbox.doubt(edit self, believer: Believer) {
  @told[believer.to] = Told { role: believer.role, status: none }
}

// A stray may have been shown after a newer message, so that one is repeated once it's safe to.
pub fn Outbox.outwait_strays(edit self, now: MonotonicTime) {
  for message, failed_at in copy @strays {
    if now - failed_at < longest_delay { continue }
    @strays.swap_remove(message)
    latest = @told.get(message.to) else Told { role: message.role, status: :released }
    if latest != Told { role: message.role, status: message.status } {
      @doubt(Believer { to: message.to, role: latest.role })
    }
  }
}

// Only the latest news is sent, so an outage leaves no backlog of messages that are out of date.
pub fn Outbox.news(self, reading: Reading) -> List<Message> {
  claim every message in result { is_true(message, reading.table) }

  // When there's nothing left to send, everyone who holds a number has been told so, and everyone
  // who was last told that they have one does.
  claim if result.is_empty() and reading.is_final {
    are_holders_told = every number, holding in reading.holdings {
      if holding.holder is :person(held) {
        @told.get(Recipient { handset: held.handset, number })?.status is not none
      }
    }

    are_holders_told and every to, _ in @told { reading.table.end_of(to.number) == to.handset }
  }

  newcomers = holders_in(reading.holdings).filter(holder => not @told.has(holder.to))
  (@listed() + newcomers).filter_map(believer => @news_for(believer, reading))
}

fn Outbox.news_for(self, believer: Believer, reading: Reading) -> Message? {
  claim if result is some(message) {
    message.to == believer.to and is_true(message, reading.table)
  }

  // Once the forwarder has finished, only someone who knows that they have the number hears
  // nothing.
  claim if result is none and reading.is_final {
    reading.table.end_of(believer.to.number) == believer.to.handset
      and @told.get(believer.to)?.status is not none
  }

  Believer { to, role } = believer

  // This asks the table, as a number that has left the roster has no holding but still rings.
  if reading.table.end_of(to.number) != to.handset {
    return Message { to, role, status: :released }
  }

  told = @told.get(to)
  if reading.holdings.get(to.number) is some(holding)
      and holding.holder is :person(held)
      and held.reason is some(reason) {
    if told == Told { role: holding.role, status: :has(reason) } { return none }
    return Message { to, role: holding.role, status: :has(reason) }
  }

  // They have it against the plan, which is only news if they don't know and it isn't about to
  // move.
  if told?.status is not none or not reading.is_final { return none }
  Message { to, role, status: :has_unplanned }
}

// A message says that the handset has the number if calls to it ring there, and not otherwise.
spec fn is_true(message: Message, table: Table) -> Bool {
  (message.status is not :released) == (table.end_of(message.to.number) == message.to.handset)
}
