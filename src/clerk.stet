// The job that follows the roster file, and matches people's answers to it.
import error
import io
import json
import tasks
import uuid
import ./board { Answers, Board, Desk }
import ./disk { Rereader }
import ./handovers { Ask, Handovers, Reply }
import ./memo
import ./prompter
import ./roster { Roster }
import ./rounds { Warnings }
import ./troubles

pub type Clerk {
  roster_file: Rereader,
  source: List<u8>,  // What `current` was parsed from.
  current: Frozen<Roster>,
  handovers: Handovers,
  updated_at: Moment,
  is_roster_broken: Bool = false,
}

// `replies` are those that were waiting when the worker started.
pub fn Clerk.open(take roster_path: Path, saved: Handovers, replies: [Reply]) -> Clerk {
  now = Clock.now()
  source = io.read(roster_path)
  current = Frozen.of(roster.parse(source, now))

  // The roster may have changed while the worker was stopped.
  handovers =
    saved.updated(current.value, replies, now).with_offers_answered(current.value, replies, now)

  Clerk { roster_file: Rereader.new(roster_path), source, current, handovers, updated_at: now }
}

pub fn load_answers(path: Path) -> Handovers {
  contents = io.read(path) catch io.Error { reason: :missing, .. } { return Handovers.new() }
  json.decode_saved<Handovers>(contents) catch e {
    fail error.other("{path.display()} is damaged, so remove it to ask everyone again: {e}")
  }
}

pub fn Clerk.desk(self, is_saved: Bool) -> Desk {
  Desk {
    roster: @current,
    is_roster_broken: @is_roster_broken,
    handovers: Frozen.of(@handovers),
    updated_at: @updated_at,
    is_saved,
  }
}

pub fn Clerk.run(edit self) {
  rounds.repeat_with(rest, (edit warnings) => @catch_up(edit warnings))
}

// Wakes as a swap comes due, since it only begins once the roster has been read again.
fn rest(pause: Duration) -> Bool {
  until_next = Answers.get().when_next_swap_begins().map(at => at - Clock.now())
  tasks.sleep(min(pause, until_next else pause)) is :woke
}

fn Clerk.catch_up(edit self, edit warnings: Warnings) {
  // If a swap was canceled before it was accepted, or before its start, a roster that's read after
  // that has the cancellation in it.
  claim before Clock.now() { Rereader.read never called }
  claim before Board.replies() { Rereader.read never called }
  claim before Handovers.updated(_, _, _, _) { Rereader.read called }
  claim before Handovers.with_offers_answered(_, _, _, _) { Rereader.read called }

  var replies = Board.replies()
  now = Clock.now()
  @is_roster_broken = false
  @reload_roster(now) catch e {
    @is_roster_broken = true
    warnings.add("still using the last good roster: {e}")

    // The broken file may cancel a swap, so those answers wait until it's mended.
    swaps = @handovers.asks.filter(ask => ask.turn.swap is not none)
    replies.retain(reply => {
      not swaps.any(ask => {
        ask.id == reply.id or (ask.offer?.id == reply.id and reply.answer is :accepted)
      })
    })
  }

  var handovers = @handovers.updated(@current.value, replies, now)
    .with_offers_answered(@current.value, replies, now)

  handovers.ask_what_is_due(@current.value, now, new_id)
  if Board.reading() is some(reading)
      and troubles.coordinator(@current.value, reading.table.forwards) is some(handset) {
    handovers.offer_to(handset, @current.value, now, () => "{prompter.offer_prefix}{new_id()}")
  }

  for ask in handovers.asks {
    if not @handovers.asks.any(was => was.id == ask.id and was.answer == ask.answer) { log(ask) }
  }

  for role in @current.roles {
    swap = handovers.waiting_swap(role, now) else continue
    warnings.add("the swap of {role.name} to {swap.person} is waiting until they have room for it")
  }

  (@handovers, @updated_at) = (handovers, now)
  memo.save(Answers, @handovers)
  Board.set_desk(@desk(Answers.is_saved()))
}

fn Clerk.reload_roster(edit self, now: Moment) {
  source = @roster_file.read()
  if source == @source { return }
  @current = Frozen.of(roster.parse(source, now))
  @source = source
  Log.line("the roster has changed")
}

fn new_id() -> Text { "{uuid.v4(Random.bytes(16))}" }

fn log(ask: Ask) {
  Log.line("handover of {ask.turn.role} to {ask.turn.person} at {ask.turn.start}: {ask.answer}")
}
