// The job that follows the roster file, and matches people's answers to it.
import uuid
import ./board { Board, Desk }
import ./handovers { Ask, Handovers }
import ./roster { Roster }
import ./rounds { Warnings }

pub type Clerk {
  roster_path: Path,
  source: List<u8>,  // What `current` was parsed from.
  current: Frozen<Roster>,
  handovers: Handovers,
}

pub fn Clerk.open(take roster_path: Path) -> Clerk {
  source = roster.read_file(roster_path)
  current = Frozen.of(roster.parse(source))
  Clerk { roster_path, source, current, handovers: Handovers.new() }
}

pub fn Clerk.desk(self) -> Desk { Desk { roster: @current, handovers: Frozen.of(@handovers) } }

pub fn Clerk.run(edit self) { rounds.repeat((edit warnings) => @catch_up(edit warnings)) }

fn Clerk.catch_up(edit self, edit warnings: Warnings) {
  // Keep this order. If a swap was canceled before it was accepted, a roster that's read after the
  // acceptance has the cancellation in it.
  var replies = Board.replies()
  @reload_roster() catch e {
    warnings.add("still using the last good roster: {e}")

    // The broken file may cancel a swap, so those answers wait until it's mended.
    swaps = @handovers.asks.filter(ask => ask.turn.swap is not none)
    replies.retain(reply => not swaps.any(ask => ask.id == reply.id))
  }

  now = Clock.now()
  var handovers = @handovers.settled(@current.value, replies, now)
  handovers.ask_what_is_due(@current.value, now, () => "{uuid.v4(Random.bytes(16))}")
  for ask in handovers.asks {
    if not @handovers.asks.has(ask) { log(ask) }
  }

  @handovers = handovers
  Board.set_desk(@desk())
}

fn Clerk.reload_roster(edit self) {
  source = roster.read_file(@roster_path)
  if source == @source { return }
  @current = Frozen.of(roster.parse(source))
  @source = source
  Log.line("the roster has changed")
}

fn log(ask: Ask) {
  Log.line("handover of {ask.turn.role} to {ask.turn.person} at {ask.turn.start}: {ask.answer}")
}
