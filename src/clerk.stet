// The job that follows the roster file, and matches people's answers to it, and saves them.
import error
import io
import json
import uuid
import ./board { Board, Desk }
import ./handovers { Ask, Handovers, Reply }
import ./roster { Roster }
import ./rounds { Warnings }

pub type Clerk {
  roster_path: Path,
  source: List<u8>,  // What `current` was parsed from.
  current: Frozen<Roster>,
  handovers: Handovers,
  saved_path: Path,
  saved: Handovers,
}

// `replies` are those that were waiting when the worker started.
pub fn Clerk.open(take roster_path: Path, state: Path, replies: [Reply]) -> Clerk {
  source = roster.read_file(roster_path)
  current = Frozen.of(roster.parse(source))
  saved_path: Path = "{state}/handovers.json"
  saved = load(saved_path)

  // The roster may have changed while the worker was stopped.
  handovers = saved.settled(current.value, replies, Clock.now())
  Clerk { roster_path, source, current, handovers, saved_path, saved }
}

fn load(path: Path) -> Handovers {
  contents = io.read(path) catch io.Error { reason: :missing, .. } { return Handovers.new() }
  json.decode_saved<Handovers>(contents) catch e {
    fail error.other("{path.display()} is damaged, so remove it to ask everyone again: {e}")
  }
}

pub fn Clerk.desk(self) -> Desk {
  Desk { roster: @current, handovers: Frozen.of(@handovers), is_saved: @is_saved() }
}

fn Clerk.is_saved(self) -> Bool { @handovers == @saved }

pub fn Clerk.run(edit self) { rounds.repeat((edit warnings) => @catch_up(edit warnings)) }

fn Clerk.catch_up(edit self, edit warnings: Warnings) {
  // If a swap was canceled before it was accepted, a roster that's read after the acceptance has
  // the cancellation in it.
  claim before Board.replies() { roster.read_file never called }
  claim before Handovers.settled(_, _, _, _) { roster.read_file called }

  var replies = Board.replies()
  @reload_roster() catch e {
    warnings.add("still using the last good roster: {e}")

    // The broken file may cancel a swap, so those answers wait until it's mended.
    swaps = @handovers.asks.filter(ask => ask.turn.swap is not none)
    replies.retain(reply => not swaps.any(ask => ask.id == reply.id))
  }

  now = Clock.now()
  var handovers = @handovers.settled(@current.value, replies, now)
  handovers.ask_what_is_due(@current.value, now, () => "{uuid.v4(Random.bytes(16))}")
  for ask in handovers.asks {
    if not @handovers.asks.has(ask) { log(ask) }
  }

  @handovers = handovers

  // Calls matter more than the file, so a failed save stops nothing.
  @save() catch e {
    warnings.add("can't save the answers, so a restart may ask again: {e}")
  }

  Board.set_desk(@desk())
}

fn Clerk.save(edit self) {
  if @is_saved() { return }
  io.save(@saved_path, json.encode(@handovers))
  @saved = @handovers
}

fn Clerk.reload_roster(edit self) {
  source = roster.read_file(@roster_path)
  if source == @source { return }
  @current = Frozen.of(roster.parse(source))
  @source = source
  Log.line("the roster has changed")
}

fn log(ask: Ask) {
  Log.line("handover of {ask.turn.role} to {ask.turn.person} at {ask.turn.start}: {ask.answer}")
}
