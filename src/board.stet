// What the worker's jobs share. Each leaves what it has learned here, and none waits for another.
import ./handovers { Handovers, Reply }
import ./placements { Placements }
import ./roster { Roster }
import ./timeline { Entry, Holding }

// The roster, and the answers that were settled against that same roster.
pub data Desk { roster: Frozen<Roster>, handovers: Frozen<Handovers>, is_saved: Bool }

pub type Whiteboard {
  latest_desk: Desk,
  latest_placements: Placements,
  handsets: Set<Text>? = none,
  latest_replies: List<Reply> = [],
  entries: List<Entry> = [],
  latest_holdings: List<Holding> = [],
}

pub shared port Board = Whiteboard {
  desk,
  set_desk,
  placements,
  set_placements,
  reachable,
  set_reachable,
  replies,
  set_replies,
  record,
  unwritten,
  mark_written,
  holdings,
  set_holdings,
}

pub fn Whiteboard.new(take desk: Desk, take placements: Placements) -> Whiteboard {
  Whiteboard { latest_desk: desk, latest_placements: placements }
}

fn Whiteboard.desk(self) -> Desk { @latest_desk }
fn Whiteboard.set_desk(edit self, take desk: Desk) { @latest_desk = desk }

fn Whiteboard.placements(self) -> Placements { @latest_placements }

fn Whiteboard.set_placements(edit self, take placements: Placements) {
  @latest_placements = placements
}

// Returns none until the handsets have been polled.
fn Whiteboard.reachable(self) -> Set<Text>? { @handsets }
fn Whiteboard.set_reachable(edit self, take handsets: Set<Text>) { @handsets = handsets }

fn Whiteboard.replies(self) -> List<Reply> { @latest_replies }
fn Whiteboard.set_replies(edit self, take replies: List<Reply>) { @latest_replies = replies }

fn Whiteboard.record(edit self, take entries: List<Entry>) { @entries.append(entries) }
fn Whiteboard.unwritten(self) -> List<Entry> { @entries }
fn Whiteboard.mark_written(edit self, count: Size) { @entries.remove_range(0, count) }

fn Whiteboard.holdings(self) -> List<Holding> { @latest_holdings }
fn Whiteboard.set_holdings(edit self, take holdings: List<Holding>) { @latest_holdings = holdings }
