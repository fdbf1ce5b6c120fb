// What the worker's jobs share. Each leaves what it has learned here, and none waits for another.
import ./alerts { SavedAlerts }
import ./handovers { Handovers, Reply }
import ./memo { Memo }
import ./messages { Believers, Reading }
import ./placements { Placements }
import ./roster { Roster }
import ./timeline { Entry, Holding }

// The last good roster, and the answers that were checked against that same roster.
pub data Desk {
  roster: Frozen<Roster>,
  is_roster_broken: Bool,
  handovers: Frozen<Handovers>,
  updated_at: Moment,
  is_saved: Bool,
}

pub type Whiteboard {
  latest_desk: Desk,
  duty_time: Moment,  // The time by which the jobs judge who is on duty.
  handsets: Set<Text>? = none,
  latest_replies: List<Reply> = [],
  entries: List<Entry> = [],
  latest_reading: Reading? = none,
  first_holdings: Map<Text, Holding> = Map(),
}

pub shared port Board = Whiteboard {
  desk,
  set_desk,
  advance_duty_clock,
  reachable,
  set_reachable,
  replies,
  set_replies,
  record,
  unwritten,
  mark_written,
  reading,
  set_reading,
  take_first_holdings,
}

// What the next run has to know.
pub shared port Answers = Memo<Handovers>
pub shared port Placed = Memo<Placements>
pub shared port Informed = Memo<Believers>
pub shared port Alerted = Memo<SavedAlerts>

pub fn Whiteboard.new(take desk: Desk) -> Whiteboard {
  Whiteboard { duty_time: desk.updated_at, latest_desk: desk }
}

fn Whiteboard.desk(self) -> Desk { @latest_desk }
fn Whiteboard.set_desk(edit self, take desk: Desk) { @latest_desk = desk }

// Moves the duty time on to `now`, and returns it with the desk that it goes with. While a swap is
// due it stands still instead, as only the clerk can tell whether that has just been called off.
fn Whiteboard.advance_duty_clock(edit self, now: Moment) -> (Desk, Moment) {
  @duty_time = if @latest_desk.handovers.is_up_to_date_at(now) {
    now
  } else {
    max(@duty_time, @latest_desk.updated_at)
  }

  (@latest_desk, @duty_time)
}

// Returns none until the handsets have been polled.
fn Whiteboard.reachable(self) -> Set<Text>? { @handsets }
fn Whiteboard.set_reachable(edit self, take handsets: Set<Text>) { @handsets = handsets }

fn Whiteboard.replies(self) -> List<Reply> { @latest_replies }
fn Whiteboard.set_replies(edit self, take replies: List<Reply>) { @latest_replies = replies }

fn Whiteboard.record(edit self, take entries: List<Entry>) { @entries.append(entries) }
fn Whiteboard.unwritten(self) -> List<Entry> { @entries }
fn Whiteboard.mark_written(edit self, count: Size) { @entries.remove_range(0, count) }

// Returns none until the forwarding has been read.
fn Whiteboard.reading(self) -> Reading? { @latest_reading }

fn Whiteboard.set_reading(edit self, take reading: Reading) {
  if @latest_reading is none { @first_holdings = reading.holdings }
  @latest_reading = reading
}

// Returns who held each number before this run changed anything, and after that returns nothing.
fn Whiteboard.take_first_holdings(edit self) -> Map<Text, Holding> {
  replace(edit @first_holdings, Map())
}
