// Runs the jobs side by side, so that a slow service or a slow disk holds up only its own.
import tasks
import ./board { Board, Desk, Whiteboard }
import ./forwarder
import ./handovers { Handovers }
import ./phones { Phones }
import ./reachability { Reachability }
import ./roster
import ./rounds

// Runs until the task is canceled.
pub fn run(phones: Phones, roster_path: Path) {
  desk = Desk {
    roster: Frozen.of(roster.parse(roster.read_file(roster_path))),
    handovers: Frozen.of(Handovers.new()),
  }

  with Board = Whiteboard.new(desk) {
    _ = tasks.all(() => forwarder.run(phones), () => poll_handsets(phones))
  }
}

// A poll that fails says nothing about any handset, so what was last known stands.
fn poll_handsets(phones: Phones) {
  var known: Reachability? = none
  rounds.repeat((edit warnings) => {
    found = phones.reachable() catch e { return warnings.add("can't poll the handsets: {e}") }
    var handsets = known.take() else Reachability.new(found)
    handsets.add_poll(found)
    Board.set_reachable(handsets.reachable)
    known = handsets
  })
}
