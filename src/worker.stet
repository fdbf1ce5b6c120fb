// Runs the jobs side by side, so that a slow service or a slow disk holds up only its own.
import error
import io
import system
import tasks
import zone
import ./alerter
import ./alerts { SavedAlerts }
import ./board { Alerted, Answers, Board, Informed, Placed, Whiteboard }
import ./clerk { Clerk, load_answers }
import ./forwarder
import ./memo
import ./messages { Believers }
import ./notifier
import ./phones { Phones }
import ./placements { Placements }
import ./prompter
import ./reachability { Reachability }
import ./recorder
import ./rounds
import ./timeline

// Runs until the task is canceled.
pub fn run(phones: Phones, roster_path: Path, state: Path) {
  io.make_folders(state)
  _lock = io.lock("{state}/lock", 0s) catch io.Error { reason: :busy, .. } {
    fail error.other("another worker is using {state.display()}")
  }

  local_zone = zone.local(system.time_zone())
  answers_path: Path = "{state}/handovers.json"
  placed_path: Path = "{state}/placements.json"
  informed_path: Path = "{state}/told.json"
  alerted_path: Path = "{state}/alerts.json"

  // Answers that came while the worker was stopped belong in its first plan. If they can't be read
  // now, the prompter says so and keeps trying.
  replies = phones.prompts().map(prompt => prompt.reply()) catch _ { [] }
  answers = load_answers(answers_path)
  var clerk = Clerk.open(roster_path, answers, replies)
  with Board = Whiteboard.new(clerk.desk(is_saved: false)),
      Answers = memo.new(answers),
      Placed = memo.open(placed_path, Placements {}),
      Informed = memo.open(informed_path, Believers {}),
      Alerted = memo.open(alerted_path, SavedAlerts {}) {
    _ = tasks.all(
      () => clerk.run(),
      () => forwarder.run(phones),
      () => prompter.run(phones, local_zone),
      () => prompter.run_offers(phones, local_zone),
      () => notifier.run(phones),
      () => alerter.run(phones, local_zone),
      () => poll_handsets(phones),
      () => recorder.run(timeline.file_in(state)),
      () => memo.run(Answers, answers_path, "the answers, so a restart may ask again"),
      () => memo.run(Placed, placed_path, "the placements, so a restart may choose other cover"),
      () => memo.run(Informed, informed_path, "who has been told, so a restart may misinform them"),
      () => memo.run(Alerted, alerted_path, "the alerts, so a restart may not clear them"),
    )

    recorder.flush(timeline.file_in(state))
  }
}

// A poll that fails says nothing about any handset, so what was last known stands.
fn poll_handsets(phones: Phones) {
  var known: Reachability? = none
  rounds.repeat((edit warnings) => {
    found = phones.reachable() catch e { return warnings.add("can't poll the handsets: {e}") }
    var handsets = known.take() else Reachability.new(found)
    handsets.add_poll(found)
    Board.set_reachable(handsets.reachable)
    known = handsets
  })
}
