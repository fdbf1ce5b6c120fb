// All that the forwarder decides from one reading of the forwarding.
import ./fallbacks { Fallbacks }
import ./forwarding { Table }
import ./handovers { Handovers }
import ./permits { Permit }
import ./placements { Placements }
import ./plan { Situation, Target }
import ./roster { Roster }
import ./steps { Chooser }
import ./tries { Tries }

// What's known of the hospital at that reading.
pub data Outlook {
  roster: read Roster,
  handovers: read Handovers,
  table: read Table,
  reachable: read Set<Text>,
  now: Moment,
}

pub data Decision {
  targets: List<Target>,    // One for each role, in the roster's order.
  left_behind: List<Text>,  // The numbers that have left the roster, and are still to be moved.
  next: Permit?,            // None if there's nothing more to try in this round.
}

// Also brings the placements up to date. `unfinished` are the targets of the last decision, if a
// change has just been tried for it.
pub fn Outlook.decide(
  self,
  edit placements: Placements,
  unfinished: [Target],
  tries: Tries,
) -> Decision {
  // The reading has to be compared with the last plan before the new one replaces it.
  placements = placements.after_reading(@roster, @table)
  targets = @targets(placements, unfinished)
  placements.aim_for(targets)
  placements.note_cover(targets, @now)

  left_behind = placements.left_behind(@roster)
  next = Chooser { roster: @roster, table: @table, targets, left_behind, tries }.next_step()
  Decision { targets, left_behind, next }
}

fn Outlook.targets(self, placements: Placements, unfinished: [Target]) -> List<Target> {
  planned = Situation {
    roster: @roster,
    handovers: @handovers,
    reachable: @reachable,
    forwards: @table.forwards,
    placed: placements.during(unfinished),
    covers: placements.covers,
    now: @now,
  }.targets()

  @fallbacks().applied_to(planned)
}

pub fn Outlook.fallbacks(self) -> Fallbacks {
  Fallbacks { roster: @roster, table: @table, reachable: @reachable, now: @now }
}
