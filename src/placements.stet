// Where the worker last put each duty number. The forwarding can't say, as anyone may change that.
import json { Json }
import ./plan { Target }
import ./roster { Roster }

pub data Placements { lines: Map<Text, Text> = Map() }
pub Placements is Json { is_saved = true }

// A number has moved once the forwarding shows it where it was `wanted`. One that the worker hasn't
// placed yet is taken as it's found, so that a first run doesn't replace cover for no reason.
pub fn Placements.after_reading(
  self,
  roster: Roster,
  forwards: Map<Text, Text>,
  wanted: [Target],
) -> Placements {
  var lines = Map<Text, Text>()
  for role in roster.roles {
    line = @line_of(role.number, forwards, wanted) else continue
    lines[role.number] = line
  }

  Placements { lines }
}

// Returns where each number counts as being while `unfinished` is carried out. Its cover counts as
// placed already, or else someone who has just been freed for one role could be given to another.
pub fn Placements.during(self, unfinished: [Target]) -> Map<Text, Text> {
  var lines = copy @lines
  for target in unfinished {
    if target.ground == :cover or target.ground == :already_covering {
      lines[target.number] = target.to
    }
  }

  lines
}

fn Placements.line_of(self, number: Text, forwards: Map<Text, Text>, wanted: [Target]) -> Text? {
  found = forwards.get(number)
  if wanted.any(target => target.number == number and found == target.to) { return found }
  @lines.get(number) else found
}
