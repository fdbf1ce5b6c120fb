// Where the worker last put each duty number. The forwarding can't say, as anyone may change that.
import json { Json }
import ./plan { Target }
import ./roster { Roster }

// `wanted` is where the latest plan sends each number. It's saved too, as the worker may be stopped
// between making a change and reading it back.
pub data Placements { lines: Map<Text, Text> = Map(), wanted: Map<Text, Text> = Map() }
pub Placements is Json { is_saved = true }

// A number that the worker hasn't placed yet is taken as it's found, so that a first run doesn't
// replace cover for no reason. One that has left the roster is kept until it has been moved.
pub fn Placements.after_reading(self, roster: Roster, forwards: Map<Text, Text>) -> Placements {
  // Any other line is only kept if it's no handset or switchboard, and still goes where it was put.
  claim every number, line in result.lines {
    roster.roles.any(role => role.number == number)
      or (number != roster.switchboard
        and roster.staff.all(person => person.handset != number)
        and forwards.get(number) == line
        and (@lines.get(number) == line or @wanted.get(number) == line))
  }

  var lines = Map<Text, Text>()
  for role in roster.roles {
    line = @line_of(role.number, forwards) else forwards.get(role.number) else continue

    // A number that couldn't go to its fallback has still left its last holder.
    is_at_last_resort = forwards.get(role.number) == roster.switchboard
      and roster.fallback_of(role) is some(fallback)
      and @wanted.get(role.number) == fallback

    lines[role.number] = if is_at_last_resort { roster.switchboard } else { line }
  }

  for number, to in forwards {
    if @line_of(number, forwards) == to and to != roster.switchboard and not roster.lists(number) {
      lines[number] = to
    }
  }

  Placements { ..self, lines }
}

// A number has moved once the forwarding shows it where it was wanted.
fn Placements.line_of(self, number: Text, forwards: Map<Text, Text>) -> Text? {
  found = forwards.get(number)
  if found is not none and found == @wanted.get(number) { found } else { @lines.get(number) }
}

pub fn Placements.aim_for(edit self, targets: [Target]) {
  @wanted = Map.of(targets, target => (target.number, target.to))
}

// Returns the numbers that have left the roster, and are still where the worker put them.
pub fn Placements.left_behind(self, roster: Roster) -> List<Text> {
  @lines.keys().filter(number => not roster.lists(number))
}

// Returns where each number counts as being while `unfinished` is carried out. Its cover counts as
// placed already, or else someone who has just been freed for one role could be given to another.
pub fn Placements.during(self, unfinished: [Target]) -> Map<Text, Text> {
  var lines = copy @lines
  for target in unfinished {
    if target.ground == :cover or target.ground == :already_covering {
      lines[target.number] = target.to
    }
  }

  lines
}
