// Decides whether a role that nobody can take goes to its own fallback, or to the switchboard.
import ./forwarding { Table }
import ./plan { Target }
import ./roster { Role, Roster }

pub data Fallbacks {
  roster: read Roster,
  table: read Table,
  reachable: read Set<Text>,
  now: Moment,
}

// Why a fallback can't be used.
pub table Obstacle | why: LogLine {
  handset          | "that's a staff handset"
  loop_of_forwards | "its calls would go round in a loop"
  absence          | "that rings someone who's on a break or whose handset is lost"
}

// Returns what keeps the role from its fallback, if it has one. That goes by where calls would
// ring now, as anyone may have forwarded the fallback itself.
pub fn Fallbacks.obstacle(self, role: Role) -> Obstacle? {
  fallback = try role.fallback
  if fallback == @roster.switchboard { return none }
  if @roster.owner_of(fallback) is not none { return :handset }
  line = @table.end_of(fallback, avoiding: role.number) else return :loop_of_forwards
  person = try @roster.owner_of(line)
  if person.is_on_break(@now) or not @reachable.has(line) { :absence } else { none }
}

// Takes the plan's targets, and sends each role that has nobody to its fallback if it can go there.
pub fn Fallbacks.applied_to(self, planned: [Target]) -> List<Target> {
  var targets = copy planned
  for index, target in planned {
    role = @roster.roles[index]
    if target.ground is none and role.fallback is some(fallback) and @obstacle(role) is none {
      targets[index].to = fallback
    }
  }

  targets
}
