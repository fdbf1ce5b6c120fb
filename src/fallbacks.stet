// Decides whether a role that nobody can take goes to its own fallback, or to the switchboard.
import ./forwarding { Table }
import ./plan { Target }
import ./roster { Flaw, Role, Roster }

pub data Fallbacks {
  roster: read Roster,
  table: read Table,
  reachable: read Set<Text>,
  now: Moment,
}

// Why a fallback can't be used.
pub table Obstacle | why: LogLine {
  handset          | "that's a staff handset"
  loop_of_forwards | "its calls would go round in a loop"
  absence          | "that rings someone who's on a break or whose handset is lost"
}

// Nothing keeps a role from the switchboard.
table obstacle_for(flaw: Flaw) -> Obstacle? {
  :switchboard => none
  :handset     => :handset
  :own_number  => :loop_of_forwards
}

// It's no staff handset, and a call to it rings a line without coming back to the number. If that's
// someone's handset, they can answer it.
spec fn Fallbacks.is_usable(self, number: Text, fallback: Text) -> Bool {
  line = @table.end_of(fallback, avoiding: number) else return false
  every person in @roster.staff {
    person.handset != fallback
      and if person.handset == line {
        @reachable.has(line)
          and every pause in person.breaks { @now < pause.start or pause.end <= @now }
      }
  }
}

// Returns what keeps the role from its fallback, if it has one. That goes by where calls would
// ring now, as anyone may have forwarded the fallback itself.
pub fn Fallbacks.obstacle(self, role: Role) -> Obstacle? {
  claim if role.fallback is some(line) and line != @roster.switchboard {
    (result is none) == @is_usable(role.number, line)
  } else {
    result is none
  }

  if @roster.flaw_in_fallback(role) is some(flaw) { return obstacle_for(flaw) }
  fallback = try role.fallback
  line = @table.end_of(fallback, avoiding: role.number) else return :loop_of_forwards
  is_absent = @roster.staff.any(person => {
    person.handset == line and (person.is_on_break(@now) or not @reachable.has(line))
  })

  if is_absent { :absence } else { none }
}

// Takes the plan's targets, and sends each role that has nobody to its fallback if it can go there.
pub fn Fallbacks.applied_to(self, planned: [Target]) -> List<Target> {
  claim result.size == planned.size

  // No role is kept from a person who could have it, or changed if it has no fallback.
  claim every index, target in planned {
    if target.ground is not none or @roster.roles[index].fallback is none {
      result[index] == target
    }
  }

  // The rest go to their fallbacks just if those can be used, and otherwise stay as planned.
  claim every index, target in planned {
    role = @roster.roles[index]
    if target.ground is none and role.fallback is some(line) {
      can_go = line == @roster.switchboard or @is_usable(role.number, line)
      result[index] == if can_go { Target { ..target, to: line } } else { target }
    }
  }

  var targets = copy planned
  for index, target in planned {
    role = @roster.roles[index]
    if target.ground is none and role.fallback is some(fallback) and @obstacle(role) is none {
      targets[index].to = fallback
    }
  }

  targets
}
