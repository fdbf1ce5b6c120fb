// Where the worker last put each duty number. The forwarding can't say, as anyone may change that.
import json { Json }
import ./forwarding { Table }
import ./permits { Permit }
import ./plan { Cover, Target }
import ./roster { Roster }

pub data Placements {
  // The line that each number belongs to, which a change by hand doesn't alter. That's where the
  // worker last put it, or `unclaimed` if it has left there and isn't yet where it's wanted.
  belongs_to: Map<Text, Text> = Map(),

  // Where the latest plan sends each number. It's saved too, as the worker may be stopped between
  // making a change and reading it back.
  wanted: Map<Text, Text> = Map(),

  sent_changes: List<SentChange> = [],
  covers: List<Cover> = [],
}

pub Placements is Json {
  is_saved = true
  belongs_to as "lines"
  sent_changes as "strays"
}

// A change that was sent to take a number from its holder. It may be made for as long as the table
// is at this revision, even if it seemed to fail and the plan has moved on.
pub data SentChange { number: Text, to: Text, revision: Int }

// A number that the worker hasn't placed yet is taken as it's found, so that a first run doesn't
// replace cover for no reason. One that has left the roster is kept until it has been moved.
pub fn Placements.after_reading(take self, roster: Roster, table: Table) -> Placements {
  // A number that the worker was moving on, and that has gone, is no longer with its last holder.
  claim every role in roster.roles {
    if @belongs_to.get(role.number) is some(line)
        and line != roster.switchboard
        and table.forwards.get(role.number) != line
        and ((@wanted.get(role.number) is some(next) and next != line)
          or any sent in @sent_changes {
            sent.number == role.number and table.forwards.get(role.number) == sent.to
          }) {
      result.belongs_to.get(role.number) != line
    }
  }

  // Any other line is only kept if it's no handset or switchboard, and still goes where it was put.
  claim every number, line in result.belongs_to {
    roster.roles.any(role => role.number == number)
      or (number != roster.switchboard
        and roster.staff.all(person => person.handset != number)
        and table.forwards.get(number) == line
        and (@belongs_to.get(number) == line or @wanted.get(number) == line))
  }

  forwards = table.forwards
  var belongs_to = Map<Text, Text>()
  for role in roster.roles {
    found = forwards.get(role.number)
    line = @line_of(role.number, forwards) else found else continue
    has_left = found != line and @was_moving_on(role.number, line, found)
    belongs_to[role.number] = if has_left { unclaimed(roster) } else { line }
  }

  for number, to in forwards {
    if @line_of(number, forwards) == to and to != roster.switchboard and not roster.lists(number) {
      belongs_to[number] = to
    }
  }

  sent_changes = @sent_changes.filter(sent => sent.revision == table.revision)
  Placements { ..self, belongs_to, sent_changes }
}

// What a number that's nobody's belongs to. The file has no way to say "nobody", so this is the
// switchboard, which is never a handset and so is owed no overrun and keeps no cover.
fn unclaimed(roster: Roster) -> Text { roster.switchboard }

// Otherwise a number that has moved was changed by hand, and is still its holder's.
fn Placements.was_moving_on(self, number: Text, line: Text, found: Text?) -> Bool {
  (@wanted.get(number) else line) != line
    or @sent_changes.any(sent => sent.number == number and sent.to == found)
}

// A number has moved once the forwarding shows it where it was wanted.
fn Placements.line_of(self, number: Text, forwards: Map<Text, Text>) -> Text? {
  found = forwards.get(number)
  if found is not none and found == @wanted.get(number) { found } else { @belongs_to.get(number) }
}

pub fn Placements.aim_for(edit self, targets: [Target]) {
  @wanted = Map.of(targets, target => (target.number, target.to))
}

// Notes when each handset got a number as cover, so that it can't pass for an overrun. That's kept
// until the number has left it, or it's on duty for that role. Call this after `aim_for`.
pub fn Placements.note_cover(edit self, targets: [Target], now: Moment) {
  on_duty = Set.of(
    targets
      .filter(target => target.ground is some(:shift | :swap))
      .map(target => (target.number, target.to))
  )
  var covers = @covers.filter(cover => {
    (@belongs_to.get(cover.number) == cover.handset or @wanted.get(cover.number) == cover.handset)
      and not on_duty.has((cover.number, cover.handset))
  })

  for target in targets {
    if target.ground != :cover
        or covers.any(cover => cover.number == target.number and cover.handset == target.to) {
      continue
    }

    covers.push(Cover { number: target.number, handset: target.to, since: now })
  }

  @covers = covers
}

// Call this before the change is sent.
pub fn Placements.expect_change(edit self, permit: Permit) {
  if @wanted.get(permit.number) == @belongs_to.get(permit.number) { return }
  @sent_changes.push_unique(SentChange {
    number: permit.number,
    to: permit.to,
    revision: permit.revision,
  })
}

// Returns the numbers that have left the roster, and are still where the worker put them.
pub fn Placements.left_behind(self, roster: Roster) -> List<Text> {
  @belongs_to.keys().filter(number => not roster.lists(number))
}

// Returns where each number counts as being while `unfinished` is carried out. Its cover counts as
// placed already, or else someone who has just been freed for one role could be given to another.
pub fn Placements.during(self, unfinished: [Target]) -> Map<Text, Text> {
  var lines = copy @belongs_to
  for target in unfinished {
    if target.ground == :cover or target.ground == :already_covering {
      lines[target.number] = target.to
    }
  }

  lines
}
