// The job that keeps the phone system's forwarding in line with the plan.
import ./board { Board, Placed }
import ./fallbacks { Fallbacks }
import ./forwarding { Table, Tries }
import ./messages { Reading }
import ./phones { Phones }
import ./plan { Situation, Target }
import ./rounds { Warnings }
import ./timeline { Entry, Observer }

pub fn run(phones: Phones) {
  var observer = Observer.new()
  rounds.repeat((edit warnings) => bring_into_line(phones, edit observer, edit warnings))
  record(observer.closing_entries())
}

// Makes one change at a time. A reply to a change proves nothing, so each is followed by reading
// the table back, and by planning again from whatever has happened meanwhile.
fn bring_into_line(phones: Phones, edit observer: Observer, edit warnings: Warnings) {
  var tries = Tries.new(), unfinished = List<Target>()
  loop {
    table = phones.forwarding() catch e { return warnings.add("can't read the forwarding: {e}") }
    reachable = Board.reachable() else return
    desk = Board.desk()
    now = Clock.now()
    handovers = desk.handovers.as_of(now)
    var placements = Placed.get().after_reading(desk.roster.value, table.forwards)
    planned = Situation {
      roster: desk.roster.value,
      handovers,
      reachable,
      forwards: table.forwards,
      placed: placements.during(unfinished),
      now,
    }.targets()

    fallbacks = Fallbacks { roster: desk.roster.value, table, reachable, now }
    targets = fallbacks.applied_to(planned)
    placements.aim_for(targets)
    Placed.set(placements)

    // An old number goes first, so that its holder doesn't have it on top of a new one.
    left_behind = placements.left_behind(desk.roster.value)
    next = table.next_release(desk.roster.value, left_behind, tries)
      else table.next_change(desk.roster.value, targets, tries)
    is_final = next is none
    record(observer.observe(desk.roster.value, table, targets, now, is_final))
    Board.set_reading(Reading { table, holdings: observer.holdings, is_final })
    permit = next else {
      warn_of_misses(table, targets, edit warnings)
      warn_of_obstacles(fallbacks, targets, edit warnings)
      return warn_of_leftovers(table, desk.roster.switchboard, left_behind, edit warnings)
    }

    tries.add(permit)
    unfinished = targets
    phones.forward(permit) catch e {
      warnings.add("can't forward {permit.number} to {permit.to}: {e}")
    }
  }
}

fn record(take entries: List<Entry>) {
  for entry in entries {
    if entry is :held(holding) {
      Log.line("calls for {holding.role} on {holding.number}: {holding.holder.description()}")
    }
  }

  Board.record(entries)
}

fn warn_of_misses(table: Table, targets: [Target], edit warnings: Warnings) {
  for target in targets {
    actual = table.forwards.get(target.number) else "nowhere"
    if table.end_of(target.number) is none {
      warnings.add("calls to {target.number} go round in a loop")
    } else if actual != target.to {
      warnings.add(
        "number {target.number} should be forwarded to {target.to}, but goes to {actual}"
      )
    }
  }
}

fn warn_of_obstacles(fallbacks: Fallbacks, targets: [Target], edit warnings: Warnings) {
  for index, role in fallbacks.roster.roles {
    if targets[index].ground is none
        and role.fallback is some(fallback)
        and fallbacks.obstacle(role) is some(obstacle) {
      warnings.add("number {role.number} can't go to its fallback {fallback}, as {obstacle.why}")
    }
  }
}

fn warn_of_leftovers(table: Table, switchboard: Text, numbers: [Text], edit warnings: Warnings) {
  for number in numbers {
    why: LogLine = if table.end_of(switchboard, avoiding: number) is none {
      "sending it to the switchboard would make a loop"
    } else {
      "the phone system hasn't sent it to the switchboard"
    }

    warnings.add(
      "number {number} has left the roster but still goes to {table.forwards[number]}, as {why}"
    )
  }
}
