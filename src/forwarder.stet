// The job that keeps the phone system's forwarding in line with the plan.
import error
import tasks
import ./board { Board, Placed }
import ./fallbacks { Fallbacks }
import ./forwarding { Table }
import ./memo
import ./messages { Reading }
import ./permits { Permit }
import ./phones { Phones }
import ./placements { Placements }
import ./plan { Situation, Target }
import ./rounds { Warnings }
import ./steps { Chooser, is_on_the_way }
import ./timeline { Entry, Observer }
import ./tries { Tries }

// While changes keep failing, its rounds are this much longer than the other jobs'. Otherwise its
// tries could use up a limit on calls just ahead of one of those, round after round.
const slip = 300ms

type Forwarder {
  observer: Observer = Observer.new(),
  tries: Tries = Tries.new(),
  misses: Warnings = Warnings.new(),  // What was amiss when it last had no more changes to try.
  is_disk_behind: Bool = false,
}

pub fn run(phones: Phones) {
  var forwarder = Forwarder {}
  rounds.repeat((edit warnings) => {
    forwarder.bring_into_line(phones, edit warnings)

    // These stand through a round that's cut short, or that doesn't try their changes.
    for (number, to, why) in forwarder.tries.refusals() { warnings.add(refusal(number, to, why)) }
    for line in forwarder.misses.lines { warnings.add(line) }
    if not forwarder.tries.is_empty() { _ = tasks.sleep(slip) }
  })

  record(forwarder.observer.closing_entries())
}

// Makes one change at a time. A reply to a change proves nothing, so each is followed by reading
// the table back, and by planning again from whatever has happened meanwhile.
fn Forwarder.bring_into_line(edit self, phones: Phones, edit warnings: Warnings) {
  var unfinished = List<Target>()
  loop {
    table = phones.forwarding() catch e { return warnings.add("can't read the forwarding: {e}") }
    @tries.read_back(table.forwards, Clock.monotonic())
    reachable = Board.reachable() else return
    read_at = Clock.now()
    (desk, now) = Board.advance_duty_clock(read_at)
    var placements = Placed.get().after_reading(desk.roster.value, table)
    planned = Situation {
      roster: desk.roster.value,
      handovers: desk.handovers.value,
      reachable,
      forwards: table.forwards,
      placed: placements.during(unfinished),
      covers: placements.covers,
      now,
    }.targets()

    fallbacks = Fallbacks { roster: desk.roster.value, table, reachable, now }
    targets = fallbacks.applied_to(planned)
    placements.aim_for(targets)
    placements.note_cover(targets, now)
    left_behind = placements.left_behind(desk.roster.value)
    next =
      Chooser { roster: desk.roster.value, table, targets, left_behind, tries: @tries }.next_step()
    is_final = next is none
    record(@observer.observe(desk.roster.value, table, targets, read_at, is_final))
    Board.set_reading(Reading { table, holdings: @observer.holdings, is_final })
    if next is some(permit) { placements.expect_change(permit) }
    @remember(placements)

    permit = next else return @end_round(fallbacks, targets, left_behind)
    unfinished = targets
    @try_change(phones, permit, edit warnings)
  }
}

// A new plan is saved before it's carried out, or else after a crash the worker could take its own
// change for one by hand, and undo it. A disk that's too slow for that is only waited for once.
fn Forwarder.remember(edit self, take placements: Placements) {
  if Placed.is_saved() { @is_disk_behind = false }
  if @is_disk_behind or placements.wanted == Placed.get().wanted { return Placed.set(placements) }
  memo.save(Placed, placements)
  @is_disk_behind = not Placed.is_saved()
}

fn Forwarder.try_change(edit self, phones: Phones, permit: Permit, edit warnings: Warnings) {
  began = Clock.monotonic()
  phones.forward(permit) catch e {
    warnings.add(refusal(permit.number, permit.to, e))
    return @tries.add(permit.number, permit.to, began, e)
  }

  @tries.add(permit.number, permit.to, began)
}

fn Forwarder.end_round(edit self, fallbacks: Fallbacks, targets: [Target], left_behind: [Text]) {
  Fallbacks { roster, table, .. } = fallbacks
  @tries.end_round((number, to) => {
    (to == roster.switchboard and left_behind.has(number))
      or targets.any(target => target.number == number and is_on_the_way(table, roster, target, to))
  })

  @misses = Warnings.new()
  warn_of_misses(table, targets, edit @misses)
  warn_of_obstacles(fallbacks, targets, edit @misses)
  warn_of_leftovers(table, roster.switchboard, left_behind, edit @misses)
}

fn record(take entries: List<Entry>) {
  for entry in entries {
    if entry is :held(holding) {
      Log.line("calls for {holding.role} on {holding.number}: {holding.holder.description()}")
    }
  }

  Board.record(entries)
}

fn refusal(number: Text, to: Text, why: error.Error) -> LogLine {
  "can't forward {number} to {to}: {why}"
}

fn warn_of_misses(table: Table, targets: [Target], edit warnings: Warnings) {
  for target in targets {
    actual = table.forwards.get(target.number) else "nowhere"
    if table.end_of(target.number) is none {
      warnings.add("calls to {target.number} go round in a loop")
    } else if actual != target.to {
      warnings.add(
        "number {target.number} should be forwarded to {target.to}, but goes to {actual}"
      )
    }
  }
}

fn warn_of_obstacles(fallbacks: Fallbacks, targets: [Target], edit warnings: Warnings) {
  for index, role in fallbacks.roster.roles {
    if targets[index].ground is none
        and role.fallback is some(fallback)
        and fallbacks.obstacle(role) is some(obstacle) {
      warnings.add("number {role.number} can't go to its fallback {fallback}, as {obstacle.why}")
    }
  }
}

fn warn_of_leftovers(table: Table, switchboard: Text, numbers: [Text], edit warnings: Warnings) {
  for number in numbers {
    why: LogLine = if table.end_of(switchboard, avoiding: number) is none {
      "sending it to the switchboard would make a loop"
    } else {
      "the phone system hasn't sent it to the switchboard"
    }

    warnings.add(
      "number {number} has left the roster but still goes to {table.forwards[number]}, as {why}"
    )
  }
}
