// The job that keeps the phone system's forwarding in line with the plan.
import error
import tasks
import ./board { Board, Placed }
import ./decision { Decision, Outlook }
import ./fallbacks { Fallbacks }
import ./forwarding { Table }
import ./memo
import ./messages { Reading }
import ./permits { Permit }
import ./phones { Phones }
import ./placements { Placements }
import ./plan { Target }
import ./rounds { Warnings }
import ./steps { is_on_the_way }
import ./timeline { Entry, Observer }
import ./tries { Tries }

// While changes keep failing, its rounds are this much longer than the other jobs'. Otherwise its
// tries could use up a limit on calls just ahead of one of those, round after round.
const slip = 300ms

type Forwarder {
  observer: Observer = Observer.new(),
  tries: Tries = Tries.new(),
  misses: Warnings = Warnings.new(),  // What was amiss when it last had no more changes to try.
  is_disk_behind: Bool = false,
}

pub fn run(phones: Phones) {
  var forwarder = Forwarder {}
  rounds.repeat((edit warnings) => {
    forwarder.bring_into_line(phones, edit warnings)

    // These stand through a round that's cut short, or that doesn't try their changes.
    for (number, to, why) in forwarder.tries.refusals() { warnings.add(refusal(number, to, why)) }
    for line in forwarder.misses.lines { warnings.add(line) }
    if not forwarder.tries.is_empty() { _ = tasks.sleep(slip) }
  })

  record(forwarder.observer.closing_entries())
}

// Makes one change at a time. A reply to a change proves nothing, so each is followed by reading
// the table back, and by planning again from whatever has happened meanwhile.
fn Forwarder.bring_into_line(edit self, phones: Phones, edit warnings: Warnings) {
  var unfinished = List<Target>()
  loop {
    table = phones.forwarding() catch e { return warnings.add("can't read the forwarding: {e}") }
    @tries.read_back(table.forwards, Clock.monotonic())
    reachable = Board.reachable() else return

    // The timeline goes by the real time, and the plan by the duty time, which may be held back.
    read_at = Clock.now()
    (desk, duty_time) = Board.advance_duty_clock(read_at)
    outlook = Outlook {
      roster: desk.roster.value,
      handovers: desk.handovers.value,
      table,
      reachable,
      now: duty_time,
    }

    var placements = Placed.get()
    decision = outlook.decide(edit placements, unfinished, @tries)

    // Saving and changing both wait, so the other jobs are told of the reading while it's fresh.
    @publish(outlook, decision, read_at)
    @remember(placements, decision.next)
    permit = decision.next else return @end_round(outlook, decision)
    @try_change(phones, permit, edit warnings)
    unfinished = take decision.targets
  }
}

// Gives the reading to the timeline, and to the jobs that send messages and alerts.
fn Forwarder.publish(edit self, outlook: Outlook, decision: Decision, read_at: Moment) {
  is_final = decision.next is none
  record(@observer.observe(outlook.roster, outlook.table, decision.targets, read_at, is_final))
  Board.set_reading(Reading { table: outlook.table, holdings: @observer.holdings, is_final })
}

// A new plan is saved before it's carried out, or else after a crash the worker could take its own
// change for one by hand, and undo it. A disk that's too slow for that is only waited for once.
fn Forwarder.remember(edit self, take placements: Placements, next: Permit?) {
  if next is some(permit) { placements.expect_change(permit) }
  if Placed.is_saved() { @is_disk_behind = false }
  if @is_disk_behind or placements.wanted == Placed.get().wanted { return Placed.set(placements) }
  memo.save(Placed, placements)
  @is_disk_behind = not Placed.is_saved()
}

fn Forwarder.try_change(edit self, phones: Phones, permit: Permit, edit warnings: Warnings) {
  began = Clock.monotonic()
  phones.forward(permit) catch e {
    warnings.add(refusal(permit.number, permit.to, e))
    return @tries.add(permit.number, permit.to, began, e)
  }

  @tries.add(permit.number, permit.to, began)
}

fn Forwarder.end_round(edit self, outlook: Outlook, decision: Decision) {
  Outlook { roster, table, .. } = outlook
  Decision { targets, left_behind, .. } = decision
  @tries.end_round((number, to) => {
    (to == roster.switchboard and left_behind.has(number))
      or targets.any(target => target.number == number and is_on_the_way(table, roster, target, to))
  })

  @misses = Warnings.new()
  warn_of_misses(table, targets, edit @misses)
  warn_of_obstacles(outlook.fallbacks(), targets, edit @misses)
  warn_of_leftovers(table, roster.switchboard, left_behind, edit @misses)
}

fn record(take entries: List<Entry>) {
  for entry in entries {
    if entry is :held(holding) {
      Log.line("calls for {holding.role} on {holding.number}: {holding.holder.description()}")
    }
  }

  Board.record(entries)
}

fn refusal(number: Text, to: Text, why: error.Error) -> LogLine {
  "can't forward {number} to {to}: {why}"
}

fn warn_of_misses(table: Table, targets: [Target], edit warnings: Warnings) {
  for target in targets {
    actual = table.forwards.get(target.number) else "nowhere"
    if table.end_of(target.number) is none {
      warnings.add("calls to {target.number} go round in a loop")
    } else if actual != target.to {
      warnings.add(
        "number {target.number} should be forwarded to {target.to}, but goes to {actual}"
      )
    }
  }
}

fn warn_of_obstacles(fallbacks: Fallbacks, targets: [Target], edit warnings: Warnings) {
  for index, role in fallbacks.roster.roles {
    if targets[index].ground is none
        and role.fallback is some(fallback)
        and fallbacks.obstacle(role) is some(obstacle) {
      warnings.add("number {role.number} can't go to its fallback {fallback}, as {obstacle.why}")
    }
  }
}

fn warn_of_leftovers(table: Table, switchboard: Text, numbers: [Text], edit warnings: Warnings) {
  for number in numbers {
    why: LogLine = if table.end_of(switchboard, avoiding: number) is none {
      "sending it to the switchboard would make a loop"
    } else {
      "the phone system hasn't sent it to the switchboard"
    }

    warnings.add(
      "number {number} has left the roster but still goes to {table.forwards[number]}, as {why}"
    )
  }
}
