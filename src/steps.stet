// Chooses which change of forwarding to make next, as they're made one at a time. tries.stet says
// which changes may be tried now, and permits.stet says which are safe.
import ./forwarding { Table }
import ./loops { rings }
import ./permits { Permit }
import ./plan { Target }
import ./roster { Role, Roster }
import ./tries { Stage, Tries }

pub data Chooser {
  roster: read Roster,
  table: read Table,
  targets: [Target],    // One for each role, in the roster's order.
  left_behind: [Text],  // The numbers that have left the roster.
  tries: read Tries,
}

// Returns the change to make now.
pub fn Chooser.next_step(self) -> Permit? {
  claim result == @next_release() or result == @next_change()
  claim if result is none { @next_release() is none and @next_change() is none }

  // An old number goes first, so that its holder doesn't have it on top of a new one.
  release = @next_release() else return @next_change()
  change = @next_change() else return release
  if @comes_before(change.number, change.to, release) { change } else { release }
}

// Returns the next change on the way to the targets.
fn Chooser.next_change(self) -> Permit? {
  claim if result is some(permit) {
    permit.revision == @table.revision and any role in @roster.roles {
      role.number == permit.number and permits.is_safe(@table, @roster, role, permit.to)
    }
  }

  // A number only moves to its target, or to the switchboard if that isn't permitted, has a strike
  // against it, or would have to wait out a jam.
  claim if result is some(permit) {
    any index in 0..@targets.size {
      target = @targets[index]
      index < @roster.roles.size
        and @roster.roles[index].number == permit.number
        and @table.forwards.get(target.number) != target.to
        and if permit.to != target.to {
          permit.to == @roster.switchboard
            and (@tries.is_jammed(@roster.switchboard)
              or not @is_worth_trying(index, target.number, target.to))
        }
    }
  }

  // No change is tried again while there's one that hasn't been tried, and doesn't give way.
  claim every index, target in @targets {
    if @is_worth_trying(index, target.number, target.to)
        and not @is_between_fallback_and_switchboard(@roster.roles[index], target) {
      result is some(permit) and any chosen in 0..@targets.size {
        @roster.roles.get(chosen)?.number == permit.number
          and @tries.failures(@targets[chosen].number, permit.to) == 0
      }
    }
  }

  // No number is left away from its target while there's a permitted change that may be tried.
  claim every index, target in @targets {
    if result is none and @table.forwards.get(target.number) != target.to {
      not @is_worth_trying(index, target.number, @roster.switchboard)
        and not @is_worth_retrying(index, target, target.to)
        and not @is_worth_retrying(index, target, @roster.switchboard)
    }
  }

  @next_to_switchboard(:early_parking)
    else @next_to_target(:first_try)
    else @next_to_target(:second_try)
    else @next_to_switchboard(:parking)
    else @next_retry()
}

fn Chooser.next_to_target(self, stage: Stage) -> Permit? {
  claim every index, target in @targets {
    if stage is :first_try and result is none {
      not @is_worth_trying(index, target.number, target.to)
        or @is_between_fallback_and_switchboard(@roster.roles[index], target)
    }
  }

  if @tries.skips(stage, @roster.switchboard) { return none }
  for index, target in @targets {
    if @table.forwards.get(target.number) == target.to { continue }
    if not @tries.allows(stage, target.number, target.to) { continue }
    if @is_between_fallback_and_switchboard(@roster.roles[index], target) { continue }
    if @permit(index, target.to) is some(permit) { return permit }
  }

  none
}

// Such a move skips the first and second tries, and so gives way to the others. Then a fallback
// that keeps being refused holds up no handover, and a number stays at one that's changing hands.
fn Chooser.is_between_fallback_and_switchboard(self, role: Role, target: Target) -> Bool {
  fallback = @roster.fallback_of(role) else return false
  current = @table.forwards.get(target.number)
  (current == @roster.switchboard and target.to == fallback)
    or (current == fallback and target.to == @roster.switchboard)
}

// This also frees a number's holder, as when two people trade roles and neither has room for both.
// The least important goes first.
fn Chooser.next_to_switchboard(self, stage: Stage) -> Permit? {
  claim every index, target in @targets {
    if stage is :parking and result is none and @table.forwards.get(target.number) != target.to {
      not @is_worth_trying(index, target.number, @roster.switchboard)
    }
  }

  if @tries.skips(stage, @roster.switchboard) { return none }
  for index, target in reverse @targets {
    if not is_on_the_way(@table, @roster, target, @roster.switchboard) { continue }
    if not @tries.allows(stage, target.number, @roster.switchboard) { continue }
    if @permit(index, @roster.switchboard) is some(permit) { return permit }
  }

  none
}

// Last come the changes that keep failing, and the numbers that are at the switchboard but could be
// at their fallbacks.
fn Chooser.next_retry(self) -> Permit? {
  claim if result is some(permit) {
    any index in 0..@targets.size {
      index < @roster.roles.size
        and is_on_the_way(@table, @roster, @targets[index], permit.to)
        and permits.for_role(@table, @roster, @roster.roles[index], permit.to) == permit
    }
  }

  claim every index, target in @targets {
    if result is none {
      not @is_worth_retrying(index, target, target.to)
        and not @is_worth_retrying(index, target, @roster.switchboard)
    }
  }

  var steps = List<Step>()
  for role, target in @targets {
    invariant every step in steps {
      step.role is some(index)
        and index < @targets.size
        and is_on_the_way(@table, @roster, @targets[index], step.to)
    }

    invariant every index, earlier in @targets[..role] {
      every to: Text {
        if is_on_the_way(@table, @roster, earlier, to) and @tries.may_retry(earlier.number, to) {
          any step in steps { step.role == index and step.to == to }
        }
      }
    }

    for to in [target.to, @roster.switchboard] {
      if is_on_the_way(@table, @roster, target, to) and @tries.allows(:retry, target.number, to) {
        steps.push(Step { role, number: target.number, to })
      }
    }
  }

  @first_in_turn(steps)
}

// Returns the next change that sends a number that has left the roster to the switchboard.
fn Chooser.next_release(self) -> Permit? {
  claim if result is some(permit) {
    permit.revision == @table.revision
      and @left_behind.has(permit.number)
      and permit.to == @roster.switchboard
      and permits.makes_no_loop(@table, permit.number, permit.to)
  }

  // A number is only passed over if it's waiting its turn, or its calls would then ring nowhere.
  claim every number in @left_behind {
    if result is none
        and (@tries.strikes(number, @roster.switchboard) == 0
          or @tries.may_retry(number, @roster.switchboard)) {
      not rings(SpecMap.of(@table.forwards), @roster.switchboard, @table.forwards.size, number)
    }
  }

  to = @roster.switchboard
  due = @left_behind.filter(number => {
    @tries.allows(:first_try, number, to) or @tries.allows(:retry, number, to)
  })

  @first_in_turn(due.map(number => Step { role: none, number, to }))
}

// A change that's waiting for its turn. A number that has left the roster has no role.
data Step { role: Size?, number: Text, to: Text }

// Returns the permitted step whose turn comes first.
fn Chooser.first_in_turn(self, steps: [Step]) -> Permit? {
  claim if result is some(permit) {
    any step in steps { @permit_for(step) == permit }
  }

  claim if result is none {
    every step in steps { @permit_for(step) is none }
  }

  var first: Permit? = none
  for step in steps {
    if @comes_before(step.number, step.to, first) { first = @permit_for(step) else first }
  }

  first
}

fn Chooser.comes_before(self, number: Text, to: Text, other: Permit?) -> Bool {
  permit = other else return true
  @tries.turn(number, to) < @tries.turn(permit.number, permit.to)
}

fn Chooser.permit_for(self, step: Step) -> Permit? {
  role = step.role else return permits.for_release(@table, @roster, step.number)
  @permit(role, step.to)
}

fn Chooser.permit(self, role: Int, to: Text) -> Permit? {
  permits.for_role(@table, @roster, @roster.roles[role], to)
}

// Says whether sending the target's number to this line would be a step on its way.
pub fn is_on_the_way(table: Table, roster: Roster, target: Target, to: Text) -> Bool {
  current = table.forwards.get(target.number)
  current != target.to and current != to and (to == target.to or to == roster.switchboard)
}

// ## Terms for the claims

spec fn Chooser.is_worth_trying(self, role: Int, number: Text, to: Text) -> Bool {
  0 <= role < @roster.roles.size
    and @table.forwards.get(number) != to
    and @tries.strikes(number, to) == 0
    and permits.for_role(@table, @roster, @roster.roles[role], to) is not none
}

spec fn Chooser.is_worth_retrying(self, role: Int, target: Target, to: Text) -> Bool {
  0 <= role < @roster.roles.size
    and @table.forwards.get(target.number) != target.to
    and @table.forwards.get(target.number) != to
    and @tries.may_retry(target.number, to)
    and permits.for_role(@table, @roster, @roster.roles[role], to) is not none
}
