// The phone system's forwarding table, and which changes to it are safe.
import json { Json }
import ./loops { line_after, needs_one_hop_per_line, no_new_loops, rings }
import ./plan { Target }
import ./roster { Person, Role, Roster }
import ./tries { Tries }

// `forwards` has every line that's forwarded, including handsets and the switchboard. The revision
// changes whenever any of them does.
pub data Table is Json { revision: Int, forwards: Map<Text, Text> }

// A change that's safe to make to one revision of the table. The phone system refuses it at any
// other, so it does no harm if it arrives late, or after somebody else's change.
pub check Permit { pub number: Text, pub to: Text, pub revision: Int }

// Returns the line that rings when `number` is dialed, or none if the call goes round in a loop or
// passes through `avoiding`.
pub fn Table.end_of(self, number: Text, avoiding: Text? = none) -> Text? {
  claim (result is not none) == rings(SpecMap.of(@forwards), number, @forwards.size, avoiding)
  claim if result is some(end) {
    end == line_after(SpecMap.of(@forwards), number, @forwards.size) and not @forwards.has(end)
  }

  // It never gives up on a call that would have rung after more hops.
  claim every hops: Int {
    if result is none and avoiding is none { not rings(SpecMap.of(@forwards), number, hops, none) }
  } by {
    needs_one_hop_per_line(SpecMap.of(@forwards), number, hops)
  }

  var line = number
  for hops in 0..=@forwards.size {
    invariant rings(SpecMap.of(@forwards), number, @forwards.size, avoiding)
      == rings(SpecMap.of(@forwards), line, @forwards.size - hops, avoiding)
    invariant line_after(SpecMap.of(@forwards), number, @forwards.size)
      == line_after(SpecMap.of(@forwards), line, @forwards.size - hops)

    if line == avoiding { return none }
    line = @forwards.get(line) else return line
  }

  none
}

fn has_room(roster: Roster, forwards: Map<Text, Text>, person: Person) -> Bool {
  held = forwards.count((number, to) => {
    to == person.handset and roster.roles.any(role => role.number == number)
  })

  held < person.max_roles
}

// Every change to a role's number has to pass this, whatever the plan says.
pub fn Table.permit(self, roster: Roster, role: Role, to: Text) -> Permit? {
  claim if result is some(permit) {
    permit.number == role.number and permit.to == to and permit.revision == @revision
  }

  claim if result is not none { @is_safe(roster, role, to) }

  // The switchboard is only ever refused to prevent a loop.
  claim if to == roster.switchboard and roster.owner_of(to) is none and not @forwards.has(to) {
    result is not none or to == role.number
  }

  // So is a fallback that isn't a staff handset.
  claim if to == role.fallback and roster.owner_of(to) is none {
    (result is not none) == rings(SpecMap.of(@forwards), to, @forwards.size, role.number)
  }

  // A qualified person with room is never refused, if their own handset would ring.
  claim if roster.owner_of(to) is not none and not @forwards.has(to) and to != role.number {
    result is not none or any person in roster.staff {
      person.handset == to
        and not (role.qualified.has(person.name)
          and roles_held(roster, SpecMap.of(@forwards), person) < person.max_roles)
    }
  }

  if to != roster.switchboard and to != role.fallback and roster.owner_of(to) is none {
    return none
  }

  for person in roster.staff {
    if person.handset != to { continue }
    if not role.qualified.has(person.name) or not has_room(roster, @forwards, person) {
      return none
    }
  }

  if @end_of(to, avoiding: role.number) is none { return none }
  proof no_new_loops(SpecMap.of(@forwards), role.number, to, @forwards.size)
  Permit { number: role.number, to, revision: @revision }
}

// Returns the change to make now. `left_behind` are the numbers that have left the roster.
pub fn Table.next_step(
  self,
  roster: Roster,
  targets: [Target],
  left_behind: [Text],
  tries: Tries,
) -> Permit? {
  claim result == @next_release(roster, left_behind, tries)
    or result == @next_change(roster, targets, tries)
  claim if result is none {
    @next_release(roster, left_behind, tries) is none
      and @next_change(roster, targets, tries) is none
  }

  // An old number goes first, so that its holder doesn't have it on top of a new one.
  release =
    @next_release(roster, left_behind, tries) else return @next_change(roster, targets, tries)
  change = @next_change(roster, targets, tries) else return release
  if comes_before(change.number, change.to, release, tries) { change } else { release }
}

fn comes_before(number: Text, to: Text, other: Permit?, tries: Tries) -> Bool {
  permit = other else return true
  tries.turn(number, to) < tries.turn(permit.number, permit.to)
}

// Returns the next change on the way to the targets, which has one for each role.
fn Table.next_change(self, roster: Roster, targets: [Target], tries: Tries) -> Permit? {
  claim if result is some(permit) {
    permit.revision == @revision and any role in roster.roles {
      role.number == permit.number and @is_safe(roster, role, permit.to)
    }
  }

  // A number only moves to its target, or to the switchboard if that isn't permitted, has a strike
  // against it, or would have to wait out a jam.
  claim if result is some(permit) {
    any index in 0..targets.size {
      target = targets[index]
      index < roster.roles.size
        and roster.roles[index].number == permit.number
        and @forwards.get(target.number) != target.to
        and if permit.to != target.to {
          permit.to == roster.switchboard
            and (tries.is_jammed(roster.switchboard)
              or not @is_worth_trying(roster, index, target.number, target.to, tries))
        }
    }
  }

  // No change is tried again while there's one that hasn't been tried and can't wait.
  claim every index, target in targets {
    if @is_worth_trying(roster, index, target.number, target.to, tries)
        and not @can_wait(roster, roster.roles[index], target) {
      result is some(permit) and any chosen in 0..targets.size {
        roster.roles.get(chosen)?.number == permit.number
          and tries.count(targets[chosen].number, permit.to) <= 0
      }
    }
  }

  // No number is left away from its target while there's a permitted change that may be tried.
  claim every index, target in targets {
    if result is none and @forwards.get(target.number) != target.to {
      not @is_worth_trying(roster, index, target.number, roster.switchboard, tries)
        and not @is_worth_retrying(roster, index, target, target.to, tries)
        and not @is_worth_retrying(roster, index, target, roster.switchboard, tries)
    }
  }

  // In a jam the numbers leave their last holders first, however long the tries then take.
  is_jammed = tries.is_jammed(roster.switchboard)
  if is_jammed and @next_to_switchboard(roster, targets, tries) is some(permit) { return permit }

  // Each move gets two tries. A number that can't go straight to its target, as when two people
  // trade roles and neither has room for both, waits at the switchboard, which frees its holder.
  @next_to_target(roster, targets, tries, 0)
    else (if is_jammed { none } else { @next_to_target(roster, targets, tries, 1) })
    else @next_to_switchboard(roster, targets, tries)
    else @next_retry(roster, targets, tries)
}

// Looks only at the moves that have this many strikes against them.
fn Table.next_to_target(
  self,
  roster: Roster,
  targets: [Target],
  tries: Tries,
  strikes: Int,
) -> Permit? {
  for index, target in targets {
    if @forwards.get(target.number) == target.to { continue }
    if tries.strikes(target.number, target.to) != strikes { continue }
    if @can_wait(roster, roster.roles[index], target) { continue }
    if @permit(roster, roster.roles[index], target.to) is some(permit) { return permit }
  }

  none
}

// Each number gets one try, whatever became of the others', and the least important goes first.
fn Table.next_to_switchboard(self, roster: Roster, targets: [Target], tries: Tries) -> Permit? {
  claim every index, target in targets {
    if result is none and @forwards.get(target.number) != target.to {
      not @is_worth_trying(roster, index, target.number, roster.switchboard, tries)
    }
  }

  for index, target in reverse targets {
    if not @may_need(roster, target, roster.switchboard) { continue }
    if tries.count(target.number, roster.switchboard) > 0 { continue }
    if @permit(roster, roster.roles[index], roster.switchboard) is some(permit) { return permit }
  }

  none
}

// Last come the changes that keep failing, and the numbers that are at the switchboard but could be
// at their fallbacks.
fn Table.next_retry(self, roster: Roster, targets: [Target], tries: Tries) -> Permit? {
  claim if result is some(permit) {
    any index in 0..targets.size {
      index < roster.roles.size
        and @may_need(roster, targets[index], permit.to)
        and @permit(roster, roster.roles[index], permit.to) == permit
    }
  }

  claim every index, target in targets {
    if result is none {
      not @is_worth_retrying(roster, index, target, target.to, tries)
        and not @is_worth_retrying(roster, index, target, roster.switchboard, tries)
    }
  }

  var first: Permit? = none
  for index, target in targets {
    for to in [target.to, roster.switchboard] {
      if @may_need(roster, target, to)
          and tries.may_retry(target.number, to)
          and comes_before(target.number, to, first, tries) {
        first = @permit(roster, roster.roles[index], to) else first
      }
    }
  }

  first
}

// Says whether sending the target's number to this line would be a step on its way.
pub fn Table.may_need(self, roster: Roster, target: Target, to: Text) -> Bool {
  current = @forwards.get(target.number)
  current != target.to and current != to and (to == target.to or to == roster.switchboard)
}

// A move between a fallback and the switchboard gives way to the others. So a fallback that keeps
// being refused holds up no handover, and a number stays at one that's only changing hands.
fn Table.can_wait(self, roster: Roster, role: Role, target: Target) -> Bool {
  fallback = roster.fallback_of(role) else return false
  current = @forwards.get(target.number)
  (current == roster.switchboard and target.to == fallback)
    or (current == fallback and target.to == roster.switchboard)
}

// Returns the next change that sends one of these numbers, which have left the roster, to the
// switchboard.
fn Table.next_release(self, roster: Roster, numbers: [Text], tries: Tries) -> Permit? {
  claim if result is some(permit) {
    permit.revision == @revision
      and numbers.has(permit.number)
      and permit.to == roster.switchboard
      and @makes_no_loop(permit.number, permit.to)
  }

  // A number is only passed over if it's waiting its turn, or its calls would then ring nowhere.
  claim every number in numbers {
    if result is none
        and (tries.strikes(number, roster.switchboard) == 0
          or tries.may_retry(number, roster.switchboard)) {
      not rings(SpecMap.of(@forwards), roster.switchboard, @forwards.size, number)
    }
  }

  var first: Permit? = none
  for number in numbers {
    is_due =
      tries.strikes(number, roster.switchboard) == 0 or tries.may_retry(number, roster.switchboard)
    if not is_due or not comes_before(number, roster.switchboard, first, tries) { continue }
    if @end_of(roster.switchboard, avoiding: number) is none { continue }
    proof no_new_loops(SpecMap.of(@forwards), number, roster.switchboard, @forwards.size)
    first = Permit { number, to: roster.switchboard, revision: @revision }
  }

  first
}

spec fn Table.is_worth_trying(
  self,
  roster: Roster,
  role: Int,
  number: Text,
  to: Text,
  tries: Tries,
) -> Bool {
  0 <= role < roster.roles.size
    and @forwards.get(number) != to
    and tries.strikes(number, to) == 0
    and @permit(roster, roster.roles[role], to) is not none
}

spec fn Table.is_worth_retrying(
  self,
  roster: Roster,
  role: Int,
  target: Target,
  to: Text,
  tries: Tries,
) -> Bool {
  0 <= role < roster.roles.size
    and @forwards.get(target.number) != target.to
    and @forwards.get(target.number) != to
    and tries.may_retry(target.number, to)
    and @permit(roster, roster.roles[role], to) is not none
}

// ## What makes a change safe

spec fn Table.is_safe(self, roster: Roster, role: Role, to: Text) -> Bool {
  before = SpecMap.of(@forwards)
  after = before.with_entry(role.number, to)
  is_qualified = to == roster.switchboard
    or any person in roster.staff { person.handset == to and role.qualified.has(person.name) }
    or (to == role.fallback and every person in roster.staff { person.handset != to })

  // Someone who was over their limit already, by another's doing, at least gains nothing.
  overloads_nobody = every person in roster.staff {
    roles_held(roster, after, person) <= max(person.max_roles, roles_held(roster, before, person))
  }

  is_qualified and overloads_nobody and @makes_no_loop(role.number, to)
}

// The number rings somewhere, and so does every line that did before.
spec fn Table.makes_no_loop(self, number: Text, to: Text) -> Bool {
  before = SpecMap.of(@forwards)
  after = before.with_entry(number, to)
  rings(after, number, @forwards.size + 1, none) and every line: Text, hops: Int {
    if rings(before, line, hops, none) { rings(after, line, hops + @forwards.size + 1, none) }
  }
}

spec fn roles_held(roster: Roster, forwards: SpecMap<Text, Text>, person: Person) -> Int {
  forwards.entry_list().count(
    entry => entry.value == person.handset and roster.roles.any(role => role.number == entry.key)
  )
}
