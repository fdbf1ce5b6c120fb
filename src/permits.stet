// Which changes of forwarding are safe. A change is only sent with a Permit, which only this module
// can make.
import ./forwarding { Table }
import ./loops { no_new_loops, rings }
import ./roster { Person, Role, Roster }

// A change that's safe to make to one revision of the table. The phone system refuses it at any
// other, so it does no harm if it arrives late, or after somebody else's change.
pub check Permit { pub number: Text, pub to: Text, pub revision: Int }

fn has_room(roster: Roster, forwards: Map<Text, Text>, person: Person) -> Bool {
  held = forwards.count((number, to) => {
    to == person.handset and roster.roles.any(role => role.number == number)
  })

  held < person.max_roles
}

// Every change to a role's number has to pass this, whatever the plan says.
pub fn for_role(table: Table, roster: Roster, role: Role, to: Text) -> Permit? {
  claim if result is some(permit) {
    permit.number == role.number and permit.to == to and permit.revision == table.revision
  }

  claim if result is not none { is_safe(table, roster, role, to) }

  // The switchboard is only ever refused to prevent a loop.
  claim if to == roster.switchboard and roster.owner_of(to) is none and not table.forwards.has(to) {
    result is not none or to == role.number
  }

  // So is a fallback that isn't a staff handset.
  claim if to == role.fallback and roster.owner_of(to) is none {
    (result is not none) == rings(SpecMap.of(table.forwards), to, table.forwards.size, role.number)
  }

  // A qualified person with room is never refused, if their own handset would ring.
  claim if roster.owner_of(to) is not none and not table.forwards.has(to) and to != role.number {
    result is not none or any person in roster.staff {
      person.handset == to
        and not (role.qualified.has(person.name)
          and roles_held(roster, SpecMap.of(table.forwards), person) < person.max_roles)
    }
  }

  if to != roster.switchboard and to != role.fallback and roster.owner_of(to) is none {
    return none
  }

  for person in roster.staff {
    if person.handset != to { continue }
    if not role.qualified.has(person.name) or not has_room(roster, table.forwards, person) {
      return none
    }
  }

  if table.end_of(to, avoiding: role.number) is none { return none }
  proof no_new_loops(SpecMap.of(table.forwards), role.number, to, table.forwards.size)
  Permit { number: role.number, to, revision: table.revision }
}

// The same for a number that has left the roster, which can only go to the switchboard.
pub fn for_release(table: Table, roster: Roster, number: Text) -> Permit? {
  claim if result is some(permit) {
    permit.number == number
      and permit.to == roster.switchboard
      and permit.revision == table.revision
      and makes_no_loop(table, number, roster.switchboard)
  }

  claim (result is not none)
    == rings(SpecMap.of(table.forwards), roster.switchboard, table.forwards.size, number)

  if table.end_of(roster.switchboard, avoiding: number) is none { return none }
  proof no_new_loops(SpecMap.of(table.forwards), number, roster.switchboard, table.forwards.size)
  Permit { number, to: roster.switchboard, revision: table.revision }
}

// ## What makes a change safe

pub spec fn is_safe(table: Table, roster: Roster, role: Role, to: Text) -> Bool {
  before = SpecMap.of(table.forwards)
  after = before.with_entry(role.number, to)
  is_qualified = to == roster.switchboard
    or any person in roster.staff { person.handset == to and role.qualified.has(person.name) }
    or (to == role.fallback and every person in roster.staff { person.handset != to })

  // Someone who was over their limit already, by another's doing, at least gains nothing.
  overloads_nobody = every person in roster.staff {
    roles_held(roster, after, person) <= max(person.max_roles, roles_held(roster, before, person))
  }

  is_qualified and overloads_nobody and makes_no_loop(table, role.number, to)
}

// The number rings somewhere, and so does every line that did before.
pub spec fn makes_no_loop(table: Table, number: Text, to: Text) -> Bool {
  before = SpecMap.of(table.forwards)
  after = before.with_entry(number, to)
  rings(after, number, table.forwards.size + 1, none) and every line: Text, hops: Int {
    if rings(before, line, hops, none) { rings(after, line, hops + table.forwards.size + 1, none) }
  }
}

spec fn roles_held(roster: Roster, forwards: SpecMap<Text, Text>, person: Person) -> Int {
  forwards.entry_list().count(
    entry => entry.value == person.handset and roster.roles.any(role => role.number == entry.key)
  )
}
