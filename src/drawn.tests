// Random rosters, and random edits to them. They're small and crowded, so that things collide.
import random { Rng }
import ./roster { Name, Number, Period, Person, Role, Roster, Shift, Swap }

// Every time and length on a drawn roster is a multiple of this.
pub const tick = 10m

const names: List<Text> = ["Ann", "Bob", "Cy", "Dee", "Eve"]
pub const handsets: List<Text> = ["201", "202", "203", "204", "205", "206"]
pub const numbers: List<Text> = ["400", "401", "402", "403", "404"]

pub fn pick(edit rng: Rng, choices: [Text]) -> Text { choices[rng.below(choices.size)] }

pub fn period_near(edit rng: Rng, now: Moment) -> Period {
  start = now.round_down(tick) + tick * (rng.below(6) - 3)
  Period { start, end: start + tick * (rng.below(6) + 1) }
}

fn coordinator(edit rng: Rng, choices: [Text]) -> Name? {
  if rng.below(5) == 0 { none } else { Name("Role {pick(edit rng, choices)}") }
}

// It may be a desk, a role's number, a handset or the switchboard.
pub fn fallback(edit rng: Rng) -> Number? {
  if rng.below(4) == 0 { return none }
  Number(pick(edit rng, numbers + ["555", "555", "201", "206", "100"]))
}

// Returns a valid roster of five people and four roles.
pub fn roster_near(edit rng: Rng, now: Moment) -> Roster {
  var roster = Roster { switchboard: "100", staff: [], roles: [] }
  for index, name in names {
    standby = Period { start: now.round_down(tick), end: period_near(edit rng, now + 2h).end }
    roster.staff.push(Person {
      name,
      handset: handsets[index],
      max_roles: rng.below(2) + 1,
      standby: if rng.below(2) == 0 { [standby] } else { [] },
    })
  }

  has_fallbacks = rng.below(3) > 0
  for number in numbers[..4] {
    var role = Role { name: "Role {number}", number, qualified: names.map(name => Name(name)) }
    if has_fallbacks { role.fallback = fallback(edit rng) }
    rng.shuffle(edit role.qualified)
    role.qualified.truncate(rng.below(4) + 2)
    var start = now.round_down(tick) - tick
    for _ in 0..5 {
      end = start + tick * (rng.below(5) + 1)
      if rng.below(5) > 0 {
        role.shifts.push(Shift { person: pick(edit rng, role.qualified), start, end })
      }

      start = end
    }

    rng.shuffle(edit role.shifts)
    roster.roles.push(role)
  }

  roster.coordinator = coordinator(edit rng, numbers[..4])
  for _ in 0..10 { roster = edited(roster, edit rng, now) }
  roster
}

// Returns a valid roster on which all six roles have a shift and a swap, among four people who are
// qualified for everything. So most swaps lack room, and there are trades, chains and rivals.
pub fn crowded_roster(edit rng: Rng, now: Moment) -> Roster {
  var roster = Roster { switchboard: "100", staff: [], roles: [] }
  for index, name in names[..4] {
    roster.staff.push(Person { name, handset: handsets[index], max_roles: rng.below(2) + 1 })
  }

  for index in 0..6 {
    (shift_end, swap_end) = (now + tick * (rng.below(6) + 1), now + tick * (rng.below(4) + 2))
    start = now + tick * (rng.below(4) / 3)
    roster.roles.push(Role {
      name: "Role 40{index}",
      number: "40{index}",
      qualified: names[..4].map(name => Name(name)),
      shifts: [Shift { person: pick(edit rng, names[..4]), start: now - tick, end: shift_end }],
      swaps: [Swap { id: "0", person: pick(edit rng, names[..4]), start, end: swap_end }],
    })
  }

  roster
}

// Returns a valid roster whose six roles have no shifts, so that they compete for five on standby.
pub fn roster_of_cover(edit rng: Rng, now: Moment) -> Roster {
  var roster = Roster { switchboard: "100", staff: [], roles: [] }
  for index, name in names {
    roster.staff.push(Person {
      name,
      handset: handsets[index],
      max_roles: rng.below(4) / 3 + 1,
      standby: [Period { start: now, end: now + tick }],
    })
  }

  for index in 0..6 {
    var qualified = names.map(name => Name(name))
    rng.shuffle(edit qualified)
    qualified.truncate(rng.below(3) + 1)
    roster.roles.push(Role { name: "Role 40{index}", number: "40{index}", qualified })
  }

  roster
}

// Returns the roster after one edit that leaves it valid.
pub fn edited(roster: Roster, edit rng: Rng, now: Moment) -> Roster {
  loop {
    changed = carelessly_edited(roster, edit rng, now)
    if changed != roster and is_valid(changed, now) { return changed }
  }
}

pub fn carelessly_edited(take roster: Roster, edit rng: Rng, now: Moment) -> Roster {
  period = period_near(edit rng, now)
  (role, person) = (rng.below(roster.roles.size), rng.below(roster.staff.size))
  match rng.below(12) {
    0..=4 => edit_swaps(edit roster.roles[role].swaps, edit rng, period)
    5 | 6 => edit_shifts(edit roster.roles[role].shifts, edit rng, period)
    7 => edit_role(edit roster.roles[role], edit rng)
    8..=10 => edit_person(edit roster.staff[person], edit rng, period)
    else => match rng.below(5) {
      0 => rng.shuffle(edit roster.roles)
      1 => roster.ask_ahead_minutes = 10 * rng.below(3)
      2 => if roster.staff.size > 3 { dismiss(edit roster, person, now) }
      3 => roster.coordinator = coordinator(edit rng, numbers)
      else => roster.overrun_minutes = 10 * rng.below(3)
    }
  }

  roster
}

// Takes someone off the staff, and off everything but the shifts and swaps that are over.
fn dismiss(edit roster: Roster, person: Size, now: Moment) {
  name = roster.staff.remove(person).name
  for edit role in roster.roles {
    role.qualified.retain(other => other != name)
    role.shifts.retain(shift => shift.person != name or shift.end <= now)
    role.swaps.retain(swap => swap.person != name or swap.end <= now)
  }
}

pub fn edit_swaps(edit swaps: List<Swap>, edit rng: Rng, period: Period) {
  (person, Period { start, end }) = (pick(edit rng, names), period)
  if swaps.is_empty() or rng.below(2) == 0 {
    return swaps.push(Swap { id: "{rng.below(9)}", person, start, end })
  }

  index = rng.below(swaps.size)
  match rng.below(7) {
    0 => _ = swaps.remove(index)
    1 => swaps[index].person = person
    2 => if start < swaps[index].end { swaps[index].start = start }
    3 => if swaps[index].start < end { swaps[index].end = end }
    else => swaps[index].canceled = not swaps[index].canceled
  }
}

fn edit_shifts(edit shifts: List<Shift>, edit rng: Rng, period: Period) {
  (person, Period { start, end }) = (pick(edit rng, names), period)
  if shifts.is_empty() or rng.below(3) == 0 { return shifts.push(Shift { person, start, end }) }

  index = rng.below(shifts.size)
  match rng.below(6) {
    0 => _ = shifts.remove(index)
    1 => shifts[index].person = person
    2 | 3 => if start < shifts[index].end { shifts[index].start = start }
    else => if shifts[index].start < end { shifts[index].end = end }
  }
}

fn edit_role(edit role: Role, edit rng: Rng) {
  match rng.below(7) {
    0 => role.name = "Role {pick(edit rng, numbers)}"
    1 => role.number = pick(edit rng, numbers + ["100", "201"])
    2 => role.qualified.push(pick(edit rng, names + ["Zed"]))
    3 => _ = role.qualified.pop()
    4 | 5 => role.fallback = fallback(edit rng)
    else => rng.shuffle(edit role.qualified)
  }
}

fn edit_person(edit person: Person, edit rng: Rng, period: Period) {
  match rng.below(7) {
    0 => person.handset = pick(edit rng, handsets)
    1 => person.name = pick(edit rng, names)
    2 => person.max_roles = rng.below(4)
    3 | 4 => person.standby = [period] + person.standby.first_items(1)
    else => person.breaks = [period] + person.breaks.first_items(1)
  }
}

// These are the rules in NOTES.md, checked pair by pair.
pub fn is_valid(roster: Roster, now: Moment) -> Bool {
  staff = roster.staff.map(person => person.name + "")
  lines = roster.staff.map(person => person.handset + "")
    + roster.roles.map(role => role.number + "")
    + [roster.switchboard + ""]

  are_distinct(staff)
    and are_distinct(lines)
    and are_distinct(roster.roles.map(role => role.name))
    and (roster.coordinator is none or roster.roles.any(role => role.name == roster.coordinator))
    and roster.roles.all(
      role => role.qualified.all(name => staff.has(name)) and is_valid_role(role, now)
    )
}

fn is_valid_role(role: Role, now: Moment) -> Bool {
  swaps = role.swaps
    .filter(swap => not swap.canceled)
    .map(swap => Shift { person: swap.person, start: swap.start, end: swap.end })

  are_distinct(role.swaps.map(swap => swap.id))
    and are_apart(role.shifts)
    and are_apart(swaps)
    and (role.shifts + swaps).all(shift => shift.end <= now or role.qualified.has(shift.person))
}

fn are_distinct(values: [Text]) -> Bool {
  values.all(value => values.count(other => other == value) == 1)
}

fn are_apart(shifts: [Shift]) -> Bool {
  shifts.all(
    shift => shifts.count(other => other.start < shift.end and shift.start < other.end) == 1
  )
}
