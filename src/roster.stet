// The roster: who works here, which roles there are, and who is down for each role when.
import json { Json }
import system

// A number that can be dialed. Only digits are allowed, so that no line has two spellings.
pub type Number = Text where is_number(it), "must be digits only"

fn is_number(text: Str) -> Bool {
  not text.is_empty() and text.bytes.all(byte => byte.is_digit())
}

pub type Name = Text where not it.is_blank(), "can't be blank"
type Minutes = Int where 0 <= it <= 24 * 60

// A stretch of time, which includes its start and not its end.
pub data Period { start: Moment, end: Moment } where start < end, "must end after it starts"

pub data Person {
  name: Name,
  handset: Number,
  max_roles: Size = 1,
  breaks: List<Period> = [],
  standby: List<Period> = [],  // When they're at work with no role of their own, and can cover.
}

pub data Shift { person: Name, start: Moment, end: Moment }
  where start < end, "must end after it starts"

// For this period, `person` takes the role from whoever has the shift.
pub data Swap { id: Name, person: Name, start: Moment, end: Moment, canceled: Bool = false }
  where start < end, "must end after it starts"

pub data Role {
  name: Name,
  number: Number,
  fallback: Number? = none,  // Where its calls go when nobody can take it.
  qualified: List<Name>,     // In the order in which they're tried as cover.
  shifts: List<Shift> = [],
  swaps: List<Swap> = [],
}

pub Role is Json { null_is_none = false }

pub data Roster {
  switchboard: Number,
  coordinator: Name? = none,  // The role whose holder is alerted to troubles.
  ask_ahead_minutes: Minutes = 10,
  overrun_minutes: Minutes = 10,
  staff: List<Person>,
  roles: List<Role>,  // The most important first.
}

pub Roster is Json

pub data Invalid { problem: LogLine }

pub Invalid is Shown {
  fn text(self) -> LogLine { @problem }
}

// How long before a handover the incoming person is asked.
pub fn Roster.ask_ahead(self) -> Duration { 1m * @ask_ahead_minutes }

// How long the outgoing person keeps a number that the incoming one hasn't taken.
pub fn Roster.overrun(self) -> Duration { 1m * @overrun_minutes }

pub fn Roster.person(self, name: Str) -> read Person? {
  @staff.first_where(person => person.name == name)
}

// Someone who isn't on the staff may hold nothing.
pub fn Roster.max_roles_of(self, name: Str) -> Int { @person(name)?.max_roles else 0 }

pub fn Roster.role(self, name: Str) -> read Role? { @roles.first_where(role => role.name == name) }

pub fn Roster.owner_of(self, handset: Str) -> read Person? {
  @staff.first_where(person => person.handset == handset)
}

// The lines that can never be a role's fallback, whatever the forwarding is.
pub table Flaw | why: LogLine {
  switchboard  | "that's the switchboard"
  handset      | "that's a staff handset"
  own_number   | "that's the role's own number"
}

// Returns none if the role has no fallback, or one that may be usable.
pub fn Roster.flaw_in_fallback(self, role: Role) -> Flaw? {
  line = try role.fallback
  if line == @switchboard { return :switchboard }
  if @owner_of(line) is not none { return :handset }
  if line == role.number { return :own_number }
  none
}

// Returns the role's fallback, unless it's a line that can never be one.
pub fn Roster.fallback_of(self, role: Role) -> Number? {
  if @flaw_in_fallback(role) is none { role.fallback } else { none }
}

// Says whether the number is a role's, a handset or the switchboard.
pub fn Roster.lists(self, number: Str) -> Bool {
  @roles.any(role => role.number == number)
    or number == @switchboard
    or @owner_of(number) is not none
}

pub fn Person.is_on_break(self, now: Moment) -> Bool {
  @breaks.any(period => period.start <= now < period.end)
}

pub fn Person.is_on_standby(self, now: Moment) -> Bool {
  @standby.any(period => period.start <= now < period.end)
}

// A misspelled field is refused, since ignoring "cancelled" would leave a swap in force.
pub fn parse(source: [u8], now: Moment) -> Roster {
  roster = json.decode_strict<Roster>(source) catch e { fail Invalid { problem: "{e}" } }
  check_distinct("the name", roster.staff.map(person => person.name))
  check_distinct("the role", roster.roles.map(role => role.name))

  var numbers: List<Text> = [roster.switchboard]
  for person in roster.staff { numbers.push(person.handset) }
  for role in roster.roles { numbers.push(role.number) }
  check_distinct("the number", numbers)

  if roster.coordinator is some(name) and roster.role(name) is none {
    fail Invalid { problem: "the coordinator has to be a role, and there's none called {name}" }
  }

  for role in roster.roles {
    check_role(roster, role, now) catch e {
      fail Invalid { problem: "{system.unquoted_line(role.name)}: {e}" }
    }
  }

  roster
}

fn check_role(roster: Roster, role: Role, now: Moment) {
  for name in role.qualified {
    if roster.person(name) is none { fail Invalid { problem: "there's no {name} on the staff" } }
  }

  swaps = role.swaps.filter(swap => not swap.canceled)

  // What's over may name anyone, so that it doesn't stop them from being struck off.
  rostered = role.shifts.filter(shift => shift.end > now).map(shift => shift.person)
    + swaps.filter(swap => swap.end > now).map(swap => swap.person)

  for name in rostered {
    if not role.qualified.has(name) {
      fail Invalid { problem: "it's rostered to {name}, who isn't listed as qualified" }
    }
  }

  check_distinct("the swap id", role.swaps.map(swap => swap.id))
  check_apart("shifts", role.shifts.map(shift => Period { start: shift.start, end: shift.end }))
  check_apart("swaps", swaps.map(swap => Period { start: swap.start, end: swap.end }))
}

fn check_distinct(what: LogLine, values: [Text]) {
  var seen = Set<Text>()
  for value in values {
    if not seen.add(value) { fail Invalid { problem: "{what} {value} is used twice" } }
  }
}

fn check_apart(what: LogLine, take periods: List<Period>) {
  periods.sort_by(period => period.start)
  for i in 1..periods.size {
    if periods[i].start < periods[i - 1].end {
      fail Invalid { problem: "two {what} overlap at {periods[i].start}" }
    }
  }
}
