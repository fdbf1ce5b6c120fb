// What the coordinator has to hear about right now, and who that is.
import zone { Zone }
import ./handovers { Handovers, Turn }
import ./roster { Roster }

// A decline also has its question's id, since a second one in the same words is a new trouble.
pub data Trouble { words: Text, declined: Text? = none }

// Returns the line that gets the alerts, or none if the roster names no coordinator.
pub fn coordinator(roster: Roster, forwards: Map<Text, Text>) -> Text? {
  claim if roster.coordinator is none { result is none }
  claim if roster.coordinator is some(name) and roster.role(name) is some(role) {
    if any person in roster.staff { forwards.get(role.number) == person.handset } {
      result == forwards.get(role.number)
    } else {
      result == roster.switchboard
    }
  }

  role = try roster.role(try roster.coordinator)
  staff_handset(roster, forwards, role.number) else roster.switchboard
}

// Returns the staff handset that the number is forwarded straight to.
fn staff_handset(roster: Roster, forwards: Map<Text, Text>, number: Text) -> Text? {
  line = try forwards.get(number)
  if roster.owner_of(line) is none { none } else { line }
}

// Returns words such as "Porter (400) from Thu 08:00".
pub fn duty(turn: Turn, roster: Roster, local_zone: Zone) -> Text {
  role = roster.role(turn.role) else panic("a turn is for a role on its roster")
  "{role.name} ({role.number}) from {turn.shown_start(local_zone)}"
}

// What was last known of the hospital. If the roster file is broken, `roster` is the last good one.
pub data Survey {
  roster: read Roster,
  is_roster_broken: Bool,
  handovers: read Handovers,
  reachable: read Set<Text>,
  forwards: read Map<Text, Text>,
  now: Moment,
}

pub fn Survey.troubles(self, local_zone: Zone) -> List<Trouble> {
  declines = @handovers.declines(@roster, @now).map(ask => {
    Trouble {
      words: "{ask.turn.person} declined {duty(ask.turn, @roster, local_zone)}",
      declined: ask.id,
    }
  })

  others = @unheld_roles() + @stalled_handovers(local_zone) + @lost_handsets() + @broken_roster()
  declines + others.map(words => Trouble { words })
}

fn Survey.unheld_roles(self) -> List<Text> {
  @roster.roles.filter_map(role => {
    if @handovers.turn_at(role, @now) is none { return none }
    if staff_handset(@roster, @forwards, role.number) is not none { return none }
    "nobody has {role.name} ({role.number})"
  })
}

fn Survey.stalled_handovers(self, local_zone: Zone) -> List<Text> {
  overdue = @handovers.overdue(@roster, @now)
  waiting = @roster.roles.filter_map(role => @handovers.waiting_swap(role, @now))
  overdue.map(turn => "{turn.person} hasn't answered for {duty(turn, @roster, local_zone)}")
    + waiting.map(turn => "{turn.person} has no room for {duty(turn, @roster, local_zone)}")
}

fn Survey.lost_handsets(self) -> List<Text> {
  on_duty =
    Set.of(@roster.roles.filter_map(role => @handovers.accepted_turn_at(role, @now)?.person))
  @roster.staff.filter_map(person => {
    if not on_duty.has(person.name) or person.is_on_break(@now) { return none }
    if @reachable.has(person.handset) { return none }
    "{person.name}'s handset ({person.handset}) is lost"
  })
}

fn Survey.broken_roster(self) -> List<Text> {
  if @is_roster_broken { ["the roster can't be used"] } else { [] }
}
