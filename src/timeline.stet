// The record of who really held each number. It comes from what the phone system reads back, and
// never from what it was asked to do.
import json { Json }
import ./forwarding { Table }
import ./plan { Ground, Target }
import ./roster { Role, Roster }

// Where a call to a duty number ends up, after all forwarding.
pub type Holder =
  | person(Held)
  | switchboard
  | other_line(Line)
  | not_forwarded
  | loop_of_forwards
  | fallback(Line)

// A person who holds a number against the plan has no reason.
pub data Held { name: Text, handset: Text, reason: Reason? = none }
pub data Line { number: Text }
pub type Reason = shift | swap | overrun | cover | fallback

pub type Entry =
  | held(Holding)
  | dropped(Dropped)  // The number left the roster, and isn't watched any more.
  | checked(Stamp)    // Everything above was still true.
  | resumed(Stamp)    // Nothing is known of the time since the entry before this one.

pub data Holding { at: Moment, number: Text, role: Text, holder: Holder }
pub data Dropped { at: Moment, number: Text }
pub data Stamp { at: Moment }

pub Holder is Json { tag = :member("kind") }

pub Entry is Json {
  tag = :member("event")
  is_saved = true
}

// Two readings that are further apart than this say nothing of the time between them.
const longest_silence = 30s

// This is how much of the record a crash can turn into "unknown".
const time_between_checks = 1m

pub fn file_in(state: Path) -> Path { "{state}/timeline.jsonl" }

pub fn Holder.description(self) -> Text {
  match self {
    :person(held) => "{held.name} ({held.handset}), {held.reason?.name else "unplanned"}"
    :switchboard => "switchboard"
    :fallback(line) => "fallback ({line.number})"
    :other_line(line) => "line {line.number}"
    :not_forwarded => "not forwarded"
    :loop_of_forwards => "forwarding loop"
  }
}

table reason_for(ground: Ground) -> Reason {
  :shift                      => :shift
  :swap                       => :swap
  :overrun                    => :overrun
  :cover or :already_covering => :cover
}

// The holder is where this table sends a call to the number, whatever was planned.
spec fn is_true(holder: Holder, roster: Roster, table: Table, number: Text) -> Bool {
  line = table.end_of(number) else return holder is :loop_of_forwards
  if not table.forwards.has(number) { return holder is :not_forwarded }
  match holder {
    :person(held) => held.handset == line
      and any person in roster.staff { person.name == held.name and person.handset == line }
    :switchboard => line == roster.switchboard
    :other_line(other) | :fallback(other) => other.number == line
      and line != roster.switchboard
      and every person in roster.staff { person.handset != line }
    :not_forwarded | :loop_of_forwards => false
  }
}

fn holder_of(roster: Roster, table: Table, role: Role, target: Target) -> Holder {
  claim is_true(result, roster, table, role.number)

  // The fallback is named just when calls end at it, or pass through it to a staff handset.
  spec has_fallback = role.fallback is some(other)
    and other != role.number
    and other != roster.switchboard
    and every person in roster.staff { person.handset != other }

  claim (result is :fallback(_)) == (has_fallback and table.end_of(role.number) == role.fallback)
  claim if result is :person(held) {
    (held.reason == :fallback)
      == (has_fallback and table.end_of(role.number, avoiding: role.fallback) is none)
  }

  line = table.end_of(role.number) else return :loop_of_forwards
  if line == role.number { return :not_forwarded }
  if line == roster.switchboard { return :switchboard }
  fallback = roster.fallback_of(role)
  if line == fallback { return :fallback(Line { number: line }) }
  person = roster.owner_of(line) else return :other_line(Line { number: line })
  reason: Reason? = if table.end_of(role.number, avoiding: fallback) is none {
    :fallback
  } else if line == target.to {
    target.ground.map(ground => reason_for(ground))
  } else {
    none
  }

  :person(Held { name: person.name, handset: line, reason })
}

// Turns readings of the forwarding table into entries.
pub type Observer {
  pub readonly holdings: Map<Text, Holding> = Map(),
  last_reading: Moment? = none,
  last_check: Moment = Moment.epoch(),
}

pub fn Observer.new() -> Observer { Observer {} }

spec fn Observer.has_watched(self, now: Moment) -> Bool {
  @last_reading is some(last) and 0s <= now - last <= 30s
}

spec fn Observer.may_record(self, entry: Entry, roster: Roster, table: Table, now: Moment) -> Bool {
  match entry {
    :held(holding) => holding.at == now and is_true(holding.holder, roster, table, holding.number)
    :checked(stamp) => if @has_watched(now) { stamp.at == now } else { @last_reading == stamp.at }
    :resumed(stamp) => stamp.at == now and not @has_watched(now)
    :dropped(dropped) => dropped.at == now
  }
}

// `is_final` says that the forwarder has no more changes to try. Until then, a person who's about
// to hand over isn't recorded as holding the number against the plan, nor a fallback that has just
// been replaced as some other line.
pub fn Observer.observe(
  edit self,
  roster: Roster,
  table: Table,
  targets: [Target],
  now: Moment,
  is_final: Bool,
) -> List<Entry> {
  // Nothing untrue is recorded, and nothing is vouched for across a silence.
  claim every entry in result { (old self).may_record(entry, roster, table, now) }

  // A silence is marked before anything new is said.
  claim if not (old self).has_watched(now) {
    result.get(if old @last_reading is none { 0 } else { 1 }) is some(:resumed(_))
  }

  // Each number gets an entry, unless it was watched and its last one is still true.
  claim every role in roster.roles[..targets.size] {
    @holdings.get(role.number) is some(holding)
      and is_true(holding.holder, roster, table, role.number)
  }

  claim every number, holding in @holdings {
    result.has(:held(holding)) and holding.number == number
      or ((old self).has_watched(now) and (old @holdings).get(number) == holding)
  }

  claim every number, _ in old @holdings {
    @holdings.has(number) or result.has(:dropped(Dropped { at: now, number }))
  }

  claim every entry in result {
    if entry is :dropped(dropped) { not @holdings.has(dropped.number) }
  }

  claim @last_reading == now

  var entries = List<Entry>(), holdings = Map<Text, Holding>()
  is_resuming = not (@last_reading is some(last) and last <= now <= last + longest_silence)
  if is_resuming {
    entries = @closing_entries()
    entries.push(:resumed(Stamp { at: now }))
  }

  for index, target in targets {
    invariant every entry in entries { entry is not :dropped(_) }

    role = roster.roles[index]
    holding = Holding {
      at: now,
      number: role.number,
      role: role.name,
      holder: holder_of(roster, table, role, target),
    }

    if not is_resuming
        and @holdings.get(role.number) is some(was)
        and not is_news(was, holding, is_final) {
      holdings[role.number] = was
    } else {
      holdings[role.number] = holding
      entries.push(:held(holding))
    }
  }

  for number, _ in @holdings {
    if not holdings.has(number) { entries.push(:dropped(Dropped { at: now, number })) }
  }

  if is_resuming {
    @last_check = now
  } else if now - @last_check >= time_between_checks {
    entries.push(:checked(Stamp { at: now }))
    @last_check = now
  }

  (@holdings, @last_reading) = (holdings, now)
  entries
}

fn is_news(was: Holding, is_now: Holding, is_final: Bool) -> Bool {
  if was.role != is_now.role { return true }
  if not is_final
      and was.holder is :person(held)
      and is_now.holder == :person(Held { ..held, reason: none }) {
    return false
  }

  if not is_final and was.holder is :fallback(line) and is_now.holder == :other_line(line) {
    return false
  }

  was.holder != is_now.holder
}

// Returns what to record when the readings stop.
pub fn Observer.closing_entries(self) -> List<Entry> {
  at = @last_reading else return []
  [:checked(Stamp { at })]
}
