// A slow, plain hospital, written from README.md and NOTES.md for the tests to compare with. It
// mustn't call the code that it checks. It looks at time a tick at a time, so it only suits drawn
// rosters.
import time
import ./drawn { tick }
import ./roster { Period, Person, Role, Roster }

// A role from some time on, by a shift or by the swap with this id.
pub data Stint { role: Text, person: Text, start: Moment, swap: Text? }

// No two questions ever have the same serial number.
pub data Question { serial: Int, stint: Stint, handset: Text }

pub data Answer { serial: Int, is_yes: Bool }

// The coordinator's prompt to ask again about this stint. Its serial is counted apart from those of
// the other questions.
pub data Offer { serial: Int, stint: Stint, handset: Text }

// Where a number should go, and why.
pub data Place { line: Text, why: Text }

// A time for which a swap is in force.
pub data Run { swap: Stint, from: Moment, end: Moment }

pub type Model {
  pub roster: Roster,
  pub now: Moment,
  pub reachable: List<Text>,
  pub questions: List<Question> = [],
  pub questions_asked: Int = 0,
  pub answers: Map<Stint, Bool> = Map(),
  pub offers: List<Offer> = [],
  pub offers_made: Int = 0,
  pub left_standing: List<Stint> = [],  // The coordinator has said not to ask these again.
  pub runs: List<Run> = [],
  pub foreseen: List<Run> = [],
  pub places: Map<Text, Place> = Map(),
  // When each number went to its holder, if that was as cover.
  pub covered_at: Map<Text, Moment> = Map(),
  // How every line should be forwarded, after the last move.
  pub forwards: Map<Text, Text> = Map(),
}

fn Model.said_yes(self, stint: Stint) -> Bool { @answers.get(stint) == true }

fn live_swaps(role: Role) -> List<(Stint, Moment)> {
  role.swaps.filter(swap => not swap.canceled).map(swap => {
    (Stint { role: role.name, person: swap.person, start: swap.start, swap: swap.id }, swap.end)
  })
}

fn offered(role: Role, time: Moment) -> Stint? {
  for (stint, end) in live_swaps(role) {
    if stint.start <= time < end { return stint }
  }

  none
}

fn Model.is_swapped(self, role: Role, time: Moment) -> Bool {
  offered(role, time) is some(stint)
    and @said_yes(stint)
    and @runs.any(run => run.swap == stint and run.from <= time < run.end)
}

// Returns who should have the role, whether or not they've accepted.
fn Model.rostered(self, role: Role, time: Moment) -> Stint? {
  if @is_swapped(role, time) { return offered(role, time) }
  shift = try role.shifts.first_where(shift => shift.start <= time < shift.end)
  ends = @runs.filter(run => run.swap.role == role.name and run.end <= time).map(run => run.end)
  start = max(shift.start, ends.max() else shift.start)
  Stint { role: role.name, person: shift.person, start, swap: none }
}

fn Model.on_duty(self, role: Role, person: Person, time: Moment) -> Stint? {
  stint = try @rostered(role, time)
  if stint.person == person.name and @said_yes(stint) { stint } else { none }
}

fn Model.recently(self) -> Moment { @now - 1m * @roster.overrun_minutes }

// A swap's end matters for an overrun, and also while the shift that took over from it does.
fn Model.still_matters(self, role: Role, end: Moment) -> Bool {
  end > @recently() or role.shifts.any(shift => shift.end > @recently() and shift.start < end)
}

// An answer is kept while what it's about is on the roster, until an overrun after that ends.
fn Model.is_remembered(self, stint: Stint) -> Bool {
  role = @roster.roles.first_where(role => role.name == stint.role) else return false
  if stint.swap is none {
    return role.shifts.any(shift => {
      shift.end > @recently()
        and shift.person == stint.person
        and shift.start <= stint.start < shift.end
    })
  }

  live_swaps(role).any(((swap, end)) => swap == stint and @still_matters(role, end))
}

// Returns the stints that have an open question, or would have if it hadn't been answered.
fn Model.in_question(self) -> List<Stint> {
  var stints = List<Stint>()
  for role in @roster.roles {
    for minutes in 0..=@roster.ask_ahead_minutes by 10 {
      for found in [offered(role, @now + 1m * minutes), @rostered(role, @now + 1m * minutes)] {
        if found is some(stint) { stints.push_unique(stint) }
      }
    }
  }

  stints
}

fn Model.unanswered(self) -> List<Stint> { @in_question().filter(stint => not @answers.has(stint)) }

fn Model.declined(self) -> List<Stint> {
  @in_question().filter(stint => @answers.get(stint) == false)
}

fn Model.handset_of(self, name: Text) -> Text {
  @roster.staff.first_where(person => person.name == name)?.handset else ""
}

// Nothing that was asked or said about the role's past counts any more, except for this very swap.
fn Model.stop_early(edit self, role: Role, stopped: Stint) {
  to_come = live_swaps(role).filter(((_, end)) => end > @now).map(((swap, _)) => swap)
  past = (@answers.keys() + @questions.map(question => question.stint)).filter(stint => {
    stint.role == role.name and stint.start <= @now and stint != stopped and not to_come.has(stint)
  })

  @answers.retain((stint, _) => not past.has(stint))
  @questions.retain(question => not past.has(question.stint))
}

// Says whether the shift's person is to be handed the role at this time.
fn Model.has_handover(self, name: Text, time: Moment) -> Bool {
  @roster.roles.any(role => role.name == name and role.shifts.any(shift => shift.start == time))
    or @runs.any(run => run.swap.role == name and run.end == time)
}

// An end that has passed stays as it was, and one that's still to come follows the roster. A swap
// that has gone from the roster ends now. One that was foreseen only counts if it's over by now.
fn Model.follow_roster(edit self) {
  var runs = List<Run>()
  for run in @runs + @foreseen.filter(run => run.end <= @now) {
    role = @roster.roles.first_where(role => role.name == run.swap.role) else continue
    var end = run.end
    if end > @now {
      end = live_swaps(role).first_where(((swap, _)) => swap == run.swap)?.1 else @now
      if end <= @now { @stop_early(role, run.swap) }
    }

    if @still_matters(role, end) { runs.push(Run { ..run, end }) }
  }

  (@runs, @foreseen) = (runs, [])
  for stint in @answers.keys() {
    if stint.swap is none and stint.start > @now and not @has_handover(stint.role, stint.start) {
      @answers.swap_remove(stint)
    }
  }
}

// Returns the swaps that would be in force now, but that they haven't begun.
fn Model.waiting(self) -> List<Run> {
  @roster.roles.filter_map(role => {
    (swap, end) = try live_swaps(role).first_where(((swap, end)) => swap.start <= @now < end)
    if not @said_yes(swap) or @is_swapped(role, @now) { return none }
    Run { swap, from: @now, end }
  })
}

fn Model.has_room_for(self, group: [Run]) -> Bool {
  after = Model { ..self, runs: @runs + group }
  @roster.staff.all(person => {
    not group.any(run => run.swap.person == person.name)
      or @roster.roles.count(role => after.on_duty(role, person, @now) is not none)
        <= person.max_roles
  })
}

// Tries every combination of waiting swaps, and returns those that fit and have none to spare.
fn Model.groups_that_fit(self) -> List<List<Run>> {
  var groups: List<List<Run>> = [[]]
  for run in @waiting() { groups = groups + groups.map(group => group + [run]) }
  fitting = groups.filter(group => not group.is_empty() and @has_room_for(group))
  fitting.filter(group => fitting.count(other => other.all(run => group.has(run))) == 1)
}

// A swap that fits by itself goes first. Otherwise it's a trade that passes over no rival.
fn Model.next_to_begin(self) -> List<Run>? {
  groups = @groups_that_fit()
  if groups.first_where(group => group.size == 1) is some(single) { return single }
  rivals = @waiting().filter(run => groups.any(group => group.has(run)))
  groups.first_where(group => {
    group.all(run => rivals.first_where(rival => rival.swap.person == run.swap.person) == run)
  })
}

// A whole swap may pass before the next call, so this looks as far ahead as they go.
fn Model.begin_swaps(edit self) {
  last = @roster.roles.flat_map(role => role.swaps.map(swap => swap.end)).max() else return
  var later = copy self
  while later.now < last {
    while later.next_to_begin() is some(group) { later.runs.append(group) }
    later.now = later.now.round_down(tick) + tick
  }

  @runs = later.runs.filter(run => run.from <= @now)
  @foreseen = later.runs.filter(run => run.from > @now)
}

pub fn Model.standing_questions(self) -> List<Question> {
  var current = copy self
  current.follow_roster()
  unanswered = current.unanswered()
  current.questions.filter(question => {
    unanswered.has(question.stint) and question.handset == @handset_of(question.stint.person)
  })
}

fn Model.hear_coordinator(edit self, answers: [Answer]) {
  declined = @declined()
  @offers = @offers.filter(offer => @roster.coordinator is not none and declined.has(offer.stint))
  for offer in copy @offers {
    answer = answers.first_where(answer => answer.serial == offer.serial) else continue
    @offers.retain(other => other != offer)
    if answer.is_yes { @answers.swap_remove(offer.stint) } else { @left_standing.push(offer.stint) }
  }

  @left_standing = @left_standing.filter(stint => @answers.has(stint))
}

// Call this once the numbers have moved.
pub fn Model.make_offers(edit self) {
  handset = @coordinator() else return
  @offers.retain(offer => offer.handset == handset)
  for stint in @declined() {
    if @left_standing.has(stint) or @offers.any(offer => offer.stint == stint) { continue }
    @offers.push(Offer { serial: @offers_made, stint, handset })
    @offers_made += 1
  }
}

// Takes in these answers, which may be to any question or offer that there ever was, and asks
// what's due.
pub fn Model.hear(edit self, answers: [Answer], to_offers: [Answer] = []) {
  @follow_roster()
  for question in @standing_questions() {
    answer = answers.first_where(answer => answer.serial == question.serial) else continue
    @answers[question.stint] = answer.is_yes
  }

  @answers = Map.of_pairs(@answers.filter_map((stint, is_yes) => {
    if @is_remembered(stint) { (stint, is_yes) } else { none }
  }))

  @begin_swaps()
  @hear_coordinator(to_offers)
  @questions = @standing_questions()
  for stint in @unanswered() {
    if @questions.any(question => question.stint == stint) { continue }
    @questions.push(Question {
      serial: @questions_asked,
      stint,
      handset: @handset_of(stint.person),
    })

    @questions_asked += 1
  }
}

fn Model.is_within(self, periods: [Period]) -> Bool {
  periods.any(period => period.start <= @now < period.end)
}

fn Model.is_at_work(self, person: Person) -> Bool {
  @is_within(person.standby) or @roster.roles.any(role => @on_duty(role, person, @now) is not none)
}

fn Model.has_just_left(self, role: Role, person: Person) -> Bool {
  first = max(@recently(), @covered_at.get(role.number) else @recently())
  var times = @runs.flat_map(run => [run.from, run.end]) + [first]
  for minutes in 0..=@roster.overrun_minutes by 10 {
    times.push(@now.round_down(tick) - 1m * minutes)
  }

  times.any(time => first <= time <= @now and @on_duty(role, person, time) is not none)
}

fn Model.has_ground(self, ground: Str, role: Role, person: Person) -> Bool {
  has_it = @places.get(role.number)?.line == person.handset
  match ground {
    "shift" => @on_duty(role, person, @now) is some(stint) and stint.swap is none
    "swap" => @on_duty(role, person, @now) is some(stint) and stint.swap is not none
    "overrun" => has_it and @rostered(role, @now) is not none and @has_just_left(role, person)
    "already_covering" => has_it and @is_at_work(person)
    else => @is_at_work(person)
  }
}

// Returns who could answer the role's calls on this ground, in the order of its qualified list.
fn Model.candidates(self, ground: Str, role: Role, forwards: Map<Text, Text>) -> List<Person> {
  role.qualified.filter_map(name => {
    person = try @roster.staff.first_where(person => person.name == name)
    can_answer = @reachable.has(person.handset)
      and not forwards.has(person.handset)
      and not @is_within(person.breaks)

    if can_answer and @has_ground(ground, role, person) { person } else { none }
  })
}

// Takes one of these people off the least important role that any of them is covering.
fn Model.take_cover(self, edit places: Map<Text, Place>, rank: Size, people: [Person]) {
  for lesser in reverse @roster.roles[rank + 1..] {
    place = places.get(lesser.number) else continue
    if place.why == "already_covering" and people.any(person => person.handset == place.line) {
      places[@roster.roles[rank].number] = Place { line: place.line, why: "cover" }
      places.swap_remove(lesser.number)
      return
    }
  }
}

fn Model.planned(self, forwards: Map<Text, Text>) -> Map<Text, Place> {
  var places = Map<Text, Place>()
  for ground in ["shift", "swap", "overrun", "already_covering", "cover"] {
    for rank, role in @roster.roles {
      if places.has(role.number) { continue }
      people = @candidates(ground, role, forwards)
      with_room = people.first_where(person => {
        places.count((_, place) => place.line == person.handset) < person.max_roles
      })

      if with_room is some(person) {
        places[role.number] = Place { line: person.handset, why: ground }
      } else if ground == "cover" {
        @take_cover(edit places, rank, people)
      }
    }
  }

  for role in @roster.roles {
    _ = places.get_or_insert(role.number, Place { line: @roster.switchboard, why: "nobody" })
  }

  places
}

fn is_handset_or_switchboard(roster: Roster, line: Text) -> Bool {
  line == roster.switchboard or roster.staff.any(person => person.handset == line)
}

// Follows a call only as far as the next duty number, as that has a place of its own.
fn Model.can_fall_back(self, role: Role, fallback: Text) -> Bool {
  if is_handset_or_switchboard(@roster, fallback) { return false }
  others = @forwards.filter((line, _) => not @places.has(line))
  line = line_that_rings(others, fallback) else return false
  line != role.number and @roster.staff.all(person => {
    person.handset != line or (@reachable.has(line) and not @is_within(person.breaks))
  })
}

// Moves every number at once. Where it's forwarded now only matters if it's new to the roster, or
// has just left it.
pub fn Model.move_numbers(edit self, forwards: Map<Text, Text>) {
  @forwards = copy forwards
  for number, place in @places {
    if forwards.get(number) == place.line and not is_handset_or_switchboard(@roster, number) {
      @forwards[number] = @roster.switchboard
    }
  }

  for role in @roster.roles {
    line = forwards.get(role.number) else continue
    _ = @places.get_or_insert(role.number, Place { line, why: "" })
  }

  @places = @planned(forwards)
  @covered_at = Map.of_pairs(@places.filter_map((number, place) => {
    if place.why == "cover" { return (number, @now) }
    if place.why is "overrun" | "already_covering" {
      (number, try @covered_at.get(number))
    } else {
      none
    }
  }))

  // This moves nothing, but new cover is by now already covering.
  @places = @planned(forwards)
  for role in @roster.roles {
    fallback = role.fallback else continue
    if @places[role.number].why == "nobody" and @can_fall_back(role, fallback) {
      @places[role.number].line = fallback
    }
  }

  for number, place in @places { @forwards[number] = place.line }
}

// One number in each ring of fallbacks goes to the switchboard. That's the last to get there, which
// the model can't tell, since it moves them all at once. So it takes that one choice from `seen`.
pub fn Model.break_rings(edit self, seen: Map<Text, Text>) {
  for number in @places.keys() {
    others = @forwards.filter((line, _) => line != number)
    is_in_ring = line_that_rings(others, @forwards[number]) == number
    if is_in_ring and seen.get(number) == @roster.switchboard {
      @forwards[number] = @roster.switchboard
      @places[number].line = @roster.switchboard
    }
  }

  for number, _ in @places { expect line_that_rings(@forwards, number) is not none }
}

fn Model.is_with_staff(self, role: Role) -> Bool {
  @roster.staff.any(person => @forwards.get(role.number) == person.handset)
}

pub fn Model.coordinator(self) -> Text? {
  role = try @roster.roles.first_where(role => role.name == @roster.coordinator)
  if @is_with_staff(role) { @forwards[role.number] } else { @roster.switchboard }
}

fn Model.duty(self, stint: Stint) -> Text {
  number = @roster.roles.first_where(role => role.name == stint.role)?.number else "?"
  "{stint.role} ({number}) from Mon {time.format(stint.start)[11..16]}"
}

// Returns the words of each trouble. The model's roster is never broken.
pub fn Model.troubles(self) -> Set<Text> {
  var found = Set<Text>()
  for role in @roster.roles {
    has_shift = role.shifts.any(shift => shift.start <= @now < shift.end)
    if (has_shift or @is_swapped(role, @now)) and not @is_with_staff(role) {
      found.add("nobody has {role.name} ({role.number})")
    }

    for person in @roster.staff {
      if @on_duty(role, person, @now) is none or @is_within(person.breaks) { continue }
      if @reachable.has(person.handset) { continue }
      found.add("{person.name}'s handset ({person.handset}) is lost")
    }
  }

  for stint in @declined() { found.add("{stint.person} declined {@duty(stint)}") }
  for run in @waiting() {
    found.add("{run.swap.person} has no room for {@duty(run.swap)}")
  }

  for stint in @questions.map(question => question.stint) {
    if stint.start <= @now {
      found.add("{stint.person} hasn't answered for {@duty(stint)}")
    }
  }

  found
}

// Returns the line that rings when `number` is dialed, or none for a loop.
pub fn line_that_rings(forwards: Map<Text, Text>, number: Text) -> Text? {
  var passed = List<Text>(), line = number
  while forwards.get(line) is some(next) {
    if passed.has(line) { return none }
    passed.push(line)
    line = next
  }

  line
}

// Returns how the timeline shows a call that ends at the role's fallback, or that passes through it
// to a staff handset.
pub fn shown_as_fallback(roster: Roster, forwards: Map<Text, Text>, role: Role) -> Text? {
  fallback = try role.fallback
  if is_handset_or_switchboard(roster, fallback) or fallback == role.number { return none }
  end = try line_that_rings(forwards, role.number)
  if end == fallback { return "fallback ({fallback})" }
  person = try roster.staff.first_where(person => person.handset == end)
  cut_short = forwards.filter((line, _) => line != fallback)
  if line_that_rings(cut_short, role.number) != fallback { return none }
  "{person.name} ({end}), fallback"
}

// Checks rules 1 to 3 on the forwarding just after the worker has changed `number`.
pub fn expect_safe_change(roster: Roster, forwards: Map<Text, Text>, number: Text) {
  expect line_that_rings(forwards, number) is not none
  expect not is_handset_or_switchboard(roster, number)
  if forwards[number] == roster.switchboard { return }

  role = roster.roles.first_where(role => role.number == number)
    else panic("any other number only goes to the switchboard")

  person = roster.staff.first_where(person => person.handset == forwards[number]) else {
    expect forwards[number] == role.fallback
    return
  }

  expect role.qualified.has(person.name)
  expect roster.roles.count(other => forwards.get(other.number) == person.handset)
    <= person.max_roles
}
