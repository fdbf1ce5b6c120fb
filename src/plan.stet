// Decides who should hold each duty number right now.
import ./handovers { Handovers }
import ./roster { Person, Role, Roster }

pub data Situation {
  roster: read Roster,
  handovers: read Handovers,
  reachable: read Set<Text>,
  forwards: read Map<Text, Text>,
  placed: read Map<Text, Text>,  // Where the worker last put each duty number.
  now: Moment,
}

// Why a person may have a role, strongest first. A shift comes before a swap so that someone who
// trades roles keeps their own until the other half of the trade is accepted.
pub type Ground = shift | swap | overrun | already_covering | cover

// The role and the person are positions in the roster's lists.
pub data Posting { role: Size, person: Size, ground: Ground }

// The person is qualified for the role, and a call to their handset would reach them.
spec fn Situation.can_answer(self, role: Role, person: Person) -> Bool {
  role.qualified.has(person.name)
    and @reachable.has(person.handset)
    and not @forwards.has(person.handset)
    and every pause in person.breaks { @now < pause.start or pause.end <= @now }
}

spec fn Situation.is_at_work(self, person: Person) -> Bool {
  (any period in person.standby { period.start <= @now < period.end })
    or any role in @roster.roles {
      @handovers.accepted_turn_at(role, @now) is some(turn) and turn.person == person.name
    }
}

spec fn Situation.is_sound(self, posting: Posting) -> Bool {
  if posting.role >= @roster.roles.size or posting.person >= @roster.staff.size { return false }
  role = @roster.roles[posting.role]
  person = @roster.staff[posting.person]
  @can_answer(role, person)
    and if posting.ground is :shift | :swap {
      @handovers.accepted_turn_at(role, @now) is some(turn) and turn.person == person.name
    } else {
      true
    }
}

spec fn is_filled(postings: [Posting], role: Int) -> Bool {
  any posting in postings { posting.role == role }
}

spec fn has_one_per_role(postings: [Posting]) -> Bool {
  every later in 0..postings.size {
    every earlier in 0..later { postings[earlier].role != postings[later].role }
  }
}

spec fn load(postings: [Posting], person: Int) -> Int {
  postings.count(posting => posting.person == person)
}

// Calls to a handset that's itself forwarded would ring somewhere else, so it doesn't count.
fn Situation.is_available(self, person: Person) -> Bool {
  @reachable.has(person.handset)
    and not @forwards.has(person.handset)
    and not person.is_on_break(@now)
}

// A handset that's switched on may be lying in its charger, so the roster has to say that its owner
// is here.
fn Situation.at_work(self) -> Set<Text> {
  claim every person in @roster.staff {
    if @is_at_work(person) { result.has(person.name) }
  }

  var names = Set<Text>()
  for done, role in @roster.roles {
    invariant every earlier in @roster.roles[..done] {
      if @handovers.accepted_turn_at(earlier, @now) is some(turn) { names.has(turn.person) }
    }

    if @handovers.accepted_turn_at(role, @now) is some(turn) { names.add(turn.person) }
  }

  for person in @roster.staff {
    if person.is_on_standby(@now) { names.add(person.name) }
  }

  names
}

// The outgoing person only stays on while there's an incoming one to wait for.
fn Situation.may_overrun(self, role: Role, person: Person) -> Bool {
  @handovers.turn_at(role, @now) is not none
    and @handovers.was_on_duty(role, person.name, @now - @roster.overrun(), @now)
}

// Lists every way in which this role could be filled, in the order of its qualified list.
fn Situation.options_for(
  self,
  index: Size,
  available: [Size],
  at_work: Set<Text>,
) -> List<Posting> {
  require index < @roster.roles.size
  proved require every position in available {
    position < @roster.staff.size and @is_available(@roster.staff[position])
  }

  claim every option in result { @is_sound(option) }
  claim every position in available {
    name = @roster.staff[position].name
    if @roster.roles[index].qualified.has(name) and at_work.has(name) {
      any option in result { option.role == index and option.person == position }
    }
  }

  role = @roster.roles[index]
  on_duty = @handovers.accepted_turn_at(role, @now)
  var options = List<Posting>()
  for position in available {
    person = @roster.staff[position]
    if not role.qualified.has(person.name) { continue }

    holds_it = @placed.get(role.number) == person.handset
    ground: Ground = if on_duty is some(turn) and turn.person == person.name {
      if turn.swap is none { :shift } else { :swap }
    } else if holds_it and @may_overrun(role, person) {
      :overrun
    } else if at_work.has(person.name) {
      if holds_it { :already_covering } else { :cover }
    } else {
      continue
    }

    options.push(Posting { role: index, person: position, ground })
  }

  options.sort_by(option => {
    role.qualified.find(@roster.staff[option.person].name) else panic("they're qualified")
  })

  options
}

// Takes each option in turn, if its role is still open and its person has room.
fn choose(options: [Posting], staff: [Person]) -> List<Posting> {
  claim every posting in result { options.has(posting) }
  claim has_one_per_role(result)
  claim every position, person in staff { load(result, position) <= person.max_roles }
  claim every option in options {
    is_filled(result, option.role)
      or (option.person < staff.size
        and load(result, option.person) == staff[option.person].max_roles)
  }

  var chosen = List<Posting>()
  for option in options {
    if chosen.any(posting => posting.role == option.role) { continue }
    if chosen.count(posting => posting.person == option.person) < staff[option.person].max_roles {
      chosen.push(option)
    }
  }

  chosen
}

// A role that has no posting goes to the switchboard.
fn Situation.postings(self) -> List<Posting> {
  claim every posting in result { @is_sound(posting) }
  claim has_one_per_role(result)
  claim every position, person in @roster.staff { load(result, position) <= person.max_roles }

  // A role is left open only if everyone who could cover it has no room.
  claim every index, role in @roster.roles {
    every position, person in @roster.staff {
      if @can_answer(role, person) and @is_at_work(person) {
        is_filled(result, index) or load(result, position) == person.max_roles
      }
    }
  }

  var available = List<Size>()
  for position, person in @roster.staff {
    if @is_available(person) { available.push(position) }
  }

  prove every position, person in @roster.staff {
    if @is_available(person) { available.has(position) }
  }

  at_work = @at_work()
  var options = List<Posting>()
  for index in 0..@roster.roles.size {
    invariant every earlier in 0..index {
      every position, person in @roster.staff {
        if @can_answer(@roster.roles[earlier], person) and @is_at_work(person) {
          any option in options { option.role == earlier and option.person == position }
        }
      }
    }

    options.append(@options_for(index, available, at_work))
  }

  options.sort_by(option => Int(option.ground))
  choose(options, @roster.staff)
}

// Where a duty number should be forwarded. The switchboard has no ground.
pub data Target { number: Text, to: Text, ground: Ground? = none }

// Returns one for each role, in the roster's order.
pub fn Situation.targets(self) -> List<Target> {
  claim result.size == @roster.roles.size
  claim every index, role in @roster.roles {
    target = result[index]
    target.number == role.number
      and if is_filled(@postings(), index) {
        any posting in @postings() {
          posting.role == index
            and @is_sound(posting)
            and target.to == @roster.staff[posting.person].handset
            and target.ground == posting.ground
        }
      } else {
        target.to == @roster.switchboard
      }
  }

  var targets = @roster.roles.map(role => Target { number: role.number, to: @roster.switchboard })
  for posting in @postings() {
    targets[posting.role].to = @roster.staff[posting.person].handset
    targets[posting.role].ground = posting.ground
  }

  targets
}
