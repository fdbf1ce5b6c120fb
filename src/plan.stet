// Decides who should hold each duty number right now.
import ./handovers { Handovers }
import ./roster { Name, Person, Role, Roster }

pub data Situation {
  roster: read Roster,
  handovers: read Handovers,
  reachable: read Set<Text>,
  forwards: read Map<Text, Text>,
  placed: read Map<Text, Text>,  // Where the worker last put each duty number.
  covers: read List<Cover>,
  now: Moment,
}

// When a handset was given a number as cover.
pub data Cover { number: Text, handset: Text, since: Moment }

// Why a person may have a role, strongest first.
pub type Ground = shift | swap | overrun | already_covering | cover

// The role and the person are positions in the roster's lists.
pub data Posting { role: Size, person: Size, ground: Ground }

// The person is qualified for the role, and a call to their handset would reach them.
spec fn Situation.can_answer(self, role: Role, person: Person) -> Bool {
  role.qualified.has(person.name)
    and @reachable.has(person.handset)
    and not @forwards.has(person.handset)
    and every pause in person.breaks { @now < pause.start or pause.end <= @now }
}

spec fn Situation.is_at_work(self, name: Text) -> Bool {
  is_on_standby = any person in @roster.staff {
    person.name == name and any period in person.standby { period.start <= @now < period.end }
  }

  is_on_standby or any role in @roster.roles {
    @handovers.accepted_turn_at(role, @now) is some(turn) and turn.person == name
  }
}

// The person has accepted the role for this time, and `ground` says whether by a shift or a swap.
spec fn Situation.is_on_duty(self, role: Role, person: Person, ground: Ground) -> Bool {
  @handovers.accepted_turn_at(role, @now) is some(turn)
    and turn.person == person.name
    and if turn.swap is none { ground is :shift } else { ground is :swap }
}

// Someone is due to have the role, and this person was on duty no longer ago than an overrun. If
// they got the number as cover, that was since then.
spec fn Situation.has_just_left(self, role: Role, person: Person) -> Bool {
  is_wanted = @handovers.accepted_turn_at(role, @now) is not none
    or any shift in role.shifts { shift.start <= @now < shift.end }

  is_wanted and any time: Moment {
    @now - 1m * @roster.overrun_minutes <= time <= @now
      and (@covering_since(role, person) else time) <= time
      and @handovers.accepted_turn_at(role, time) is some(turn)
      and turn.person == person.name
  }
}

spec fn Situation.has_number(self, role: Role, person: Person) -> Bool {
  @placed.get(role.number) == person.handset
}

// Returns the strongest ground that's owed to someone who can answer. Nobody is owed an overrun.
spec fn Situation.due_ground(self, role: Role, person: Person) -> Ground {
  if @is_on_duty(role, person, :shift) { return :shift }
  if @is_on_duty(role, person, :swap) { return :swap }
  if @has_number(role, person) { :already_covering } else { :cover }
}

spec fn Situation.is_sound(self, posting: Posting) -> Bool {
  if posting.role >= @roster.roles.size or posting.person >= @roster.staff.size { return false }
  role = @roster.roles[posting.role]
  person = @roster.staff[posting.person]
  @can_answer(role, person) and match posting.ground {
    :shift | :swap => @is_on_duty(role, person, posting.ground)
    :overrun => @has_number(role, person) and @has_just_left(role, person)
    :already_covering => @has_number(role, person) and @is_at_work(person.name)
    :cover => @is_at_work(person.name)
  }
}

spec fn Situation.is_offered(self, options: [Posting], role: Int, person: Int) -> Bool {
  0 <= role < @roster.roles.size and 0 <= person < @roster.staff.size and any option in options {
    option.role == role
      and option.person == person
      and Int(option.ground) <= Int(@due_ground(@roster.roles[role], @roster.staff[person]))
  }
}

spec fn is_filled(postings: [Posting], role: Int) -> Bool {
  any posting in postings { posting.role == role }
}

spec fn has_one_per_role(postings: [Posting]) -> Bool {
  every later in 0..postings.size {
    every earlier in 0..later { postings[earlier].role != postings[later].role }
  }
}

spec fn load(postings: [Posting], person: Int) -> Int {
  postings.count(posting => posting.person == person)
}

spec fn limit_of(staff: [Person], person: Int) -> Int { staff.get(person)?.max_roles else 0 }

spec fn covers_lesser_role(postings: [Posting], person: Int, role: Int) -> Bool {
  any posting in postings {
    posting.person == person
      and posting.role > role
      and posting.ground is :already_covering | :cover
  }
}

// The posting comes before this role and ground in a contest for one person. Between two kinds of
// cover, that's the more important role, whichever had them first.
spec fn outranks(posting: Posting, role: Int, ground: Ground) -> Bool {
  if posting.ground is :already_covering | :cover and ground is :already_covering | :cover {
    posting.role < role
  } else {
    Int(posting.ground) <= Int(ground)
  }
}

// No weaker ground has taken the role, or else the person is full with postings that outrank it.
spec fn is_honored(
  postings: [Posting],
  role: Int,
  person: Int,
  ground: Ground,
  limit: Int,
) -> Bool {
  (any posting in postings { posting.role == role and Int(posting.ground) <= Int(ground) })
    or postings.count(posting => posting.person == person and outranks(posting, role, ground))
      == limit
}

proof fn honors_weaker_ground(postings: [Posting], option: Posting, weaker: Ground, limit: Int) {
  require load(postings, option.person) <= limit
  require is_honored(postings, option.role, option.person, option.ground, limit)
  claim if Int(option.ground) <= Int(weaker) {
    is_honored(postings, option.role, option.person, weaker, limit)
  }
}

// Calls to a handset that's itself forwarded would ring somewhere else, so it doesn't count.
fn Situation.is_available(self, person: Person) -> Bool {
  @reachable.has(person.handset)
    and not @forwards.has(person.handset)
    and not person.is_on_break(@now)
}

// A handset that's switched on may be lying in its charger, so the roster has to say that its owner
// is here.
fn Situation.at_work(self) -> Set<Text> {
  claim every name: Text { result.has(name) == @is_at_work(name) }

  var names = Set<Text>()
  for done, role in @roster.roles {
    invariant every earlier in @roster.roles[..done] {
      if @handovers.accepted_turn_at(earlier, @now) is some(turn) { names.has(turn.person) }
    }

    if @handovers.accepted_turn_at(role, @now) is some(turn) { names.add(turn.person) }
  }

  for person in @roster.staff {
    if person.is_on_standby(@now) { names.add(person.name) }
  }

  names
}

fn Situation.covering_since(self, role: Role, person: Person) -> Moment? {
  cover = try @covers.first_where(it => it.number == role.number and it.handset == person.handset)
  min(cover.since, @now)  // The clock may have been put back.
}

// The outgoing person only stays on while there's an incoming one to wait for. Once the number has
// left them that's over, even if it comes back to them as cover.
fn Situation.may_overrun(self, role: Role, person: Person) -> Bool {
  recently = @now - @roster.overrun()
  first = max(recently, @covering_since(role, person) else recently)
  @handovers.turn_at(role, @now) is not none
    and @handovers.was_on_duty(role, person.name, first, @now)
}

// Returns each name's first position in the list.
fn ranks_in(names: [Name]) -> Map<Text, Int> {
  claim every name: Name { result.has(name) == names.has(name) }

  var ranks = Map<Text, Int>()
  for rank, name in names { _ = ranks.get_or_insert(name, rank) }
  ranks
}

// Lists every way in which this role could be filled, in the order of its qualified list.
fn Situation.options_for(
  self,
  index: Size,
  available: [Size],
  at_work: Set<Text>,
) -> List<Posting> {
  require index < @roster.roles.size
  proved require every position in available {
    position < @roster.staff.size and @is_available(@roster.staff[position])
  }

  proved require every name: Text { at_work.has(name) == @is_at_work(name) }
  claim every option in result { @is_sound(option) }
  claim every position in available {
    person = @roster.staff[position]
    if @roster.roles[index].qualified.has(person.name) and at_work.has(person.name) {
      @is_offered(result, index, position)
    }
  }

  role = @roster.roles[index]
  ranks = ranks_in(role.qualified)
  on_duty = @handovers.accepted_turn_at(role, @now)
  var options = List<Posting>()
  for done, position in available {
    // This makes the proof quicker.
    invariant every earlier in available[..done] {
      name = @roster.staff[earlier].name
      if role.qualified.has(name) and at_work.has(name) { @is_offered(options, index, earlier) }
    }

    person = @roster.staff[position]
    if not ranks.has(person.name) { continue }

    holds_it = @placed.get(role.number) == person.handset
    ground: Ground = if on_duty is some(turn) and turn.person == person.name {
      if turn.swap is none { :shift } else { :swap }
    } else if holds_it and @may_overrun(role, person) {
      :overrun
    } else if at_work.has(person.name) {
      if holds_it { :already_covering } else { :cover }
    } else {
      continue
    }

    options.push(Posting { role: index, person: position, ground })
  }

  options.sort_by(option => ranks[@roster.staff[option.person].name])
  options
}

// The order in which options are taken. Cover is settled a role at a time, whoever has it now.
fn Posting.priority(self) -> (Int, Int, Int) {
  (min(Int(@ground), Int(Ground.already_covering)), @role, Int(@ground))
}

fn room_of(person: Size, chosen: [Posting], staff: [Person]) -> Int {
  staff[person].max_roles - chosen.count(posting => posting.person == person)
}

// Returns new cover for the role of `options[0]`, who has room. That's the first person who has
// room beside the lesser roles in `covered`, or else whoever would lose the least important one.
fn new_cover(
  options: [Posting],
  covered: [Posting],
  chosen: [Posting],
  staff: [Person],
) -> Posting {
  proved require not options.is_empty()
    and load(chosen, options[0].person) < limit_of(staff, options[0].person)
  claim options.has(result) and result.role == options[0].role
  claim load(chosen, result.person) < limit_of(staff, result.person)

  var best = options[0], least_lost = 0
  for option in options {
    if option.role != best.role { break }
    room = room_of(option.person, chosen, staff)
    if room <= 0 { continue }
    lesser = covered.filter(other => {
      other.person == option.person
        and other.role > option.role
        and not chosen.any(posting => posting.role == other.role)
    })

    lost = lesser.get(room - 1) else return option
    if lost.role > least_lost { (best, least_lost) = (option, lost.role) }
  }

  best
}

// Takes each option in turn, if its role is still open and its person has room.
fn choose(options: [Posting], staff: [Person]) -> List<Posting> {
  proved require every later in 0..options.size {
    every earlier in 0..later { options[earlier].priority() <= options[later].priority() }
  }

  claim every posting in result { options.has(posting) }
  claim has_one_per_role(result)
  claim every position, person in staff { load(result, position) <= person.max_roles }
  claim every option in options {
    is_filled(result, option.role)
      or (load(result, option.person) == limit_of(staff, option.person)
        and not covers_lesser_role(result, option.person, option.role))
  }

  claim every option in options {
    every weaker: Ground {
      if Int(option.ground) <= Int(weaker) {
        is_honored(result, option.role, option.person, weaker, limit_of(staff, option.person))
      }
    }
  } by {
    honors_weaker_ground(result, option, weaker, limit_of(staff, option.person))
  }

  covered = options.filter(option => option.ground is :already_covering)
  var chosen = List<Posting>()
  for index, option in options {
    invariant every position, person in staff { load(chosen, position) <= person.max_roles }
    invariant every posting in chosen {
      every later in options[index..] { posting.priority() <= later.priority() }
    }

    invariant every earlier in options[..index] {
      is_filled(chosen, earlier.role)
        or (load(chosen, earlier.person) == limit_of(staff, earlier.person)
          and not covers_lesser_role(chosen, earlier.person, earlier.role))
    }

    invariant every earlier in options[..index] {
      is_honored(
        chosen,
        earlier.role,
        earlier.person,
        earlier.ground,
        limit_of(staff, earlier.person),
      )
    }

    if chosen.any(posting => posting.role == option.role) { continue }
    if room_of(option.person, chosen, staff) <= 0 {
      prove every posting in chosen { outranks(posting, option.role, option.ground) }
      prove load(chosen, option.person) == limit_of(staff, option.person)
      prove not covers_lesser_role(chosen, option.person, option.role)
      prove is_honored(
        chosen,
        option.role,
        option.person,
        option.ground,
        limit_of(staff, option.person),
      )
      continue
    }

    chosen.push(
      if option.ground is :cover {
        new_cover(options[index..], covered, chosen, staff)
      } else {
        option
      }
    )
  }

  chosen
}

// A role that has no posting goes to its fallback or the switchboard.
fn Situation.postings(self) -> List<Posting> {
  claim every posting in result { @is_sound(posting) }
  claim has_one_per_role(result)
  claim every position, person in @roster.staff { load(result, position) <= person.max_roles }

  // A role is left open only if everyone who could cover it has no room.
  claim every index, role in @roster.roles {
    every position, person in @roster.staff {
      if @can_answer(role, person) and @is_at_work(person.name) {
        is_filled(result, index) or load(result, position) == person.max_roles
      }
    }
  }

  // Nor is it left open while any of them covers a less important one.
  claim every index, role in @roster.roles {
    every position, person in @roster.staff {
      if @can_answer(role, person) and @is_at_work(person.name) {
        is_filled(result, index) or not covers_lesser_role(result, position, index)
      }
    }
  }

  // Someone who's on duty and can answer gets their role, unless their own shifts or swaps leave
  // them no room. Cover keeps a number unless it's needed on a stronger ground, or their room is
  // needed on one or for a more important role.
  claim every index, role in @roster.roles {
    every position, person in @roster.staff {
      if @can_answer(role, person) and @is_at_work(person.name) {
        is_honored(result, index, position, @due_ground(role, person), person.max_roles)
      }
    }
  }

  var available = List<Size>()
  for position, person in @roster.staff {
    if @is_available(person) { available.push(position) }
  }

  prove every position, person in @roster.staff {
    if @is_available(person) { available.has(position) }
  }

  at_work = @at_work()
  var options = List<Posting>()
  for index in 0..@roster.roles.size {
    invariant every earlier in 0..index {
      every position, person in @roster.staff {
        if @can_answer(@roster.roles[earlier], person) and @is_at_work(person.name) {
          @is_offered(options, earlier, position)
        }
      }
    }

    options.append(@options_for(index, available, at_work))
  }

  options.sort_by(option => option.priority())
  choose(options, @roster.staff)
}

// Where a duty number should be forwarded. A fallback or the switchboard has no ground.
pub data Target { number: Text, to: Text, ground: Ground? = none }

// Returns one for each role, in the roster's order. Fallbacks are applied to these afterward.
pub fn Situation.targets(self) -> List<Target> {
  claim result.size == @roster.roles.size
  claim every index, role in @roster.roles {
    target = result[index]
    target.number == role.number
      and if is_filled(@postings(), index) {
        any posting in @postings() {
          posting.role == index
            and @is_sound(posting)
            and target.to == @roster.staff[posting.person].handset
            and target.ground == posting.ground
        }
      } else {
        target.to == @roster.switchboard and target.ground is none
      }
  }

  var targets = @roster.roles.map(role => Target { number: role.number, to: @roster.switchboard })
  for posting in @postings() {
    targets[posting.role].to = @roster.staff[posting.person].handset
    targets[posting.role].ground = posting.ground
  }

  targets
}
