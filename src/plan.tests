import ./handovers { Reply }
import ./samples { at, hospital, period, shift, swap_to }

// The sample hospital over a day. Everyone accepts what they're asked unless they're `silent`, and
// each plan is carried out at once.
type Day {
  roster: Roster = hospital(),
  handovers: Handovers = Handovers.new(),
  reachable: Set<Text> = Set.of(["201", "202", "203", "204", "205"]),
  forwards: Map<Text, Text> = Map(),
  silent: List<Text> = [],
}

// Returns who holds the porter's number and the pharmacist's, and why.
fn Day.holders_at(edit self, clock: Str) -> Text {
  now = at(clock)
  var ids_used = 0, asked = copy @handovers
  asked.ask_what_is_due(@roster, now, () => {
    ids_used += 1
    "{clock} {ids_used}"
  })

  answered = asked.unanswered().filter(ask => not @silent.has(ask.turn.person))
  @handovers =
    asked.updated(@roster, answered.map(ask => Reply { id: ask.id, answer: :accepted }), now)
  targets = Situation {
    roster: @roster,
    handovers: @handovers,
    reachable: @reachable,
    forwards: @forwards,
    placed: @forwards,
    covers: [],
    now,
  }.targets()

  for target in targets { @forwards[target.number] = target.to }

  targets
    .map(target => {
      ground = target.ground else return "switchboard"
      "{@roster.owner_of(target.to)?.name else "?"} {ground}"
    })
    .join(", ")
}

test "numbers follow the shifts, and go to the switchboard when nobody is at work" {
  var day = Day {}
  expect day.holders_at("07:59") == "switchboard, switchboard"
  expect day.holders_at("11:59") == "Ann shift, Dee shift"
  expect day.holders_at("12:00") == "Bob shift, Dee shift"
  expect day.holders_at("20:00") == "switchboard, switchboard"
}

test "the outgoing person waits ten minutes for the incoming one, and then cover takes over" {
  var day = Day { silent: ["Bob"] }
  expect day.holders_at("11:59") == "Ann shift, Dee shift"
  expect day.holders_at("12:09") == "Ann overrun, Dee shift"
  expect day.holders_at("12:10") == "Cy cover, Dee shift"
  day.silent = []
  expect day.holders_at("12:30") == "Bob shift, Dee shift"
}

test "a number that has been handed over doesn't go back to the person who left" {
  var day = Day {}
  _ = day.holders_at("11:59")
  _ = day.holders_at("12:00")
  day.reachable.swap_remove("202")
  expect day.holders_at("12:01") == "Cy cover, Dee shift"
}

test "a break, a lost handset or a forwarded handset moves a role to cover, and back afterward" {
  var day = Day {}
  _ = day.holders_at("09:00")
  match each(0..3) {
    0 => day.roster.staff[0].breaks = [period("10:00", "10:30")]
    1 => day.reachable.swap_remove("201")
    else => day.forwards["201"] = "400"
  }

  expect day.holders_at("10:00") == "Cy cover, Dee shift"
  day.reachable.add("201")
  day.forwards.swap_remove("201")
  expect day.holders_at("10:30") == "Ann shift, Dee shift"
}

test "cover needs a qualified person with room, however many others are free" {
  var day = Day {}
  day.reachable.swap_remove("204")
  expect day.holders_at("09:00") == "Ann shift, switchboard"
  day.roster.staff[0].max_roles = 2
  expect day.holders_at("09:01") == "Ann shift, Ann cover"
}

test "cover is tried in the order of the qualified list, but stays with whoever has it" {
  var day = Day { silent: ["Ann"] }
  day.roster.staff[3].max_roles = 2
  day.roster.roles[0].qualified = ["Ann", "Bob", "Dee", "Cy"]
  expect day.holders_at("09:00") == "Dee cover, Dee shift"
  day.roster.roles[0].qualified = ["Ann", "Bob", "Cy", "Dee"]
  expect day.holders_at("09:01") == "Dee already_covering, Dee shift"
}

test "the role that's listed first gets scarce cover" {
  var day = Day { silent: ["Ann", "Dee"] }
  day.roster.roles[1].qualified.push("Cy")
  expect day.holders_at("09:00") == "Cy cover, switchboard"
}

test "someone who's rostered for too many roles gets the first ones" {
  var day = Day {}
  day.roster.roles[0].shifts = [shift("Dee", "08:00", "20:00")]
  expect day.holders_at("09:00") == "Dee shift, switchboard"
}

test "two people trade roles once both have accepted" {
  var day = Day { silent: [] }
  _ = day.holders_at("08:00")
  day.roster.roles[0].swaps = [swap_to("Dee", "09:00", "10:00")]
  day.roster.roles[1].swaps = [swap_to("Ann", "09:00", "10:00")]
  day.silent = ["Ann"]
  expect day.holders_at("09:00") == "Ann shift, Dee shift"
  day.silent = []
  expect day.holders_at("09:01") == "Dee swap, Ann swap"
  expect day.holders_at("10:00") == "Ann shift, Dee shift"
}

test "cover doesn't use up the room for a swap, and a swap runs on when its room has gone" {
  var day = Day { silent: ["Ann"] }
  day.roster.roles[1].qualified = ["Dee", "Bob"]
  day.roster.roles[1].swaps = [swap_to("Bob", "10:00", "13:00")]
  day.roster.staff[1].standby = [period("08:00", "12:00")]
  expect day.holders_at("09:55") == "Bob cover, Dee shift"
  expect day.holders_at("10:00") == "Cy cover, Bob swap"
  expect day.holders_at("12:00") == "Bob shift, switchboard"
}

test "nobody overruns once a running swap is canceled" {
  var day = Day {}
  day.roster.roles[0].swaps = [swap_to("Bob", "09:00", "10:00")]
  if each(true, false) { day.reachable.swap_remove("202") }
  _ = day.holders_at("08:59")
  expect day.holders_at("09:01")
    == if day.reachable.has("202") { "Bob swap, Dee shift" } else { "Ann overrun, Dee shift" }

  day.silent = ["Ann"]
  day.roster.roles[0].swaps = []
  expect day.holders_at("09:02") == "Cy cover, Dee shift"
}

test "a swap that's extended after its end needs room again" {
  var day = Day {}
  day.roster.roles[0].swaps = [swap_to("Dee", "09:00", "10:00")]
  day.roster.roles[1].swaps = [swap_to("Ann", "09:00", "10:00")]
  _ = day.holders_at("08:00")
  expect day.holders_at("09:00") == "Dee swap, Ann swap"
  expect day.holders_at("10:00") == "Ann shift, Dee shift"
  day.roster.roles[0].swaps[0].end = at("11:00")
  expect day.holders_at("10:20") == "Ann shift, Dee shift"
  day.roster.roles[1].swaps[0].end = at("11:00")
  expect day.holders_at("10:30") == "Dee swap, Ann swap"
}

test "someone who took a role back just before their shift ended overruns, though the swap is gone" {
  var day = Day { silent: ["Ann", "Bob"] }
  day.roster.roles[0].swaps = [swap_to("Cy", "08:00", "11:58")]
  expect day.holders_at("11:00") == "Cy swap, Dee shift"
  day.silent = ["Bob"]
  expect day.holders_at("11:59") == "Ann shift, Dee shift"
  day.roster.roles[0].swaps = []
  expect day.holders_at("12:01") == "Ann overrun, Dee shift"
}
