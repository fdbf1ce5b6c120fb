import ./samples { at, hospital, swap_to }

// The porter's side of the sample hospital, and its handovers.
type Desk { roster: Roster, handovers: Handovers = Handovers {}, ids_used: Int = 0 }

fn desk_with(swaps: [Swap]) -> Desk {
  var roster = hospital()
  roster.roles.truncate(1)
  roster.roles[0].swaps = copy swaps
  Desk { roster }
}

fn Desk.update(edit self, clock: Str, replies: [Reply] = []) {
  updated = @handovers.updated(@roster, replies, at(clock))
  var handovers = updated.with_offers_answered(@roster, replies, at(clock)), ids_used = @ids_used
  handovers.ask_what_is_due(@roster, at(clock), () => {
    ids_used += 1
    "{ids_used}"
  })

  (@handovers, @ids_used) = (handovers, ids_used)
}

// Moves on to this time, and returns who is then being asked.
fn Desk.asked_at(edit self, clock: Str) -> Text {
  @update(clock)
  @handovers.unanswered().map(ask => ask.turn.person).join(" ")
}

fn Desk.reply_from(edit self, name: Str, clock: Str, answer: Answer = :accepted) -> Reply {
  @update(clock)
  open = @handovers.unanswered()
  ask = open.first_where(ask => ask.turn.person == name) else panic("they haven't been asked")
  Reply { id: ask.id, answer }
}

fn Desk.answer(edit self, name: Str, clock: Str, answer: Answer = :accepted) {
  reply = @reply_from(name, clock, answer)
  @update(clock, [reply])
}

fn Desk.on_duty_at(edit self, clock: Str) -> Text {
  @update(clock)
  @handovers.accepted_turn_at(@roster.roles[0], at(clock))?.person else "nobody"
}

test "the incoming person is asked ten minutes ahead, and is on duty from the start of the shift" {
  var desk = desk_with([])
  expect desk.asked_at("07:49") == "" and desk.asked_at("07:50") == "Ann"
  desk.answer("Ann", "07:55")
  expect desk.asked_at("07:56") == ""
  expect desk.on_duty_at("07:59") == "nobody" and desk.on_duty_at("08:00") == "Ann"
  expect desk.on_duty_at("12:00") == "nobody"
  desk.answer("Bob", "13:00")
  expect desk.on_duty_at("13:00") == "Bob"
}

test "a question stands until its shift ends, and old answers are forgotten" {
  var desk = desk_with([])
  expect desk.asked_at("11:59") == "Ann Bob" and desk.asked_at("12:00") == "Bob"
  desk.answer("Bob", "12:00")
  desk.update("20:10")
  expect desk.handovers.asks.is_empty()
}

test "the first answer stands" {
  var desk = desk_with([])
  reply = desk.reply_from("Ann", "08:00", :declined)
  desk.update("08:00", [reply])
  desk.update("08:01", [Reply { ..reply, answer: :accepted }])
  expect desk.on_duty_at("08:02") == "nobody" and desk.asked_at("08:02") == ""
}

test "a swap counts once it's accepted, and the role is handed back with a new question" {
  var desk = desk_with([swap_to("Cy", "09:00", "10:00")])
  desk.answer("Ann", "08:00")
  expect desk.on_duty_at("09:05") == "Ann"
  desk.answer("Cy", "09:05")
  expect desk.on_duty_at("09:05") == "Cy" and desk.asked_at("09:50") == "Ann"
  expect desk.on_duty_at("10:00") == "nobody"
  desk.answer("Ann", "10:01")
  expect desk.on_duty_at("11:45") == "Ann" and desk.asked_at("11:45") == ""
}

test "a swap that began late stays begun if the clock is put back, even with no room" {
  var desk = desk_with([swap_to("Cy", "09:00", "10:00")])
  desk.answer("Ann", "08:00")
  desk.answer("Cy", "09:30")
  desk.roster.staff[2].max_roles = 0
  expect not desk.handovers.is_up_to_date_at(at("09:10"))
  expect desk.on_duty_at("09:10") == "Cy" and desk.handovers.is_up_to_date_at(at("09:10"))
}

test "a swap that's declined, ignored or accepted after its end leaves the shift alone" {
  var desk = desk_with([swap_to("Cy", "09:00", "10:00")])
  desk.answer("Ann", "08:00")
  (answer, clock) = each((Answer.declined, "09:00"), (:pending, "09:00"), (:accepted, "10:00"))
  reply = desk.reply_from("Cy", "09:00", answer)
  desk.update(clock, [reply])
  expect desk.on_duty_at("10:00") == "Ann" and desk.asked_at("10:00") == ""
}

test "a late acceptance of a canceled or deleted swap changes nothing, even if it's put back" {
  wanted = swap_to("Cy", "09:00", "10:00")
  var desk = desk_with([wanted])
  desk.answer("Ann", "08:00")
  late = desk.reply_from("Cy", "09:00")

  desk.roster.roles[0].swaps = if each(true, false) {
    []
  } else {
    [Swap { ..wanted, canceled: true }]
  }

  desk.update("09:01", [late])
  expect desk.on_duty_at("09:01") == "Ann" and desk.asked_at("09:01") == ""

  desk.roster.roles[0].swaps = [wanted]
  desk.update("09:02")
  desk.update("09:02", [late])
  expect desk.on_duty_at("09:02") == "Ann" and desk.asked_at("09:02") == "Cy"
}

test "canceling a swap that has begun hands the role back with a new question" {
  var desk = desk_with([swap_to("Cy", "09:00", "10:00")])
  desk.answer("Ann", "08:00")
  desk.answer("Cy", "09:00")
  desk.roster.roles[0].swaps[0].canceled = true
  expect desk.on_duty_at("09:30") == "nobody" and desk.on_duty_at("10:30") == "nobody"
  desk.answer("Ann", "10:30")
  expect desk.on_duty_at("10:30") == "Ann"
}

test "canceling a swap replaces the question about taking the role back, at once" {
  var desk = desk_with([swap_to("Cy", "09:00", "10:00")])
  desk.answer("Ann", "08:00")
  desk.answer("Cy", "09:00")
  expect desk.asked_at("09:55") == "Ann"
  desk.roster.roles[0].swaps[0].canceled = true
  desk.update("09:55")
  expect desk.handovers.unanswered().map(ask => ask.turn.start) == [at("09:55")]
}

test "canceling a swap that's early, or is waiting for room, leaves the shift and its answer" {
  var desk = desk_with([swap_to("Cy", "09:00", "10:00")])
  (max_roles, clock) = each((1, "08:59"), (0, "09:30"))
  desk.roster.staff[2].max_roles = Size(max_roles)
  desk.answer("Ann", "08:00")
  desk.answer("Cy", "08:55")
  desk.roster.roles[0].swaps[0].canceled = true
  expect desk.on_duty_at(clock) == "Ann" and desk.asked_at(clock) == ""
  expect desk.on_duty_at("10:00") == "Ann" and desk.asked_at("10:00") == ""
}

test "moving a running swap's end to before the shift doesn't bring back the shift's answer" {
  var desk = desk_with([swap_to("Cy", "07:00", "10:00")])
  desk.answer("Ann", "08:00")
  desk.answer("Cy", "09:00")
  desk.roster.roles[0].swaps[0].end = at(each("07:30", "08:00"))
  expect desk.on_duty_at("09:30") == "nobody" and desk.asked_at("09:30") == "Ann"
}

test "an answer about taking a role back from one swap doesn't count for its replacement" {
  var desk = desk_with([swap_to("Cy", "09:00", "10:00")])
  desk.answer("Cy", "09:00")
  desk.answer("Ann", "09:52", each(:accepted, :declined))
  desk.roster.roles[0].swaps[0].person = "Bob"
  desk.answer("Bob", "09:55")
  expect desk.on_duty_at("10:00") == "nobody" and desk.asked_at("10:00") == "Ann"
}

test "a shift keeps its acceptance if its end moves, but not if it goes to someone else" {
  var desk = desk_with([])
  desk.answer("Ann", "08:00")
  desk.roster.roles[0].shifts[0].end = at("11:00")
  expect desk.on_duty_at("09:00") == "Ann"
  desk.roster.roles[0].shifts[0].person = "Cy"
  expect desk.on_duty_at("09:00") == "nobody" and desk.asked_at("09:00") == "Cy"
}

test "nobody is asked if the clock is put back into the shift of someone who has left" {
  var desk = desk_with([])
  desk.roster.roles[0].shifts[0].person = "Zed"
  expect desk.asked_at("12:00") == "Bob" and desk.asked_at("11:00") == ""
}

test "a question is still overdue between leaving one handset and reaching the next" {
  var desk = desk_with([])
  desk.update("08:00")
  desk.roster.staff[0].handset = "206"
  moving = desk.handovers.updated(desk.roster, [], at("08:05"))
  expect moving.asks.is_empty()
  expect moving.overdue(desk.roster, at("08:05")).map(turn => turn.person) == ["Ann"]
}

// Ann is on duty, Cy has declined this swap, and the coordinator has been offered to ask him again.
fn desk_with_offer(swap: Swap) -> Desk {
  var desk = desk_with([swap])
  desk.roster.coordinator = "Porter"
  desk.answer("Ann", "08:00")
  desk.answer("Cy", "09:00", :declined)
  desk.handovers.offer_to("201", desk.roster, at("09:00"), () => "offer")
  desk
}

const yes_to_offer = Reply { id: "offer", answer: :accepted }

test "accepting an offer only asks again, and the old question can't answer for the new one" {
  var desk = desk_with_offer(swap_to("Cy", "09:00", "10:00"))
  old_ids = desk.handovers.asks.map(ask => ask.id)
  desk.update("09:01", [yes_to_offer])
  desk.update("09:01", old_ids.map(id => Reply { id, answer: :accepted }) + [yes_to_offer])
  expect desk.on_duty_at("09:01") == "Ann" and desk.asked_at("09:01") == "Cy"
  desk.answer("Cy", "09:02")
  expect desk.on_duty_at("09:02") == "Cy"
}

test "an offer that was declined, moved or withdrawn asks nobody again" {
  var desk = desk_with_offer(swap_to("Cy", "09:00", "10:00"))
  match each(0..4) {
    0 => desk.update("09:00", [Reply { id: "offer", answer: :declined }])
    1 => desk.handovers.offer_to("202", desk.roster, at("09:00"), () => "moved")
    2 => desk.roster.roles[0].swaps[0].canceled = true
    else => desk.roster.coordinator = none
  }

  desk.update("09:01", [yes_to_offer])
  expect desk.on_duty_at("09:01") == "Ann" and desk.asked_at("09:01") == ""
}
