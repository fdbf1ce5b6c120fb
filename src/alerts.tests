import random { Rng }

const lost = Trouble { words: "lost" }
const declined = Trouble { words: "declined", declined: "1" }

type Office { alerts: Alerts = Alerts {}, now: MonotonicTime, coordinator: Text? = "203" }

fn Office.new() -> Office { Office { now: Clock.monotonic() } }

fn Office.look(edit self, pause: Duration, present: [Trouble]) -> List<Notice> {
  @now += pause
  _ = @alerts.observe(Set.of(present), @coordinator is not none, @now)
  @alerts.outwait_strays(@now)
  @alerts.news(@coordinator)
}

// Lets this much time pass, and returns the messages that are then sent.
fn Office.after(edit self, pause: Duration, present: [Trouble], is_failing: Bool = false) -> Text {
  news = @look(pause, present)
  for notice in news {
    if is_failing { @alerts.mark_failed(notice, @now) } else { @alerts.mark_sent(notice) }
  }

  news.map(notice => "{notice.to.handset} {notice.text()}").join(" ")
}

fn Office.restart(edit self, sending: [Notice] = []) {
  @alerts = Alerts.new(@alerts.saved(sending), @now)
}

test "a decline is alerted at once, and any other trouble after a minute without a pause" {
  var office = Office.new()
  expect office.after(0s, [lost, declined]) == "203 Alert: declined."
  expect office.after(59s, []) == "203 Cleared: declined."
  expect office.after(1s, [lost]) == "" and office.after(59s, [lost]) == ""
  expect office.after(1s, [lost]) == "203 Alert: lost." and office.after(1h, [lost]) == ""
}

test "a restart counts the minute afresh, but an open alert stays open" {
  var office = Office.new()
  expect office.after(0s, [lost]) == "" and office.after(59s, [lost]) == ""
  office.restart()
  expect office.after(1s, [lost]) == "" and office.after(1m, [lost]) == "203 Alert: lost."

  office.restart()
  office.coordinator = "204"
  expect office.after(1s, [lost]) == "204 Alert: lost. 203 Alert: lost."
}

test "a second decline in the same words is a new trouble, even with no pause between them" {
  var office = Office.new()
  expect office.after(0s, [declined]) == "203 Alert: declined."
  again = Trouble { ..declined, declined: "2" }
  expect office.after(2s, [again]) == "203 Cleared: declined."
  expect office.after(0s, [again]) == "203 Alert: declined."
}

test "a clearing that failed isn't tried again while the trouble is back" {
  var office = Office.new()
  expect office.after(0s, [lost]) == "" and office.after(1m, [lost]) == "203 Alert: lost."
  expect office.after(2s, [], is_failing: true) == "203 Cleared: lost."
  expect office.after(2s, [lost]) == "" and office.after(2s, []) == "203 Cleared: lost."
}

test "with no coordinator nobody is alerted, but an earlier alert is cleared when it's over" {
  var office = Office.new()
  expect office.after(0s, [declined]) == "203 Alert: declined."
  office.coordinator = none
  if each(false, true) { office.restart() }
  expect office.after(0s, [declined, lost]) == "" and office.after(1m, [declined, lost]) == ""
  expect office.after(2s, [lost]) == "203 Cleared: declined."
}

// A notice that seemed to fail, and when it will be shown.
data Delayed { notice: Notice, at: MonotonicTime }

// What the handsets really show. It knows nothing of how Alerts keeps track.
type Screens { last: Map<Listener, Status> = Map(), delayed: List<Delayed> = [] }

fn Screens.catch_up(edit self, now: MonotonicTime) {
  for late in copy @delayed {
    if late.at <= now { @last[late.notice.to] = late.notice.status }
  }

  @delayed.retain(late => late.at > now)
}

fn Screens.lose_or_delay(edit self, edit rng: Rng, notice: Notice, now: MonotonicTime) {
  if rng.below(3) > 0 {
    @delayed.push(Delayed { notice, at: now + 1s * rng.below(61) })
  }
}

fn draw_troubles(edit rng: Rng, take present: List<Trouble>) -> List<Trouble> {
  for words in ["lost", "nobody", "declined"] {
    if rng.below(25) > 0 { continue }
    present.retain(trouble => trouble.words != words)
    if rng.below(2) == 0 {
      present.push(Trouble {
        words,
        declined: if words == "declined" { "{rng.below(9)}" } else { none },
      })
    }
  }

  present
}

fn expect_last_words_come_true(edit rng: Rng) {
  var office = Office.new(), screens = Screens {}, present = List<Trouble>()
  stormy_rounds = rng.below(200)

  // The calm at the end is long enough for a late notice, and for a trouble to come of age.
  for round in 0..stormy_rounds + 35 {
    is_stormy = round < stormy_rounds
    if is_stormy {
      present = draw_troubles(edit rng, present)
      if rng.below(20) == 0 { office.coordinator = "20{rng.below(3)}" }
    }

    news = office.look(2s, present)
    screens.catch_up(office.now)
    if is_stormy and rng.below(40) == 0 {
      for notice in news { screens.lose_or_delay(edit rng, notice, office.now) }
      office.restart(sending: news)
      continue
    }

    for notice in news {
      if notice.status is :open {
        expect present.any(trouble => trouble.words == notice.to.words)
      }

      if is_stormy and rng.below(2) == 0 {
        screens.lose_or_delay(edit rng, notice, office.now)
        office.alerts.mark_failed(notice, office.now)
      } else {
        screens.last[notice.to] = notice.status
        office.alerts.mark_sent(notice)
      }
    }
  }

  for trouble in present {
    expect screens.last.get(Listener { handset: office.coordinator else "", words: trouble.words })
      == :open
  }

  for listener, status in screens.last {
    if status is :open {
      expect present.any(trouble => trouble.words == listener.words)
    }
  }
}

test "through lost and late notices, handovers and crashes, the last words come true" (seed: u32) {
  var rng = random.new(seed)
  for _ in 0..20 { expect_last_words_come_true(edit rng) }
}
