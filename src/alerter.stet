// The job that watches for troubles, and tells the coordinator. No other job waits for it.
import system
import tasks
import zone { Zone }
import ./alerts { Alerts, Notice }
import ./board { Alerted, Board }
import ./memo
import ./phones { Phones }
import ./rounds { Warnings }
import ./sending
import ./troubles { Survey }

pub fn run(phones: Phones, local_zone: Zone) {
  claim Phones.forward never called

  var state = Alerts.new(Alerted.get(), Clock.monotonic())
  rounds.repeat((edit warnings) => send_alerts(phones, local_zone, edit state, edit warnings))
}

// Tries each notice once. It looks again before each batch, so that a long or slow backlog neither
// goes out of date nor keeps a new alert waiting.
fn send_alerts(phones: Phones, local_zone: Zone, edit state: Alerts, edit warnings: Warnings) {
  // Saving comes first, so that while the disk works a crash can't forget someone who was told.
  claim before Phones.send_message(_, _, _) { memo.save called }

  var tried = Set<Notice>()
  while not tasks.is_canceled() {
    untried = look(local_zone, edit state).filter(notice => not tried.has(notice))
    batch = untried.first_items(sending.at_once)
    memo.save(Alerted, state.saved(sending: batch))
    if batch.is_empty() { return }

    tried.extend(batch)
    sending.send_all(phones, "an alert", batch, edit state, edit warnings)
  }
}

// Takes in the latest troubles, and returns what there is to send. Until this run has read the
// phone system, it can't tell which have ended.
fn look(local_zone: Zone, edit state: Alerts) -> List<Notice> {
  reading = Board.reading() else return []
  reachable = Board.reachable() else return []
  (desk, duty_time) = Board.advance_duty_clock(Clock.now())
  present = Survey {
    roster: desk.roster.value,
    is_roster_broken: desk.is_roster_broken,
    handovers: desk.handovers.value,
    reachable,
    forwards: reading.table.forwards,
    now: duty_time,
  }.troubles(local_zone)

  coordinator = troubles.coordinator(desk.roster.value, reading.table.forwards)
  for line in state.observe(Set.of(present), coordinator is not none, Clock.monotonic()) {
    Log.line(system.unquoted_line(line))
  }

  state.outwait_strays(Clock.monotonic())
  state.news(coordinator)
}
