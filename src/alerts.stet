// Which troubles are alerted, and which messages make each handset's last word on them true.
import json { Json }
import ./messages { longest_delay }
import ./troubles { Trouble }

// How long a trouble has to last before it's alerted, unless it's a decline.
const patience = 1m

pub type Status = open | cleared

fn wording(status: Status, words: Text) -> Text {
  match status {
    :open => "Alert: {words}."
    :cleared => "Cleared: {words}."
  }
}

// A handset, and the words of the trouble that it hears about.
pub data Listener { handset: Text, words: Text }

pub data Notice { to: Listener, status: Status }

pub fn Notice.text(self) -> Text { wording(@status, @to.words) }

// What a listener last saw.
type Seen =
  | alert        // That's still open.
  | ended_alert  // Its trouble has ended, though another may have begun in the same words.
  | unknown      // A message failed, or the worker was restarted.

// `unconfirmed` are the notices that may still be on their way.
pub data SavedAlerts {
  open: List<Trouble> = [],
  listeners: List<Listener> = [],
  unconfirmed: List<Notice> = [],
}

pub SavedAlerts is Json { is_saved = true }

pub type Alerts {
  open: Map<Text, Trouble> = Map(),            // By their words.
  since: Map<Text, MonotonicTime> = Map(),     // When this run first saw each present trouble.
  seen: Map<Listener, Seen> = Map(),           // One who knows that it's cleared isn't listed.
  strays: Map<Notice, MonotonicTime> = Map(),  // When each of these last failed.
}

// Carries on from what the last run saved. That may be out of date if its disk was failing, so
// every listener is told again where they stand.
pub fn Alerts.new(saved: SavedAlerts, now: MonotonicTime) -> Alerts {
  var alerts = Alerts { open: Map.of(saved.open, trouble => (trouble.words, trouble)) }
  for listener in saved.listeners { alerts.seen[listener] = :unknown }
  for notice in saved.unconfirmed { alerts.mark_failed(notice, now) }
  alerts
}

// Returns what the next run has to know, if this one stops while it's sending these.
pub fn Alerts.saved(self, sending: [Notice]) -> SavedAlerts {
  var unconfirmed = @strays.keys()
  for notice in sending { unconfirmed.push_unique(notice) }
  SavedAlerts { open: @open.values(), listeners: @seen.keys(), unconfirmed }
}

// Takes in all of the troubles that there are now. Returns a line for the log about each alert that
// this clears or opens.
pub fn Alerts.observe(
  edit self,
  present: Set<Trouble>,
  has_coordinator: Bool,
  now: MonotonicTime,
) -> List<Text> {
  ended = @open.filter((_, trouble) => not present.has(trouble))
  @open.retain((_, trouble) => present.has(trouble))
  for listener, edit seen in @seen {
    if ended.has(listener.words) { seen = :ended_alert }
  }

  var lines = ended.map((words, _) => wording(:cleared, words)), since = Map<Text, MonotonicTime>()
  for trouble in present {
    first_seen = @since.get(trouble.words) else now
    since[trouble.words] = first_seen
    is_due = trouble.declined is not none or now - first_seen >= patience
    if has_coordinator and is_due and not @open.has(trouble.words) {
      @open[trouble.words] = trouble
      lines.push(wording(:open, trouble.words))
    }
  }

  @since = since
  lines
}

// Only what's true now is sent, so an outage leaves no backlog of alerts that are out of date. The
// coordinator's come first.
pub fn Alerts.news(self, coordinator: Text?) -> List<Notice> {
  var notices = List<Notice>()
  if coordinator is some(handset) {
    for words, _ in @open {
      to = Listener { handset, words }
      if not @seen.has(to) { notices.push(Notice { to, status: :open }) }
    }
  }

  for to, seen in @seen {
    status = @news_for(to.words, seen, coordinator is not none) else continue
    notices.push(Notice { to, status })
  }

  notices.sorted_by(notice => coordinator != notice.to.handset)
}

fn Alerts.news_for(self, words: Text, seen: Seen, has_coordinator: Bool) -> Status? {
  match seen {
    :alert => none
    :ended_alert => :cleared
    :unknown if has_coordinator and @open.has(words) => :open
    // If the trouble is back but isn't alerted yet, neither message would do.
    :unknown => if @since.has(words) { none } else { :cleared }
  }
}

pub fn Alerts.mark_sent(edit self, notice: Notice) {
  match notice.status {
    :open => @seen[notice.to] = :alert
    :cleared => _ = @seen.swap_remove(notice.to)
  }
}

pub fn Alerts.mark_failed(edit self, notice: Notice, now: MonotonicTime) {
  @seen[notice.to] = :unknown
  @strays[notice] = now
}

// A stray may have been shown after a newer notice, so that one is repeated once it's safe to.
pub fn Alerts.outwait_strays(edit self, now: MonotonicTime) {
  for notice, failed_at in copy @strays {
    if now - failed_at < longest_delay { continue }
    @strays.swap_remove(notice)
    is_overtaken = match notice.status {
      :open => not @seen.has(notice.to)
      :cleared => @seen.get(notice.to) == :alert
    }

    if is_overtaken { @seen[notice.to] = :unknown }
  }
}
