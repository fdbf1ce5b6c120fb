// Which troubles are alerted, and which messages make each handset's last word on them true.
import json { Json }
import ./messages { longest_delay }
import ./sending { Ledger, Sendable }
import ./troubles { Trouble }

// How long a trouble has to last before it's alerted, unless it's a decline.
const patience = 1m

pub type Status = open | cleared

fn wording(status: Status, words: Text) -> Text {
  match status {
    :open => "Alert: {words}."
    :cleared => "Cleared: {words}."
  }
}

// A handset, and the words of the trouble that it hears about.
pub data Listener { handset: Text, words: Text }

pub data Notice { to: Listener, status: Status }

pub Notice is Sendable {
  fn handset(self) -> Text { @to.handset }

  fn text(self) -> Text { wording(@status, @to.words) }
}

// What a listener last saw.
type Seen =
  | alert        // That's still open.
  | ended_alert  // Its trouble has ended, though another may have begun in the same words.
  | unknown      // A message failed, or the worker was restarted.

// `unconfirmed` are the notices that may still be on their way.
pub data SavedAlerts {
  open: List<Trouble> = [],
  listeners: List<Listener> = [],
  unconfirmed: List<Notice> = [],
}

pub SavedAlerts is Json { is_saved = true }

pub type Alerts {
  open: Map<Text, Trouble> = Map(),            // By their words.
  since: Map<Text, MonotonicTime> = Map(),     // When this run first saw each present trouble.
  seen: Map<Listener, Seen> = Map(),           // One who knows that it's cleared isn't listed.
  strays: Map<Notice, MonotonicTime> = Map(),  // When each of these last failed.
}

pub Alerts is Ledger {
  Item = Notice

  fn mark_sent(edit self, notice: Notice) {
    match notice.status {
      :open => @seen[notice.to] = :alert
      :cleared => _ = @seen.swap_remove(notice.to)
    }
  }

  fn mark_failed(edit self, notice: Notice, now: MonotonicTime) {
    @seen[notice.to] = :unknown
    @strays[notice] = now
  }
}

// Carries on from what the last run saved. That may be out of date if its disk was failing, so
// every listener is told again where they stand.
pub fn Alerts.new(saved: SavedAlerts, now: MonotonicTime) -> Alerts {
  var alerts = Alerts { open: Map.of(saved.open, trouble => (trouble.words, trouble)) }
  for listener in saved.listeners { alerts.seen[listener] = :unknown }
  for notice in saved.unconfirmed { alerts.mark_failed(notice, now) }
  alerts
}

// Returns what the next run has to know, if this one stops while it's sending these.
pub fn Alerts.saved(self, sending: [Notice]) -> SavedAlerts {
  var unconfirmed = @strays.keys()
  for notice in sending { unconfirmed.push_unique(notice) }
  SavedAlerts { open: @open.values(), listeners: @seen.keys(), unconfirmed }
}

spec fn Alerts.has_lasted(self, trouble: Trouble, now: MonotonicTime) -> Bool {
  trouble.declined is not none or (@since.get(trouble.words) is some(first) and now - first >= 60s)
}

// Takes in all of the troubles that there are now. Returns a line for the log about each alert that
// this clears or opens.
pub fn Alerts.observe(
  edit self,
  present: Set<Trouble>,
  has_coordinator: Bool,
  now: MonotonicTime,
) -> List<Text> {
  // An alert stays open for just as long as its trouble is there.
  claim every _, trouble in @open { present.has(trouble) }
  claim every words, trouble in old @open {
    if present.has(trouble) { @open.get(words) == trouble }
  }

  // A decline is alerted at once, and anything else when it has been there for a minute.
  claim every trouble in present {
    if has_coordinator and (old self).has_lasted(trouble, now) { @open.has(trouble.words) }
  }

  claim every words, trouble in @open {
    (old @open).get(words) == trouble or (has_coordinator and (old self).has_lasted(trouble, now))
  }

  // A pause starts the minute again.
  claim every trouble in present {
    @since.get(trouble.words) == ((old @since).get(trouble.words) else now)
  }

  claim every words, _ in @since {
    any trouble in present { trouble.words == words }
  }

  // Everyone who may have had an alert that has ended is owed its clearing.
  claim every to, seen in old @seen {
    has_ended = (old @open).get(to.words) is some(trouble) and not present.has(trouble)
    @seen.get(to) == if has_ended { :ended_alert } else { seen }
  }

  ended = @open.filter((_, trouble) => not present.has(trouble))
  @open.retain((_, trouble) => present.has(trouble))
  for listener, edit seen in @seen {
    if ended.has(listener.words) { seen = :ended_alert }
  }

  var lines = ended.map((words, _) => wording(:cleared, words)), since = Map<Text, MonotonicTime>()
  for trouble in present {
    first_seen = @since.get(trouble.words) else now
    since[trouble.words] = first_seen
    is_due = trouble.declined is not none or now - first_seen >= patience
    if has_coordinator and is_due and not @open.has(trouble.words) {
      @open[trouble.words] = trouble
      lines.push(wording(:open, trouble.words))
    }
  }

  @since = since
  lines
}

// Only what's true now is sent, so an outage leaves no backlog of alerts that are out of date. The
// coordinator's come first.
pub fn Alerts.news(self, coordinator: Text?) -> List<Notice> {
  // An alert is only sent while it's open, and not to someone who's known to have it. A clearing
  // only goes to someone who may have had the alert, once its trouble has ended.
  claim every notice in result {
    seen = @seen.get(notice.to)
    match notice.status {
      :open => @open.has(notice.to.words)
        and coordinator is not none
        and (seen == :unknown or (seen is none and coordinator == notice.to.handset))
      :cleared => seen == :ended_alert or (seen == :unknown and not @since.has(notice.to.words))
    }
  }

  // When there's nothing left to send, the coordinator has each open alert, and everyone who may
  // have had an alert knows if its trouble has gone.
  claim if result.is_empty() and coordinator is some(handset) {
    every words, _ in @open { @seen.get(Listener { handset, words }) == :alert }
  }

  claim every to, seen in @seen {
    if result.is_empty() {
      seen is :alert or (seen is :unknown and @since.has(to.words))
    }
  }

  updates = @seen.filter_map((to, seen) => {
    Notice { to, status: try @news_for(to.words, seen, coordinator is not none) }
  })

  handset = coordinator else return updates
  (@unheard_by(handset) + updates).sorted_by(notice => notice.to.handset != handset)
}

fn Alerts.unheard_by(self, handset: Text) -> List<Notice> {
  @open.filter_map((words, _) => {
    to = Listener { handset, words }
    if @seen.has(to) { none } else { Notice { to, status: :open } }
  })
}

fn Alerts.news_for(self, words: Text, seen: Seen, has_coordinator: Bool) -> Status? {
  match seen {
    :alert => none
    :ended_alert => :cleared
    :unknown if has_coordinator and @open.has(words) => :open
    // If the trouble is back but isn't alerted yet, neither message would do.
    :unknown => if @since.has(words) { none } else { :cleared }
  }
}

// A stray may have been shown after a newer notice, so that one is repeated once it's safe to.
pub fn Alerts.outwait_strays(edit self, now: MonotonicTime) {
  for notice, failed_at in copy @strays {
    if now - failed_at < longest_delay { continue }
    @strays.swap_remove(notice)
    is_overtaken = match notice.status {
      :open => not @seen.has(notice.to)
      :cleared => @seen.get(notice.to) == :alert
    }

    if is_overtaken { @seen[notice.to] = :unknown }
  }
}
