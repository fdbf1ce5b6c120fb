// How the notifier and the alerter send their messages. Each is a job with its own records, so
// neither waits for the other.
import tasks
import ./phones { Phones }
import ./rounds { Warnings }

// This many messages of one job's are on their way at a time.
pub const at_once = 8

pub trait Sendable {
  handset(self) -> Text
  text(self) -> Text
}

// A job's record of what each handset has been told.
pub trait Ledger {
  type Item: Sendable

  mark_sent(edit self, item: Self.Item)
  mark_failed(edit self, item: Self.Item, now: MonotonicTime)
}

// Tries each item once, and records how that went. A warning calls it `what`, as in "an alert".
pub fn send_all<L: Ledger>(
  phones: Phones,
  what: LogLine,
  items: [L.Item],
  edit ledger: L,
  edit warnings: Warnings,
) {
  problems = tasks.map(items, max_tasks: at_once, item => send(phones, what, item))
  for index, item in items {
    if problems[index] is some(problem) {
      warnings.add(problem)
      ledger.mark_failed(item, Clock.monotonic())
    } else {
      ledger.mark_sent(item)
    }
  }
}

// Returns what went wrong, if anything did.
fn send(phones: Phones, what: LogLine, item: any Sendable) -> LogLine? {
  phones.send_message(item.handset(), item.text()) catch e {
    return "can't send {what} to {item.handset()}: {e}"
  }

  none
}
