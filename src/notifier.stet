// The job that tells people which numbers they have. Cover isn't asked first, so this is how they
// find out.
import tasks
import ./board { Board }
import ./phones { Phones }
import ./rounds { Warnings }
import ./timeline { Reason }

data Recipient { handset: Text, role: Text, number: Text }

type Status = has(Reason) | released | in_doubt

table wording(reason: Reason) -> Str {
  :shift   => "for your shift"
  :swap    => "as a swap"
  :overrun => "for a few more minutes, while the next person takes over"
  :cover   => "as cover"
}

pub fn run(phones: Phones) {
  var told = Map<Recipient, Status>()
  rounds.repeat((edit warnings) => send_news(phones, edit told, edit warnings))
}

// Only the latest news is sent, so an outage leaves no backlog of messages that are out of date.
fn send_news(phones: Phones, edit told: Map<Recipient, Status>, edit warnings: Warnings) {
  news = statuses(told).entry_list().filter(item => told.get(item.key) != item.value)
  problems = tasks.map(news, max_tasks: 8, item => send(phones, item.key, item.value))
  for index, item in news {
    if problems[index] is some(problem) {
      warnings.add(problem)
      told[item.key] = :in_doubt
    } else {
      told[item.key] = item.value
    }
  }

  told.retain((_, status) => status is not :released)
}

fn statuses(told: Map<Recipient, Status>) -> Map<Recipient, Status> {
  var current = Map<Recipient, Status>()
  for recipient, _ in told { current[recipient] = :released }
  for holding in Board.holdings() {
    :person(held) = holding.holder else continue
    recipient = Recipient { handset: held.handset, role: holding.role, number: holding.number }
    if held.reason is some(reason) {
      current[recipient] = :has(reason)
    } else {
      // They're stuck with it against the plan, so they mustn't be told that it has gone.
      current.swap_remove(recipient)
    }
  }

  current
}

// Returns what went wrong, if anything did.
fn send(phones: Phones, recipient: Recipient, status: Status) -> LogLine? {
  duty = "{recipient.role} ({recipient.number})"
  text = if status is :has(reason) {
    "You have {duty} {wording(reason)}."
  } else {
    "You no longer have {duty}."
  }

  phones.send_message(recipient.handset, text) catch e {
    return "can't send a message to {recipient.handset}: {e}"
  }

  none
}
