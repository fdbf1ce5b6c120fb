// The job that tells people which numbers they have. Cover isn't asked first, so this is how they
// find out.
import tasks
import ./board { Board, Informed }
import ./memo
import ./messages { Message, Outbox }
import ./phones { Phones }
import ./rounds { Warnings }

pub fn run(phones: Phones) {
  var outbox = Outbox.new(Informed.get(), Clock.monotonic())
  rounds.repeat((edit warnings) => send_news(phones, edit outbox, edit warnings))
}

fn send_news(phones: Phones, edit outbox: Outbox, edit warnings: Warnings) {
  // Saving comes first, so that while the disk works a crash can't forget someone who was told.
  claim before Phones.send_message(_, _, _) { memo.save called }

  reading = Board.reading() else return

  // The file may lack these people, if the disk was failing when the last run told them.
  for holder in messages.holders_in(Board.take_first_holdings()) { outbox.doubt(holder) }

  outbox.outwait_strays(Clock.monotonic())
  news = outbox.news(reading)
  memo.save(Informed, outbox.believers(sending: news))

  problems = tasks.map(news, max_tasks: 8, message => send(phones, message))
  for index, message in news {
    if problems[index] is some(problem) {
      warnings.add(problem)
      outbox.mark_failed(message, Clock.monotonic())
    } else {
      outbox.mark_sent(message)
    }
  }
}

// Returns what went wrong, if anything did.
fn send(phones: Phones, message: Message) -> LogLine? {
  phones.send_message(message.to.handset, message.text()) catch e {
    return "can't send a message to {message.to.handset}: {e}"
  }

  none
}
