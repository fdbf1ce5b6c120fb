// The job that tells people which numbers they have. Cover isn't asked first, so this is how they
// find out.
import ./board { Board, Informed }
import ./memo
import ./messages { Outbox }
import ./phones { Phones }
import ./rounds { Warnings }
import ./sending

pub fn run(phones: Phones) {
  var outbox = Outbox.new(Informed.get(), Clock.monotonic())
  rounds.repeat((edit warnings) => send_news(phones, edit outbox, edit warnings))
}

fn send_news(phones: Phones, edit outbox: Outbox, edit warnings: Warnings) {
  // Saving comes first, so that while the disk works a crash can't forget someone who was told.
  claim before Phones.send_message(_, _, _) { memo.save called }

  reading = Board.reading() else return

  // The file may lack these people, if the disk was failing when the last run told them.
  for holder in messages.holders_in(Board.take_first_holdings()) { outbox.doubt(holder) }

  outbox.outwait_strays(Clock.monotonic())
  news = outbox.news(reading)
  memo.save(Informed, outbox.believers(sending: news))
  sending.send_all(phones, "a message", news, edit outbox, edit warnings)
}
