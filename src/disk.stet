// How the running jobs use files. A plain call would block every job if the disk hung, as a network
// mount can.
import cores
import io
import tasks

const patience = 5s

// Takes as long as the disk does, so only a job that nobody waits for may call it. A signal doesn't
// interrupt it, and it still works after one.
pub fn write(path: Path, change: concurrent fn() fails io.Error) {
  tasks.cancel_when(
    () => as_cleanup(() => cores.without_blocking(change)),
    () => {
      if tasks.sleep(patience) is not :woke { return }
      Log.line("warning: the disk hasn't answered for {patience}, while writing {path.display()}")
      _ = tasks.sleep(forever)
    },
  )
}

data NoAnswer {}

NoAnswer is Shown {
  fn text(self) -> LogLine { "the disk hasn't answered" }
}

// Reads one file again and again, and gives up on a read that hangs.
pub type Rereader { path: Path, gave_up_at: MonotonicTime? = none }

// A read that's given up keeps a thread until the disk answers, so the next one waits this long.
const rest = 30s

pub fn Rereader.new(take path: Path) -> Rereader { Rereader { path } }

pub fn Rereader.read(edit self) -> List<u8> {
  if @gave_up_at is some(then) and Clock.monotonic() - then < rest { fail NoAnswer {} }
  path = copy @path
  tasks.limit_waits(
    patience,
    () => cores.without_blocking(() => io.read(path)),
  ) catch cores.Interrupted(_) {
    @gave_up_at = Clock.monotonic()
    fail NoAnswer {}
  }
}
