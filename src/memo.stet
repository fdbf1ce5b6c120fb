// A small file that carries a job's memory over a restart. Another job writes it, so that the first
// can go on whatever the disk does.
import io
import json { Json }
import tasks
import ./disk
import ./rounds

const changed = tasks.Notify.new()

pub type Progress = saved | waiting | failed

pub port type Memo<T: Copy + Equal + Owned> { latest: T, progress: Progress = :saved }

pub fn new<T: Copy + Equal + Owned>(take saved: T) -> Memo<T> { Memo { latest: saved } }

// For a file that the worker can do without.
pub fn open<T: Json + Copy + Equal + Owned>(path: Path, take empty: T) -> Memo<T> {
  saved = json.decode_saved<T>(io.read(path)) catch e {
    if e is not io.Error { reason: :missing, .. } {
      Log.line("warning: starting without {path.display()}: {e}")
    }

    empty
  }

  new(saved)
}

pub fn Memo.get(self) -> T { @latest }

pub fn Memo.set(edit self, take value: T) {
  if value == @latest { return }
  (@latest, @progress) = (value, :waiting)
  changed.wake_all()
}

pub fn Memo.is_saved(self) -> Bool { @progress is :saved }

internal fn Memo.is_waiting(self) -> Bool { @progress is :waiting }

internal fn Memo.mark(edit self, written: T, progress: Progress) {
  if written != @latest { return }
  @progress = progress
  changed.wake_all()
}

// Sets the value, and gives the disk a moment to save it. Calls matter more than the file, so it
// then returns either way.
pub fn save<T: Copy + Equal + Owned>(memo: port Memo<T>, take value: T) {
  memo.set(value)
  _ = changed.wait_until(1s, () => not memo.is_waiting())
}

// The job that writes the file. `risk` says what may go wrong if it can't.
pub fn run<T: Json + Copy + Equal + Owned>(memo: port Memo<T>, path: Path, risk: LogLine) {
  rounds.repeat_with(
    pause => changed.wait_until(pause, () => memo.is_waiting()),
    (edit warnings) => flush(memo, path) catch e { warnings.add("can't save {risk}: {e}") },
  )
  flush(memo, path) catch e { Log.line("warning: can't save {risk}: {e}") }
}

fn flush<T: Json + Copy + Equal + Owned>(memo: port Memo<T>, path: Path) {
  if memo.is_saved() { return }
  value = memo.get()
  contents = json.encode(value)
  disk.write(path, () => io.save(path, contents)) catch e {
    memo.mark(value, :failed)
    fail e
  }

  memo.mark(value, :saved)
}
