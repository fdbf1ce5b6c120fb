// A small file that carries a job's memory over a restart. The worker can do without it, so it
// starts even if the file can't be read.
import io
import json { Json }

pub type Memo<T> { path: Path, pub readonly saved: T }

pub fn open<T: Json + Owned>(take path: Path, take empty: T) -> Memo<T> {
  saved = json.decode_saved<T>(io.read(path)) catch e {
    if e is not io.Error { reason: :missing, .. } {
      Log.line("warning: starting without {path.display()}: {e}")
    }

    empty
  }

  Memo { path, saved }
}

// A signal doesn't interrupt this, and it still works after one.
pub fn Memo.save<T: Json + Equal>(edit self, take value: T) {
  if value == @saved { return }
  as_cleanup(() => io.save(@path, json.encode(value)))
  @saved = value
}
