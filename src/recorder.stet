// The job that writes the timeline, so that forwarding never waits for the disk.
import io
import json
import ./board { Board }
import ./disk
import ./rounds

pub fn run(path: Path) {
  rounds.repeat((edit warnings) => {
    flush(path) catch e {
      warnings.add("can't write the timeline, so it's kept in memory: {e}")
    }
  })
}

pub fn flush(path: Path) {
  entries = Board.unwritten()
  if entries.is_empty() { return }
  lines = entries.map(entry => "{json.encode(entry)}\n").join("")
  disk.write(path, () => io.append_lines(path, lines))
  Board.mark_written(entries.size)
}
