// The job that writes the timeline and saves the placements, so that forwarding never waits for the
// disk.
import io
import json
import ./board { Board }
import ./memo { Memo }
import ./placements { Placements }
import ./rounds

pub fn run(path: Path, take placements: Memo<Placements>) {
  rounds.repeat((edit warnings) => {
    flush(path) catch e {
      warnings.add("can't write the timeline, so it's kept in memory: {e}")
    }

    placements.save(Board.placements()) catch e {
      warnings.add("can't save the placements, so a restart may choose other cover: {e}")
    }
  })

  placements.save(Board.placements()) catch e {
    Log.line("warning: can't save the placements: {e}")
  }
}

// A signal doesn't interrupt this, and it still works after one.
pub fn flush(path: Path) {
  entries = Board.unwritten()
  if entries.is_empty() { return }
  lines = entries.map(entry => "{json.encode(entry)}\n").join("")
  as_cleanup(() => io.append_lines(path, lines))
  Board.mark_written(entries.size)
}
