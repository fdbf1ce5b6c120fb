// Each of the worker's jobs runs in rounds, and a round that fails leaves its work to the next.
import tasks

const pause = 2s

// What's wrong in one round.
pub type Warnings { pub readonly lines: List<LogLine> = [] }

pub fn Warnings.new() -> Warnings { Warnings {} }

pub fn Warnings.add(edit self, take line: LogLine) {
  if not @has(line) { @lines.push(line) }
}

fn Warnings.has(self, line: LogLine) -> Bool {
  @lines.any(other => other.unquoted() == line.unquoted())
}

// Runs rounds until the task is canceled. A warning is logged when it begins and when it ends.
pub fn repeat(round: fn(edit Warnings)) { repeat_with(time => tasks.sleep(time) is :woke, round) }

// `rest` waits between two rounds, for at most the time that it's given.
pub fn repeat_with(rest: fn(Duration) -> Bool, round: fn(edit Warnings)) {
  var standing = Warnings {}
  loop {
    var warnings = Warnings {}
    round(edit warnings)
    if tasks.is_canceled() { return }

    for line in warnings.lines {
      if not standing.has(line) { Log.line("warning: {line}") }
    }

    for line in standing.lines {
      if not warnings.has(line) { Log.line("cleared: {line}") }
    }

    standing = warnings
    _ = rest(pause)
    if tasks.is_canceled() { return }
  }
}
