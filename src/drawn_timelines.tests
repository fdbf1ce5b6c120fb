// Takes random readings through to the printed timeline, and checks it against what was read.
import io
import json
import random { Rng }
import system { FakeDisk }
import time
import ./drawn { pick }
import ./forwarding { Table }
import ./history { Query }
import ./model
import ./plan { Ground, Target }
import ./roster { Role, Roster }
import ./samples { at }
import ./timeline { Entry, Observer }

with Fs, Disk, FileInfo, FileControl = FakeDisk.new()

// Whether the worker watched from one reading to the next. A crash may lose the last of its record.
type Watch = watched | maybe_lost | unwatched | torn

data Sighting { role: Text, holder: Text }
data Stretch { start: Moment, end: Moment, watch: Watch, seen: Map<Text, Sighting> }

type Recording {
  roster: Roster,
  now: Moment,
  forwards: Map<Text, Text> = Map(),
  targets: Map<Text, Target> = Map(),
  observer: Observer = Observer.new(),
  file: Text = "",
  stretches: List<Stretch> = [],
  run_start: Size = 0,  // The first stretch since the worker last started.
}

fn Recording.write(edit self, entries: [Entry]) {
  for entry in entries { @file.add("{json.encode(entry)}\n") }
}

fn Recording.change_something(edit self, edit rng: Rng) {
  lines = drawn.handsets + drawn.numbers + ["100", "555"]
  number = pick(edit rng, drawn.numbers)
  match rng.below(10) {
    0 => @roster = drawn.edited(@roster, edit rng, @now)
    1 => @roster.roles[0].number = drawn.numbers.first_where(free => {
      @roster.roles.all(role => role.number != free)
    }) else panic("there are more numbers than roles")
    2 => @forwards[pick(edit rng, lines)] = pick(edit rng, lines)
    3 => @forwards.retain((_, _) => rng.below(3) > 0)
    4 => @targets.swap_remove(number)
    5 | 6 => {
      edit role = @roster.roles[rng.below(@roster.roles.size)]
      if role.fallback is some(fallback) and rng.below(3) > 0 {
        @forwards[role.number] = fallback
      } else {
        role.fallback = drawn.fallback(edit rng)
      }
    }
    else => {
      to = pick(edit rng, drawn.handsets)
      @targets[number] = Target { number, to, ground: Ground.all[rng.below(Ground.all.size)] }
      if rng.below(3) > 0 { @forwards[number] = to }
    }
  }
}

fn Recording.holder_for(self, role: Role, target: Target) -> Text {
  if model.shown_as_fallback(@roster, @forwards, role) is some(shown) { return shown }
  if not @forwards.has(target.number) { return "not forwarded" }
  line = model.line_that_rings(@forwards, target.number) else return "forwarding loop"
  if line == "100" { return "switchboard" }
  person = @roster.staff.first_where(person => person.handset == line) else return "line {line}"
  why = if line == target.to { target.ground?.name else "" } else { "unplanned" }
  "{person.name} ({line}), {why.replace("already_covering", "cover")}"
}

fn Recording.take_reading(edit self, is_final: Bool) {
  var earlier = Map<Text, Sighting>(), seen = Map<Text, Sighting>()
  if edit @stretches.last() is some(last) {
    last.end = @now
    if @stretches.size > @run_start and 0s <= @now - last.start <= 30s {
      (last.watch, earlier) = (:watched, last.seen)
    }
  }

  targets = @roster.roles.map(role => {
    @targets.get(role.number) else Target { number: role.number, to: "100" }
  })

  for index, role in @roster.roles {
    holder = @holder_for(role, targets[index])
    seen[role.number] = Sighting { role: role.name, holder }

    // Someone isn't called unplanned while the number may be about to leave them.
    if not is_final
        and holder.strip_suffix("unplanned") is some(person)
        and earlier.get(role.number) is some(was)
        and was.role == role.name
        and was.holder.starts_with(person) {
      seen[role.number] = was
    }

    // Nor does a fallback become some other line.
    if not is_final
        and holder.strip_prefix("line ") is some(line)
        and earlier.get(role.number) == Sighting { role: role.name, holder: "fallback ({line})" } {
      seen[role.number] = earlier[role.number]
    }
  }

  @stretches.push(Stretch { start: @now, end: @now, watch: :unwatched, seen })
  table = Table { revision: 0, forwards: @forwards }
  entries = @observer.observe(@roster, table, targets, @now, is_final)
  @write(entries)
}

fn Recording.stop(edit self) {
  entries = @observer.closing_entries()
  @write(entries)
  (@observer, @run_start) = (Observer.new(), @stretches.size)
}

// The file is cut to this size, which may lose some of what the last reading wrote.
fn Recording.crash(edit self, file_size: Int) {
  is_torn = file_size < @file.size
  @file.truncate(file_size)
  if not @file.is_empty() and not @file.ends_with("\n") { @file.add("\n") }

  // A reading that's torn may be missing, and so may the end of the gap before it.
  var last = @stretches.size - 1
  if is_torn {
    @stretches[last].watch = :torn
    if last > 0 {
      last -= 1
      edit before = @stretches[last]
      before.watch = if before.watch is :watched { :maybe_lost } else { :torn }
    }
  }

  // The record may be up to a minute behind the last reading that was written in full.
  for index in reverse @run_start..last {
    if @stretches[index].watch is not :watched { break }
    if @stretches[last].start - @stretches[index].start >= 1m { break }
    @stretches[index].watch = :maybe_lost
  }

  (@observer, @run_start) = (Observer.new(), @stretches.size)
}

fn record(edit rng: Rng) -> Recording {
  var recording = Recording { roster: drawn.roster_near(edit rng, at("09:00")), now: at("09:00") }
  pauses = [0s, 1s, 2s, 2s, 2s, 10s, 20s, 29s, 30s, 30s, 30s, 31s, 5m, -40s]
  for _ in 0..60 {
    for _ in 0..rng.below(3) { recording.change_something(edit rng) }
    size = recording.file.size
    recording.take_reading(is_final: rng.below(3) > 0)
    match rng.below(30) {
      0 => recording.stop()
      1 => recording.crash(recording.file.size)
      2 => recording.crash(size + rng.below(recording.file.size - size + 1))
      else => {}
    }

    recording.now = recording.now + pauses[rng.below(pauses.size)]
  }

  recording.stop()
  recording
}

data Row { number: Text, start: Moment, end: Moment, sighting: Sighting }

fn printed(query: Query) -> List<Row> {
  text = history.report("timeline.jsonl", query)
  if text == "Nothing is recorded for that.\n" { return [] }
  text.lines()[1..].map(line => {
    cells = line.split_text("  ").map(cell => cell.trim() + "").filter(cell => not cell.is_empty())
    [number, role, start, end, holder] = cells else panic("a row has five cells")
    Row {
      number,
      start: time.parse(start) else panic("it's a time"),
      end: time.parse(end) else panic("it's a time"),
      sighting: Sighting { role, holder },
    }
  })
}

// `rows` are those for one number at one time. If the clock was put back, that time came twice.
fn expect_true_rows(rows: [Row], number: Text, stretches: [Stretch]) {
  named = rows.map(row => row.sighting).filter(sighting => sighting.holder != "unknown")
  for sighting in named {
    expect named.count(other => other == sighting) <= stretches.count(stretch => {
      stretch.watch is :watched | :maybe_lost and stretch.seen.get(number) == sighting
    })
  }

  if stretches.all(stretch => stretch.watch is :watched) { expect rows.size == named.size }
  for stretch in stretches {
    sighting = stretch.seen.get(number) else continue
    if stretch.watch is :watched { expect named.has(sighting) }
    if stretch.watch is :unwatched { expect rows.size > named.size }
  }
}

test "the timeline names whoever was seen to hold each number, and nobody for any other time" (
  seed: u32,
) {
  var rng = random.new(seed)
  recording = record(edit rng)
  io.save("timeline.jsonl", recording.file)
  rows = printed(Query { number: none, at: none })
  expect rows.map(row => (row.number, row.start)).is_sorted()

  for stretch in recording.stretches {
    for moment in [stretch.start - 1ms, stretch.start] {
      around = recording.stretches.filter(other => other.start <= moment < other.end)
      for number in drawn.numbers {
        shown = rows.filter(row => row.number == number and row.start <= moment < row.end)
        expect_true_rows(shown, number, around)
        if rng.below(100) == 0 {
          expect printed(Query { number, at: time.Timestamp.of(moment) }) == shown
        }
      }
    }
  }
}
