// Reads the timeline back, as the spans for which each number stayed with one holder.
import cli
import io
import json
import time
import unicode
import ./timeline { Entry, Holder, Holding }

// The holder is none for a time when the worker wasn't watching.
data Span { number: Text, role: Text, start: Moment, end: Moment, holder: Holder? }

pub data Query {
  number: Text?,        // show only this duty number
  at: time.Timestamp?,  // show only who held it then, as in 2027-03-01T09:30:00Z
}

pub Query is cli.Cli { number as "--number NUMBER", at as "--at TIME" }

fn Query.matches(self, span: Span) -> Bool {
  if @number is some(number) and number != span.number { return false }
  at = @at else return true
  span.start <= at.moment() < span.end
}

type History {
  query: Query,
  finished: List<Span> = [],
  open: Map<Text, Span> = Map(),  // Their ends aren't filled in yet.
  known_until: Moment = Moment.epoch(),
}
  claim every number, span in @open { span.number == number }

spec fn time_of(entry: Entry) -> Moment {
  match entry {
    :held(holding) => holding.at
    :dropped(dropped) => dropped.at
    :checked(stamp) | :resumed(stamp) => stamp.at
  }
}

spec fn is_ended_by(entry: Entry, number: Text) -> Bool {
  match entry {
    :held(holding) => holding.number == number
    :dropped(dropped) => dropped.number == number
    :checked(_) => false
    :resumed(_) => true
  }
}

// The span names nobody, or else it was listed already, or it's an open one that ends at this time.
spec fn History.accounts_for(self, span: Span, end: Moment) -> Bool {
  span.holder is none
    or @finished.has(span)
    or any _, open in @open { span == Span { ..open, end } }
}

spec fn History.has_listed(self, open: Span, end: Moment) -> Bool {
  span = Span { ..open, end }
  span.holder is none or not @query.matches(span) or @finished.has(span)
}

fn History.add(edit self, entry: Entry) {
  claim @known_until == time_of(entry)

  // A number's span lasts until the next entry about it, and only a holding begins one.
  claim every number: Text {
    if entry is :held(holding) and holding.number == number {
      @open.get(number) is some(span)
        and span.number == number
        and span.start == holding.at
        and span.holder == holding.holder
    } else if is_ended_by(entry, number) {
      not @open.has(number)
    } else {
      @open.get(number) == (old @open).get(number)
    }
  }

  // Nobody is credited with the time for which the worker wasn't watching.
  spec end = if entry is :resumed(_) { (old @known_until) } else { time_of(entry) }
  claim every span in @finished { (old self).accounts_for(span, end) }

  // No holder whom the query asks about is left out.
  claim every span in old @finished { @finished.has(span) }
  claim every number, span in old @open {
    if is_ended_by(entry, number) { @has_listed(span, end) }
  }

  @known_until = match entry {
    :held(Holding { at, number, role, holder }) => {
      @finish(number, at)
      @open[number] = Span { number, role, start: at, end: at, holder }
      at
    }
    :dropped(dropped) => {
      @finish(dropped.number, dropped.at)
      dropped.at
    }
    :checked(stamp) => stamp.at
    :resumed(stamp) => {
      // Each number that's still on the roster has a new entry after this one.
      @lose_track()
      @finish_all(stamp.at)
      stamp.at
    }
  }
}

fn History.finish(edit self, number: Text, end: Moment) {
  span = Span { ..(@open.swap_remove(number) else return), end }
  is_empty_gap = span.holder is none and end <= span.start
  if not is_empty_gap and @query.matches(span) { @finished.push(span) }
}

fn History.finish_all(edit self, end: Moment) {
  claim @open.is_empty() and identical(@query, old @query)
  claim every span in old @finished { @finished.has(span) }
  claim every span in @finished { (old self).accounts_for(span, end) }

  numbers = @open.keys()
  for done, number in numbers {
    invariant every other, span in @open {
      (old @open).get(other) == span and numbers[done..].has(other)
    }

    @finish(number, end)
  }
}

fn History.lose_track(edit self) {
  claim every _, span in @open { span.holder is none }
  claim @known_until == old @known_until and identical(@query, old @query)
  claim every span in old @finished { @finished.has(span) }
  claim every span in @finished { (old self).accounts_for(span, @known_until) }
  claim every _, span in old @open { @has_listed(span, @known_until) }

  spans = @open.values()
  for done, span in spans {
    invariant every _, open in @open { open.holder is none or spans[done..].has(open) }
    invariant every later in spans[done..] { @open.get(later.number) == later }
    invariant every listed in @finished { (old self).accounts_for(listed, @known_until) }
    invariant every earlier in spans[..done] { @has_listed(earlier, @known_until) }

    if span.holder is none { continue }
    @finish(span.number, @known_until)
    @open[span.number] = Span { ..span, start: @known_until, holder: none }
  }
}

// A crash can leave part of a line. Whatever it said is lost, so that's a gap in the record.
fn History.add_line(edit self, line: [u8]) -> Bool {
  entry = json.decode<Entry>(line) catch _ {
    @lose_track()
    return false
  }

  @add(entry)
  true
}

fn History.into_table(take self) -> Text {
  @finish_all(@known_until)
  if @finished.is_empty() { return "Nothing is recorded for that.\n" }

  @finished.sort_by(span => (span.number[..], span.start))
  var rows: List<List<Text>> = [["NUMBER", "ROLE", "FROM", "UNTIL", "HELD BY"]]
  for span in @finished {
    holder = span.holder.map(holder => holder.description()) else "unknown"
    rows.push([span.number, span.role, to_the_second(span.start), to_the_second(span.end), holder])
  }

  unicode.format_table(rows, [])
}

fn to_the_second(moment: Moment) -> Text { time.Timestamp.of(moment).format_fixed(0) }

pub fn report(path: Path, take query: Query) -> Text {
  var history = History { query }, line_number = 0
  io.reader(path).each_line(line => {
    line_number += 1
    if not history.add_line(line) { Log.line("line {line_number} of the timeline is damaged") }
  })

  history.into_table()
}
