// Remembers which changes of forwarding have been tried, so that those that keep failing give way
// to the others. A change has failed if the next reading doesn't show it, whatever its reply was.
import error

// A failure is slow if it takes this long to get the next reading, for whatever reason.
const slow = 1s

// After a slow failure nothing is tried again for as long as that took, so that the other jobs get
// their calls through. But it may have taken as long as an outage did.
const longest_quiet = 15s

// This many slow failures in one round are a jam. That's more than one change makes by itself.
const stalls_in_jam = 3

type Outcome = unread | quick | slow

// How often one change has been tried, and how that went the last time.
data Try {
  count: Int,
  began: MonotonicTime,
  refusal: error.Error?,
  outcome: Outcome = :unread,
  is_this_round: Bool = true,
}

// The tries of all the changes to one line that are slow to fail, and when the last one began.
data SlowLine { count: Int, began: MonotonicTime }

// This outlives a round, since a failing change may also fail the reading that follows it.
pub type Tries {
  changes: Map<(Text, Text), Try> = Map(),
  slow_lines: Map<Text, SlowLine> = Map(),
  quiet_until: MonotonicTime? = none,
  excused: (Text, Text)? = none,
  stalls: Int = 0,  // The slow failures in this round.
}

pub fn Tries.new() -> Tries { Tries {} }

pub fn Tries.add(
  edit self,
  number: Text,
  to: Text,
  began: MonotonicTime,
  take refusal: error.Error? = none,
) {
  @changes[(number, to)] = Try { count: @count(number, to) + 1, began, refusal }
}

pub fn Tries.read_back(edit self, forwards: Map<Text, Text>, now: MonotonicTime) {
  // A change that has worked is kept for a moment, in case something undoes it every time.
  @changes.retain(((number, to), last) => forwards.get(number) != to or now - last.began < slow)
  if @quiet_until is some(end) and end <= now { @quiet_until = none }

  for change, edit last in @changes {
    if last.outcome is not :unread { continue }
    took = now - last.began
    last.outcome = if took < slow { :quick } else { :slow }
    if last.outcome is :quick { continue }
    @quiet_until = now + min(took, longest_quiet)

    // A change that runs into a limit on calls isn't to blame, unless it's the next to do so too.
    if last.refusal?.code == "429" and @excused != change {
      @excused = change
      last.count -= 1
    } else {
      @stalls += 1
    }
  }

  @slow_lines = slow_lines_in(@changes)
}

fn slow_lines_in(changes: Map<(Text, Text), Try>) -> Map<Text, SlowLine> {
  var lines = Map<Text, SlowLine>()
  for (_, to), last in changes {
    if last.outcome is not :slow { continue }
    edit line = lines.get_or_insert(to, SlowLine { count: 0, began: last.began })
    line = SlowLine { count: line.count + last.count, began: max(line.began, last.began) }
  }

  lines
}

// Forgets each change that isn't still to be made, and lets the rest be tried again.
pub fn Tries.end_round(edit self, is_wanted: fn(Text, Text) -> Bool) {
  @changes.retain(((number, to), _) => is_wanted(number, to))
  for _, edit last in @changes { last.is_this_round = false }
  @stalls = 0
}

pub fn Tries.is_empty(self) -> Bool { @changes.is_empty() }

pub fn Tries.count(self, number: Text, to: Text) -> Int { @changes.get((number, to))?.count else 0 }

// A slow failure counts against every change to the same line, since many numbers may share one.
pub fn Tries.strikes(self, number: Text, to: Text) -> Int {
  claim result >= @count(number, to)

  max(@count(number, to), @slow_lines.get(to)?.count else 0)
}

// Says whether changes are failing so slowly that numbers should go to the switchboard to wait.
pub fn Tries.is_jammed(self, switchboard: Text) -> Bool {
  @stalls >= stalls_in_jam and not @slow_lines.has(switchboard)
}

pub fn Tries.may_retry(self, number: Text, to: Text) -> Bool {
  @quiet_until is none and @changes.get((number, to))?.is_this_round != true
}

// Changes are tried again in this order. Those that are quick to fail come first. Then the slow
// lines take turns, and so do the numbers that share one.
pub fn Tries.turn(self, number: Text, to: Text) -> (MonotonicTime, MonotonicTime) {
  untried = MonotonicTime.distant_past()
  (@slow_lines.get(to)?.began else untried, @changes.get((number, to))?.began else untried)
}

// Returns each number and line whose last try was refused, and why.
pub fn Tries.refusals(self) -> List<(Text, Text, error.Error)> {
  @changes.filter_map(((number, to), last) => (number, to, try last.refusal))
}
