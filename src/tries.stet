// The rules for trying a change of forwarding again, so that one that keeps failing gives way to
// the others. A change has failed if the next reading doesn't show it, whatever its reply was. A
// round is the forwarder's: it makes changes until none is left to try, and then rests.
import error

// A failure is slow if it takes this long to get the next reading, for whatever reason.
const slow = 1s

// After a slow failure nothing is tried again for as long as that took, so that the other jobs get
// their calls through. But it may have taken as long as an outage did.
const longest_quiet = 15s

// This many slow failures in one round are a jam. That's more than one change makes by itself.
const stalls_in_jam = 3

// A duty number, and the line that it's to be forwarded to.
type Change = (Text, Text)

type Outcome =
  | unread  // The forwarding hasn't been read since.
  | quick
  | slow
  | excused  // It was slow, but only because it ran into a limit on calls.

// The last try of one change.
data Try {
  earlier_failures: Size,
  began: MonotonicTime,
  refusal: error.Error?,
  outcome: Outcome = :unread,
  is_this_round: Bool = true,
}

// A try counts as a failure until the change is seen to have lasted.
fn Try.failures(self) -> Int {
  @earlier_failures + if @outcome is :excused { 0 } else { 1 }
}

// The failures of all the changes to one line that are slow to fail, and when the last one began.
data SlowLine { failures: Int, began: MonotonicTime }

// This outlives a round, since a failing change may also fail the reading that follows it.
pub type Tries {
  changes: Map<Change, Try> = Map(),
  slow_lines: Map<Text, SlowLine> = Map(),
  quiet_until: MonotonicTime? = none,
  last_excused: Change? = none,
  stalls: Int = 0,  // The slow failures in this round.
}

pub fn Tries.new() -> Tries { Tries {} }

pub fn Tries.add(
  edit self,
  number: Text,
  to: Text,
  began: MonotonicTime,
  take refusal: error.Error? = none,
) {
  @changes[(number, to)] = Try { earlier_failures: Size(@failures(number, to)), began, refusal }
}

// Learns what became of the tries, from a reading of the forwarding that has just come.
pub fn Tries.read_back(edit self, forwards: Map<Text, Text>, now: MonotonicTime) {
  @forget_what_worked(forwards, now)
  if @quiet_until is some(end) and end <= now { @quiet_until = none }
  unread =
    @changes.filter_map((change, last) => if last.outcome is :unread { change } else { none })
  for change in unread { @judge(change, now) }
  @slow_lines = slow_lines_in(@changes)
}

// A change that has worked is kept for a moment, in case something undoes it every time.
fn Tries.forget_what_worked(edit self, forwards: Map<Text, Text>, now: MonotonicTime) {
  @changes.retain(((number, to), last) => forwards.get(number) != to or now - last.began < slow)
}

fn Tries.judge(edit self, change: Change, now: MonotonicTime) {
  took = now - @changes[change].began
  outcome = @outcome_of(change, took)
  @changes[change].outcome = outcome
  if outcome is not :quick { @quiet_until = now + min(took, longest_quiet) }
  if outcome is :slow { @stalls += 1 }
  if outcome is :excused { @last_excused = change }
}

// A change that runs into a limit on calls isn't to blame, unless it's the next to do so too.
fn Tries.outcome_of(self, change: Change, took: Duration) -> Outcome {
  if took < slow { return :quick }
  is_over_limit = @changes[change].refusal?.code == "429"
  if is_over_limit and @last_excused != change { :excused } else { :slow }
}

fn slow_lines_in(changes: Map<Change, Try>) -> Map<Text, SlowLine> {
  var lines = Map<Text, SlowLine>()
  for (_, to), last in changes {
    if last.outcome is :unread | :quick { continue }
    edit line = lines.get_or_insert(to, SlowLine { failures: 0, began: last.began })
    line = SlowLine {
      failures: line.failures + last.failures(),
      began: max(line.began, last.began),
    }
  }

  lines
}

// Forgets each change that isn't still to be made, and lets the rest be tried again.
pub fn Tries.end_round(edit self, is_wanted: fn(Text, Text) -> Bool) {
  @changes.retain(((number, to), _) => is_wanted(number, to))
  for _, edit last in @changes { last.is_this_round = false }
  @stalls = 0
}

pub fn Tries.is_empty(self) -> Bool { @changes.is_empty() }

// Returns each number and line whose last try was refused, and why.
pub fn Tries.refusals(self) -> List<(Text, Text, error.Error)> {
  @changes.filter_map(((number, to), last) => (number, to, try last.refusal))
}

// ## What may be tried now

// Every change at one stage is made before any at the next.
pub type Stage =
  | early_parking  // In a jam the numbers leave their last holders first, however long tries take.
  | first_try
  | second_try
  | parking  // A number that can't get to its target waits at the switchboard.
  | retry    // What keeps failing is tried once in a round, unless there's a quiet spell.

pub fn Tries.skips(self, stage: Stage, switchboard: Text) -> Bool {
  match stage {
    :early_parking => not @is_jammed(switchboard)
    :second_try => @is_jammed(switchboard)
    :first_try | :parking | :retry => false
  }
}

pub fn Tries.allows(self, stage: Stage, number: Text, to: Text) -> Bool {
  match stage {
    :first_try => @strikes(number, to) == 0
    :second_try => @strikes(number, to) == 1
    // Each number gets one try at the switchboard, whatever became of the others'.
    :early_parking | :parking => @failures(number, to) == 0
    :retry => @may_retry(number, to)
  }
}

// Changes are tried again in this order. Those that are quick to fail come first. Then the slow
// lines take turns, and so do the numbers that share one.
pub fn Tries.turn(self, number: Text, to: Text) -> (MonotonicTime, MonotonicTime) {
  untried = MonotonicTime.distant_past()
  (@slow_lines.get(to)?.began else untried, @changes.get((number, to))?.began else untried)
}

// ## What those go by
// These are only public for the claims in steps.stet, which mustn't take the stages on trust.

pub fn Tries.failures(self, number: Text, to: Text) -> Int {
  @changes.get((number, to))?.failures() else 0
}

// A slow failure counts against every change to the same line, since many numbers may share one.
pub fn Tries.strikes(self, number: Text, to: Text) -> Int {
  claim result >= @failures(number, to)

  max(@failures(number, to), @slow_lines.get(to)?.failures else 0)
}

// Says whether changes are failing so slowly that numbers should go to the switchboard to wait.
pub fn Tries.is_jammed(self, switchboard: Text) -> Bool {
  @stalls >= stalls_in_jam and not @slow_lines.has(switchboard)
}

pub fn Tries.may_retry(self, number: Text, to: Text) -> Bool {
  @quiet_until is none and @changes.get((number, to))?.is_this_round != true
}
