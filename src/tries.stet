// Remembers which changes of forwarding have been tried, so that those that keep failing give way
// to the others. A change has failed if the next reading doesn't show it, whatever its reply was.

// A change is tried this often before its number is sent to the switchboard instead.
pub const max_tries = 2

// A failure is slow if it takes this long to get the next reading, for whatever reason.
const slow = 1s

// After a slow failure nothing is tried again for as long as that took, so that the other jobs get
// their calls through. But it may have taken as long as an outage did.
const longest_quiet = 15s

type Outcome = unread | quick | slow

// How often one change has been tried, and how that went the last time.
data Try {
  count: Int,
  began: MonotonicTime,
  problem: LogLine?,
  outcome: Outcome = :unread,
  is_this_round: Bool = true,
}

// This outlives a round, since a failing change may also fail the reading that follows it.
pub type Tries { changes: Map<(Text, Text), Try> = Map(), quiet_until: MonotonicTime? = none }

pub fn Tries.new() -> Tries { Tries {} }

pub fn Tries.add(
  edit self,
  number: Text,
  to: Text,
  began: MonotonicTime,
  take problem: LogLine? = none,
) {
  @changes[(number, to)] = Try { count: @count(number, to) + 1, began, problem }
}

pub fn Tries.read_back(edit self, forwards: Map<Text, Text>, now: MonotonicTime) {
  // A change that has worked is kept for a moment, in case something undoes it every time.
  @changes.retain(((number, to), last) => forwards.get(number) != to or now - last.began < slow)
  if @quiet_until is some(end) and end <= now { @quiet_until = none }

  for _, edit last in @changes {
    if last.outcome is not :unread { continue }
    took = now - last.began
    last.outcome = if took < slow { :quick } else { :slow }
    if last.outcome is :slow { @quiet_until = now + min(took, longest_quiet) }
  }
}

// Forgets each change that isn't still to be made, and lets the rest be tried again.
pub fn Tries.end_round(edit self, is_wanted: fn(Text, Text) -> Bool) {
  @changes.retain(((number, to), _) => is_wanted(number, to))
  for _, edit last in @changes { last.is_this_round = false }
}

pub fn Tries.is_empty(self) -> Bool { @changes.is_empty() }

pub fn Tries.count(self, number: Text, to: Text) -> Int { @changes.get((number, to))?.count else 0 }

pub fn Tries.may_retry(self, number: Text, to: Text) -> Bool {
  @quiet_until is none and @changes.get((number, to))?.is_this_round != true
}

// Changes are tried again in this order: those that are quick to fail, and then the slow ones, each
// by how long it has waited.
pub fn Tries.turn(self, number: Text, to: Text) -> (Bool, MonotonicTime) {
  last = @changes.get((number, to)) else return (false, MonotonicTime.distant_past())
  (last.outcome is :slow, last.began)
}

pub fn Tries.problems(self) -> List<LogLine> { @changes.filter_map((_, last) => last.problem) }
