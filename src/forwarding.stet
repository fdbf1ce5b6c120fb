// The phone system's forwarding table, and where it sends a call.
import json { Json }
import ./loops { line_after, needs_one_hop_per_line, rings }

// `forwards` has every line that's forwarded, including handsets and the switchboard. The revision
// changes whenever any of them does.
pub data Table is Json { revision: Int, forwards: Map<Text, Text> }

// Returns the line that rings when `number` is dialed, or none if the call goes round in a loop or
// passes through `avoiding`.
pub fn Table.end_of(self, number: Text, avoiding: Text? = none) -> Text? {
  claim (result is not none) == rings(SpecMap.of(@forwards), number, @forwards.size, avoiding)
  claim if result is some(end) {
    end == line_after(SpecMap.of(@forwards), number, @forwards.size) and not @forwards.has(end)
  }

  // It never gives up on a call that would have rung after more hops.
  claim every hops: Int {
    if result is none and avoiding is none { not rings(SpecMap.of(@forwards), number, hops, none) }
  } by {
    needs_one_hop_per_line(SpecMap.of(@forwards), number, hops)
  }

  var line = number
  for hops in 0..=@forwards.size {
    invariant rings(SpecMap.of(@forwards), number, @forwards.size, avoiding)
      == rings(SpecMap.of(@forwards), line, @forwards.size - hops, avoiding)
    invariant line_after(SpecMap.of(@forwards), number, @forwards.size)
      == line_after(SpecMap.of(@forwards), line, @forwards.size - hops)

    if line == avoiding { return none }
    line = @forwards.get(line) else return line
  }

  none
}
