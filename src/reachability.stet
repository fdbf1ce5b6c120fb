// Smooths the phone system's reports, so that a ride in a lift doesn't cost anyone their role.

// A handset gains a point for each poll that finds it, and loses one for each that doesn't. It's
// lost at 0, and back at this score.
const full_score = 5

pub type Reachability { scores: Map<Text, Int>, pub readonly reachable: Set<Text> }

// The first poll is taken at its word, so that a restart doesn't move every number.
pub fn Reachability.new(found: Set<Text>) -> Reachability {
  Reachability { scores: Map.of(found.keys(), handset => (handset, full_score)), reachable: found }
}

pub fn Reachability.add_poll(edit self, found: Set<Text>) {
  for handset in found { _ = @scores.get_or_insert(handset, 0) }
  for handset, edit score in @scores {
    score = if found.has(handset) { min(score + 1, full_score) } else { score - 1 }
    if score == full_score { @reachable.add(handset) }
    if score == 0 { @reachable.swap_remove(handset) }
  }

  @scores.retain((_, score) => score > 0)
}
