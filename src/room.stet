// Decides which waiting swaps their people have room for.
import ./roster { Name }

// A swap that would move the role at this position in the roster. It has no giver if nobody is on
// duty.
pub data Move { role: Size, giver: Name?, taker: Name }

// `waiting` is in the roster's order. `spare` says how many more roles each giver and taker may
// hold, which is below 0 for someone who's down for too many.
pub fn moves_that_fit(take waiting: List<Move>, take spare: Map<Text, Int>) -> List<Move> {
  var made = List<Move>()
  while waiting.find_where(move => spare[move.taker] > 0) is some(index) {
    move = waiting.remove(index)
    spare[move.taker] -= 1
    if move.giver is some(giver) { spare[giver] += 1 }
    made.push(move)
  }

  made + trades_among(waiting.filter(move => spare[move.taker] == 0))
}

// Returns the rings of moves in which each person gives up a role for the one that they take.
fn trades_among(take waiting: List<Move>) -> List<Move> {
  // Each move in the chain is followed by the first one that its giver is waiting for.
  var trades = List<Move>(), chain = List<Move>()
  while waiting.first() is some(first) {
    if chain.is_empty() { chain.push(first) }
    last = chain[chain.size - 1]
    next = waiting.first_where(move => move.taker == last.giver) else {
      waiting.retain(move => move != last)
      _ = chain.pop()
      continue
    }

    if chain.find(next) is some(start) {
      ring = chain.split_off(start)
      waiting.retain(move => not ring.has(move))
      trades.append(ring)
    } else {
      chain.push(next)
    }
  }

  trades
}
