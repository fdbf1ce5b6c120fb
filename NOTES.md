# Notes

## Open questions
- **Which phone system is it?** The spec names none, so the worker speaks a small HTTP API of its
  own, and a real system needs an adapter. That API must refuse a change if any forwarding has
  changed since the worker read it. Rules 1 and 2 rest on that when calls are late or race.
- **Should cover have to accept?** Shifts and swaps do. Cover gets the number at once and is told
  so, since a dead battery can't wait for an answer.
- **What if the switchboard's own line is forwarded to a duty number that nobody can take?** Sending
  that number to the switchboard would make a loop, so it's left where it is, with a warning.

## Rules that must always hold
1. A call to a duty number never goes round in a loop because of a change that the worker made.
2. Nobody is given more roles at once than they're allowed, even halfway through a handover.
3. A number goes only to someone who's listed as qualified for it, or else to the switchboard.
4. Nobody gets a shift's or a swap's calls until they've accepted it, and accepting a swap after it
   was canceled changes nothing.
5. A number doesn't stay with someone who's on a break or whose handset is lost, and it falls to the
   switchboard only when no qualified person at work has room for it.
6. The timeline says where the phone system really sent each number, and says so when it doesn't
   know.
