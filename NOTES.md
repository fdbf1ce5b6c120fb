# Notes

## Open questions
None.

## Rules that must always hold
1. A call to a duty number never goes round in a loop because of a change that the worker made.
2. Nobody is given more roles at once than they're allowed, even halfway through a handover.
3. A number goes only to someone who's listed as qualified for it now, or else to its role's
   fallback or the switchboard.
4. A shift or a swap takes effect only once it's accepted, and nothing that a coordinator answers
   puts anyone on duty.
5. A number doesn't stay with someone who's on a break or whose handset is lost. Unless the phone
   system refuses the change, it falls to its fallback or the switchboard only when no qualified
   person at work has room for it or is covering a less important role. It never stays at its
   fallback when a shift, a swap, an overrun or qualified cover could have it.
6. The timeline says where the phone system really sent each number, and says so when it doesn't
   know.
7. Each handset's last message about a duty number comes to agree with whether that number rings it.
8. Once a swap has begun, its shift's person is only on duty again by accepting a new question.
9. Whoever is coordinator comes to be told of every trouble that lasts, and each handset's last word
   on a trouble comes to be true, through handovers, outages and restarts.
10. No answer revives a canceled swap, whether it's a late acceptance or the coordinator's. A swap
    that's called off before its start, while the worker runs, changes nothing.
11. Alerts, even failing ones, never delay or change the forwarding.
12. A change that keeps failing never blocks one that would work, and is tried until it works.
13. An overrun never gives a number back to someone the worker took it from.

They have these exceptions:
- Rule 5: a number is left where it is, with a warning, while sending it to the switchboard would
  make a loop. That's when the switchboard is forwarded to it, or reaches it by way of a fallback.
- Rules 7 and 9 assume that a message is shown within a minute or never. They can also fail if the
  worker crashes while the disk is failing.
- Rule 10: if a whole swap passes between two reads of the roster, as when the clock is put forward,
  it counts as one that passed during a stop.
- Rule 13 can fail if the worker crashes while the disk is failing, as it may then undo a change of
  its own as if it were by hand.

## Other rules
These are the ones that SPEC.md and README.md don't give.

Handovers
- The first answer stands, unless the coordinator has a decline asked again. A question stays open
  until its shift or swap ends. A swap that's declined or ignored leaves the shift in force. While
  one runs, the shift's question is withdrawn.
- An accepted swap begins at the first moment that its person has room for it beside their accepted
  shifts and running swaps. Cover and overruns use up no room. Swaps that make room for each other
  begin together, and rivals for one place go in the roster's order. Until then the shift stays in
  force as if the swap were unanswered, with a warning. Once begun, it runs whatever room is left.
  It begins even if its person is on a break or their handset is lost.
- A shift that isn't accepted yet, or starts later, leaves room for a swap. If the swap's person
  then takes that shift, it comes first, and the swap's number goes to cover or the switchboard.
- A swap that's due only begins once the roster has been read again, or found to be broken. Until
  then, which is a moment unless the disk is slow, every other shift and break waits too.
- A swap that comes due while the worker is stopped begins at the restart, if it still stands and
  has room. If it's over by then, and would have had room, the role has to be taken back.
- An answer is forgotten `overrun_minutes` after its shift ends, so extending it later asks again.
- When a swap ends, the person with the shift is asked to take the role back. If it's canceled or
  deleted while it runs, or its person or start is changed, they're asked from the moment that the
  worker sees that, and nobody overruns. Canceling one that's still waiting for room or for an
  answer changes nothing.
- Moving a running swap's end asks afresh about taking the role back, even if the new end has
  passed.
- Once a swap's end has passed, deleting, canceling or correcting it doesn't undo that hand-back.
  Extending it beyond now begins it again, when there's room. Deleting a finished shift or swap does
  end its overrun.
- Changing a shift's or a swap's person or start, or a role's name, asks again. Changing an end
  doesn't, and nobody is told. An open question follows a person to a new handset.
- A shift that's wholly swapped away is still asked about until the swap begins.
- A swap that's canceled and put back is asked again, if the worker was running to see that.
- Someone who's down for more roles than they may hold gets their shifts before their swaps, each in
  the roster's order. The rest overrun, and then go to cover.
- An overrun runs from when its person stopped being on duty. For a swap that's late, for whatever
  reason, that's when it began. If an end is moved into the past, it runs from that end.
- With no next shift there's no overrun.
- A number that's changed by hand while the worker is trying to move it on has left its holder too,
  and no overrun brings it back. During an overrun it's still theirs, even if it has to wait at the
  switchboard on its way back.
- Someone who has lost a number may get it back as cover, and then only has it as cover.

Cover
- Cover isn't asked. It gets the number at once.
- Cover has to be at work, which means on standby or in a shift or a swap that they've accepted.
  That includes someone on standby who declined the same role. A shift doesn't count while someone
  else has it by a swap, or until it's taken back.
- Cover keeps a role until its rostered person can have it, they can't cover any more, or a more
  important role takes them. It isn't moved back just because someone comes free.
- Someone who forwards their own handset holds no number meanwhile, with no warning.
- Roles look for cover in the roster's order. One that finds nobody with room takes the qualified
  person who's covering the least important role below it, and that role then looks in its turn.
  Nobody is taken off a shift, a swap or an overrun for this.
- A handset is lost after five more missed polls than good ones, and is back after five more good
  than missed. After a start, nothing is recorded until a poll succeeds, and that one is taken at
  its word.

Forwarding
- A duty number that's changed by hand is changed back, even if that was done while the worker was
  stopped, or to qualified cover. To move a number, edit the roster. Cover that has a number when
  the worker first sees it keeps it.
- A number that leaves the roster, even while the worker is stopped, goes to the switchboard if it's
  still where the worker put it or first found it, and is then left alone. It stays as it is if it's
  now a handset or the switchboard, and waits with a warning while the move would make a loop. It no
  longer counts toward anyone's limit.
- Stopping the worker leaves every number as it is.
- A number waits at the switchboard while it can't go straight to its next holder, as during a
  trade.
- If the phone system refuses a handset, no other cover is tried. The number waits at the
  switchboard, with a warning, and a lesser role that gave that person up doesn't get them back
  meanwhile.
- A change that gets a 429 isn't counted as failing, unless it's also the next to get one or the
  forwarding can be read straight afterward. A restart forgets which changes have failed.
- Calls that arrive by way of another line don't count as roles, though the timeline names whoever
  gets them. That includes the holder of a duty number that another was forwarded to by hand.

Fallbacks
- A role goes to its fallback whenever nobody can take it, with or without a shift. So wherever
  these notes send one to the switchboard for want of a person, the fallback comes first. A number
  that's waiting on its way to a person, or has left the roster, skips it.
- When roles that nobody can take fall back on each other in a ring, the last to get there goes to
  the switchboard, and the others' calls follow it.
- A move from the switchboard to a fallback comes after any other change that's due. It's put off
  after a slow failure, like a change that's being tried again.
- A fallback that's the switchboard's number is the same as none.

Messages
- People get a message when they gain or lose a number, and a reminder of theirs after a restart.
- Someone who gets a number against the plan is told so if it can't be moved at once.
- Someone whose number leaves the roster is only told that it has gone once it stops ringing them.
- A message that seemed to fail, or was on its way at a stop, may be shown late. So if the news has
  changed since, the latest is repeated a minute after the failure or the restart.

Alerts
- A role that nobody has is a trouble even if its shift hasn't been accepted.
- A decline is a trouble for as long as its question would have stayed open.
- A question about a swap counts as unanswered while its answer waits for the roster to be mended.
- A lost handset is no trouble if its owner only has a number as cover or by an overrun.
- While the roster can't be used, the last good one names the coordinator.
- A trouble's minute starts again after a pause or a restart. An alert that was open before a
  restart is still open after it.
- Troubles are looked for every few seconds, so a shorter pause may go unnoticed. While the phone
  system can't be read, what was last known stands. After a start, nothing is alerted or cleared
  until the handsets and the forwarding have been read.
- Whoever is coordinator gets each open alert once. Its clearing also goes to anyone who may have
  had it by a message that seemed to fail.
- A message that fails is tried again while it's still true, even to someone who has handed over.
  After a restart, everyone who had an alert that's still open gets it again.
- A trouble is known by its words. So renaming or renumbering a role clears its troubles, and they
  begin again in the new words.
- If `coordinator` is taken out of the roster, those who have had an alert are still told when that
  trouble ends.

Asking again
- Accepting the prompt to ask again clears the decline, and a second decline is a new trouble.
  Declining the prompt leaves the decline and its alert standing, and it isn't offered again, even
  to the next coordinator or after a restart.
- While it's unanswered it moves with the coordinator, and it's withdrawn when the trouble ends or
  the roster names no coordinator. An answer that the worker only reads after that changes nothing.
- If it's about a swap, accepting it waits while the roster is broken.

Files
- A roster is refused whole if it has an unknown field, a name or a number that's used twice, a
  `coordinator` that isn't a role's name, a `fallback` that isn't a string of digits (even null), an
  unqualified person on a shift or a swap that hasn't ended, or two shifts or two live swaps that
  overlap in one role, past or not. One that has ended may name anyone, even someone who has left. A
  fallback doesn't count as a use of its number.
- The worker won't start on such a roster, and so alerts nobody. If it's running, it warns and keeps
  the last good one, and answers about swaps wait until the file is mended.
- A disk that's failing, slow or hung stops no handover. If the worker then crashes, it asks unsaved
  questions again, forgets that a swap began if that wasn't saved, and may choose other cover.
- A roster that takes over 5 s to read counts as broken, and is tried again 30 s later.
- The worker won't start unless it can sync and lock STATE.
- The worker starts, with a warning, if STATE/placements.json, told.json or alerts.json is damaged.
  Without the first, a number that left the roster while it was stopped stays as it is. Without the
  last, a trouble that ended while it was stopped isn't cleared.
- The timeline shows "unknown" while the worker was stopped or couldn't read the forwarding for over
  30 s, and "unplanned" for a person who had a number against the plan. It may be a minute behind.
  A change is dated from when it was first read back. If the clock is put back, a time that came
  twice has a row for each.
- If timeline.jsonl is moved away while the worker runs, the new one has nothing for a number until
  that next changes or the worker restarts.
