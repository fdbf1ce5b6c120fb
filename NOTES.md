# Notes

## Open questions
None.

## Rules that must always hold
1. A call to a duty number never goes round in a loop because of a change that the worker made.
2. Nobody is given more roles at once than they're allowed, even halfway through a handover.
3. A number goes only to someone who's listed as qualified for it now, or else to its role's
   fallback or the switchboard.
4. A shift or a swap takes effect only once it's accepted, and nothing that a coordinator answers
   puts anyone on duty.
5. A number doesn't stay with someone who's on a break or whose handset is lost. Unless the phone
   system refuses the change, it falls to its fallback or the switchboard only when no qualified
   person at work has room for it or is covering a less important role. It never stays at its
   fallback when a shift, a swap, an overrun or qualified cover could have it.
6. The timeline says where the phone system really sent each number, and says so when it doesn't
   know.
7. Each handset's last message about a duty number comes to agree with whether that number rings it.
8. Once a swap has begun, its shift's person is only on duty again by accepting a new question.
9. Whoever is coordinator comes to be told of every trouble that lasts, and each handset's last word
   on a trouble comes to be true, through handovers, outages and restarts.
10. No answer revives a canceled swap, whether it's a late acceptance or the coordinator's. A swap
    that's called off before its start, while the worker runs, changes nothing.
11. Alerts, even failing ones, never delay or change the forwarding.
12. A change that keeps failing never blocks one that would work, and is tried until it works.
13. An overrun never gives a number back to someone the worker took it from.

## Other rules
Handovers
- The first answer stands, unless the coordinator has a decline asked again. A question stays open
  until its shift or swap ends. A swap that's declined or ignored leaves the shift in force. While
  one runs, the shift's question is withdrawn.
- An accepted swap begins at the first moment that its person has room for it beside their accepted
  shifts and running swaps. Cover and overruns use up no room. Swaps that make room for each other
  begin together, and rivals for one place go in the roster's order. Until then the shift stays in
  force as if the swap were unanswered, with a warning. Once begun, it runs whatever room is left.
  It begins even if its person is on a break or their handset is lost.
- A shift that isn't accepted yet, or starts later, leaves room for a swap. If the swap's person
  then takes that shift, it comes first, and the swap's number goes to cover or the switchboard.
- A swap that's due only begins once the roster has been read again, or found to be broken. Until
  then, which is a moment unless the disk is slow, every other shift and break waits too.
- A swap that comes due while the worker is stopped begins at the restart, if it still stands and
  has room. If it's over by then, and would have had room, the role has to be taken back, even if it
  was canceled during the stop. So it does if a whole swap passes between two reads of the roster,
  as when the clock is put forward.
- An answer is forgotten `overrun_minutes` after its shift ends, so extending it later asks again.
- When a swap ends, the person with the shift is asked to take the role back. If it's canceled or
  deleted while it runs, or its person or start is changed, they're asked from the moment that the
  worker sees that, and nobody overruns. Canceling one that hasn't begun changes nothing.
- Moving a running swap's end asks afresh about taking the role back, even if the new end has
  passed.
- Once a swap's end has passed, deleting, canceling or correcting it doesn't undo that hand-back.
  Extending it beyond now begins it again, when there's room. Deleting a finished shift or swap does
  end its overrun.
- Changing a shift's or a swap's person or start, or a role's name, asks again. Changing an end
  doesn't, and nobody is told. Correcting a running shift's start drops its holder, with no overrun,
  until they accept again. An open question follows a person to a new handset.
- A shift that's wholly swapped away is still asked about until the swap begins.
- A swap that's canceled and put back is asked again, if the worker was running to see that.
- Someone who's down for more roles than they may hold gets their shifts before their swaps, each in
  the roster's order. The rest overrun, and then go to cover.
- An overrun runs from when its person stopped being on duty. For a swap that's late, for whatever
  reason, that's when it began. If an end is moved into the past, it runs from that end.
- With no next shift there's no overrun.
- A number that's changed by hand while the worker is trying to move it on has left its holder too,
  and no overrun brings it back. During an overrun it's still theirs, even if it has to wait at the
  switchboard on its way back.
- Someone who has lost a number may get it back as cover, and then only has it as cover.
- On a first run everyone on shift is asked.

Cover
- Cover isn't asked. It gets the number at once, and is told so.
- Cover has to be at work, which means on standby or in a shift or a swap that they've accepted.
  That includes someone on standby who declined the same role. A shift doesn't count while someone
  else has it by a swap, or until it's taken back.
- Cover keeps a role until its rostered person can have it, they can't cover any more, or a more
  important role takes them. It isn't moved back just because someone comes free.
- Someone who forwards their own handset holds no number meanwhile, with no warning.
- Roles look for cover in the roster's order. One that finds nobody with room takes the qualified
  person who's covering the least important role below it, and that role then looks in its turn.
  Nobody is taken off a shift, a swap or an overrun for this.
- A handset is lost after five more missed polls than good ones, about 10 s, and is back after five
  more good than missed. While polls fail, what was last known stands. After a start, nothing is
  moved or recorded until one succeeds, even for a break, and that one is taken at its word.

Forwarding
- A duty number that's changed by hand is changed back, even if that was done while the worker was
  stopped, or to qualified cover. To move a number, edit the roster. Cover that has a number when
  the worker first sees it keeps it.
- A number that leaves the roster, even while the worker is stopped, goes to the switchboard if it's
  still where the worker put it or first found it, and is then left alone. It stays as it is if it's
  now a handset or the switchboard, and waits with a warning while the move would make a loop. It no
  longer counts toward anyone's limit.
- Stopping the worker leaves every number as it is.
- A number waits at the switchboard while it can't go straight to its next holder, as during a
  trade.
- If the phone system refuses a handset, no other cover is tried. The number waits at the
  switchboard, with a warning, and a lesser role that gave that person up doesn't get them back
  meanwhile.
- A change that gets a 429 isn't counted as failing, unless it's also the next to get one or the
  forwarding can be read straight afterward. A restart forgets which changes have failed.
- If the switchboard is forwarded to a duty number that nobody can take, that number is left where
  it is, with a warning, since moving it would make a loop. So is a number that the switchboard
  reaches by way of a fallback. Both are exceptions to rule 5.
- Calls that arrive by way of another line don't count as roles, though the timeline names whoever
  gets them. That includes the holder of a duty number that another was forwarded to by hand.

Fallbacks
- When nobody can take a role, with or without a shift, its number is forwarded to its fallback.
  Wherever these notes send a role to the switchboard for want of a person, the fallback comes
  first. A number that's waiting on its way to a person, or has left the roster, skips it.
- Whoever the calls reach by way of a fallback needs no qualification and needn't be at work, and it
  doesn't count as a role.
- The number goes to the switchboard, with a warning, for as long as its fallback is refused by the
  phone system, is a staff handset, would send calls round in a loop, or rings someone who's on a
  break or whose handset is lost. That's also so if it was at the fallback already.
- When roles that nobody can take fall back on each other in a ring, the last to get there goes to
  the switchboard, and the others' calls follow it.
- A move from the switchboard to a fallback comes after any other change that's due. It's put off
  after a slow failure, like a change that's being tried again.
- A fallback that's the switchboard's number is the same as none.
- The timeline shows `fallback (555)` when the calls end at the role's fallback, and `Bob (202),
  fallback` when they pass through it to a staff handset, however they came to it. Bob is told `You
  have Porter (400) as its fallback.`

Messages
- People get a message when they gain or lose a number, and a reminder of theirs after a restart.
- Someone who gets a number against the plan is told so if it can't be moved at once.
- Someone whose number leaves the roster is only told that it has gone once it stops ringing them.
- Messages that hang delay other people's, and so do prompts.
- A message that seemed to fail, or was on its way at a stop, may be shown late. So if the news has
  changed since, the latest is repeated a minute after the failure or the restart.
- Rules 7 and 9 assume that a message is shown within a minute or never. They can also fail if the
  worker crashes while the disk is failing.

Alerts
- The coordinator is the staff handset that the `coordinator` role's number is forwarded straight
  to, or else the switchboard's number, even if that role is at its fallback.
- There are six troubles:
  - A role has a shift, accepted or not, or a running swap, but its number isn't forwarded straight
    to a staff handset. That includes one that's at its fallback.
  - A question was declined, for as long as it would have stayed open.
  - A question is unanswered, and its start has come. That includes one about a swap whose answer
    is waiting for the roster to be mended.
  - An accepted swap is waiting for room.
  - Someone is on duty and not on a break, but their handset is lost. Cover and overruns don't
    count as being on duty.
  - The roster file is refused or can't be read. The last good one names the coordinator.
- A handover that the phone system won't make is no trouble while the number is with a staff
  handset, and nor is a poll that fails. They're only in the log.
- A decline is alerted at once. The others are alerted once they've lasted a minute without a pause,
  counted afresh after a restart. An alert that was open before a restart is still open after it.
- Troubles are looked for every few seconds, so a shorter pause may go unnoticed. While the phone
  system can't be read, what was last known stands. After a start, nothing is alerted or cleared
  until the handsets and the forwarding have been read.
- Whoever is coordinator gets each open alert once. When a trouble ends, everyone who was alerted,
  or may have been by a message that seemed to fail, is told that it's cleared. The log has both.
- A message that fails is tried again while it's still true, even to someone who has handed over.
  After a restart, everyone who had an alert that's still open gets it again.
- A trouble is known by its words. So renaming or renumbering a role clears its troubles, and they
  begin again in the new words.
- Without a `coordinator` nobody is alerted. If it's taken out of the roster, those who have had an
  alert are still told when that trouble ends.

Asking again
- A decline also puts a prompt on the coordinator's handset. Accepting it clears the decline and
  asks that person afresh, and a second decline is a new trouble. Declining it leaves the decline
  and its alert standing, and it isn't offered again, even to the next coordinator or after a
  restart.
- While it's unanswered it moves with the coordinator, and it's withdrawn when the trouble ends or
  the roster names no coordinator. An answer that the worker only reads after that changes nothing.
- If it's about a swap, accepting it waits while the roster is broken.

Files
- A roster is refused whole if it has an unknown field, a name or a number that's used twice, a
  `coordinator` that isn't a role's name, a `fallback` that isn't a string of digits (even null), an
  unqualified person on a shift or a swap that hasn't ended, or two shifts or two live swaps that
  overlap in one role, past or not. One that has ended may name anyone, even someone who has left. A
  fallback doesn't count as a use of its number.
- The worker won't start on such a roster, and so alerts nobody. If it's running, it warns and keeps
  the last good one, and answers about swaps wait until the file is mended.
- A disk that's failing, slow or hung stops no handover. If the worker then crashes, it asks unsaved
  questions again, and forgets that a swap began if that wasn't saved. It may then choose other
  cover, or undo a change of its own as if it were by hand, which can break rule 13.
- A roster that takes over 5 s to read counts as broken, and is tried again 30 s later.
- The worker won't start unless it can sync and lock STATE.
- The worker starts, with a warning, if STATE/placements.json, told.json or alerts.json is damaged.
  Without the first, a number that left the roster while it was stopped stays as it is. Without the
  last, a trouble that ended while it was stopped isn't cleared.
- The timeline shows "unknown" while the worker was stopped or couldn't read the forwarding for over
  30 s, and "unplanned" for a person who had a number against the plan. It may be a minute behind.
  A change is dated from when it was first read back. If the clock is put back, a time that came
  twice has a row for each.
- If timeline.jsonl is moved away while the worker runs, the new one has nothing for a number until
  that next changes or the worker restarts. If the old one is then put back, it doesn't show what it
  missed.
