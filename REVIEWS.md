# Reviews
The five bugs below have since been fixed. The owner has settled the other cases as they work, and
NOTES.md has them.

## 2027-01-07, at 9f24d38
I ran the built worker against a stand-in phone system that could refuse calls or hang on them.

These went as the rules say:
- 60 random runs of 26 steps each, with five roles, chains and rings of fallbacks, refusals, changes
  by hand, breaks, roster edits, stops and kills. No change made a loop or overloaded anyone, and
  every number came to rest where it should.
- Alerts and asking again, with the coordinator's role at its fallback and a kill halfway.
- A roster that's cut short, deleted, replaced or reached by a link that moves. Damaged state files,
  a STATE that's removed, and a second worker. Odd names, and odd values for `fallback`.
- 200 roles and 2,000 staff with 90 days of shifts and swaps, asking a day ahead. Every shift was
  taken in 12 s.

### Bugs
In both, the switchboard is 100, and each `PUT /forwards/…` with `"to": "555"` hangs past the
worker's 5 s limit and changes nothing. Every other call works at once.

1. **A shared fallback that hangs leaves numbers with people who have gone home, and holds up other
   handovers, for minutes.**
   - Input: twelve roles (400 to 411) have the fallback 555, and their accepted shifts end together
     with nobody to follow. A thirteenth (499), listed last, has no fallback. At that same moment it
     passes from one accepted shift to the next.
   - Right: within seconds, 499 rings its new holder, and the twelve ring 100 with a warning. The
     ticket lets roles share a fallback, and has the switchboard used "for as long as a fallback
     can't be". With one such role, that took 10 s.
   - Seen: 499 moved after 61 s. All twelve rang their old holders for 121 s, and the log had no
     warning until then. That's 10 s for each role, which would be over half an hour for 200.
2. **While fallbacks hang, an unrelated number can stay on a lost handset.**
   - Input: Cardiac (499) is listed first, and has no fallback or cover. Ann (201) is on duty. Forty
     other roles have nobody and the fallback 555, and are already at 100. Ann's handset goes off,
     on, off, on and off, 20 s apart.
   - Right: 499 goes to 100 about 10 s after each loss, by rule 5 in NOTES.md. The phone system
     would have taken that change.
   - Seen: it did the first two times. The third time it rang the dead handset for 118 s. Until the
     last 2 s there was no warning about it, and its last entry was still `Ann (201), shift`.

### For the owner to decide
I saw each of these. They follow the notes, or the notes leave them open, but they could hurt.

- **A fallback can pin a number to someone on a break.** The switchboard is forwarded to 402, which
  has nobody and falls back on Ann's 400. When her break starts with no cover, sending either number
  to the switchboard would make a loop. So both, and the switchboard, go on ringing her. The log
  warns, but there's no alert. NOTES.md excepts only 402 from rule 5, and not 400.
- **A handover that the phone system won't make brings no alert.** With every change of forwarding
  failing, 400 stayed with Ann after her shift, though Bob had accepted the next. The log warns, but
  it's none of the six troubles, so the coordinator hears nothing.
- **A fallback may ring someone who isn't at work.** Desk 555 was forwarded to Bob, who had no shift
  or standby and `"max_roles": 0`. He got the calls, as his handset was on. Cover has to be at work
  because such a handset may be lying in its charger.
- **A swap that never ran can take a role from its shift's person.** Bob accepted a swap, the worker
  was stopped, and the swap was canceled before its start. At a restart after its end, 400 left Ann
  for the switchboard, and she was asked to take it back. NOTES.md says both that canceling a swap
  that hasn't begun changes nothing, and that one that's over by the restart is handed back.
- **Prompts that hang hold up other people's.** With 40 hanging, the next was shown 25 s late.

## 2027-01-07, second review, at 0177c08
I ran the built worker against a stand-in phone system, and looked where the first review didn't. I
didn't try its two bugs again, and the code hasn't changed since.

These went as the rules say:
- Times in the years 0 and 9999, across a restart. Odd spellings of times, a byte-order mark,
  repeated fields, and odd values for `max_roles`.
- A good and a bad `TZ`, a `PHONES_URL` with a path, and a limit on calls with nothing refused.
- A timeline that can't grow for a while, which lost and repeated nothing. Two years of timeline
  (200 MB) were searched in 0.4 s.
- 200 roles with 15 months of shifts and swaps at staggered times (40 MB), asking a day ahead. Every
  role was taken in 15 s, and a lost handset gave up its number in 10 to 12 s.

### Bugs
The switchboard is 100.

1. **One change that keeps failing can stop all forwarding, with no end and no alert.** It needs no
   fallback, only a phone system that also fails the call that comes just after that change.
   - Input: Porter (400) passes from Ann (201) to Bob (202), who has accepted. Cardiac (401) is
     listed next, and its holder Cy (203) starts a break 25 s later, with no cover. Dee is
     coordinator. The phone system answers one call at a time, and takes 12 s to fail each
     `PUT /forwards/400` with `"to": "202"`. It takes any other change at once.
   - Right: 400 waits at 100, as NOTES.md says for a refused handset, and 401 goes to 100 by rule 5.
     Dee is alerted to both. All that happened when the same slow failure held up no other call.
   - Seen: neither had moved when I stopped the worker, 225 s after the handover. Dee got nothing.
     The log warned about 400 and about failed reads, and never about 401.
   - Nor did either move in 315 s when that change failed at once, and every call in the next 0.3 s
     got a 503.
   - Nor did any of 16 numbers in 200 s, with a limit of 20 calls a second (429 beyond it), when 15
     changed shift together and the first ten's new handsets were refused. With five refused, the
     rest moved, but those five stayed with the people whose shifts had ended.
   - On a first run, with the 12 s failure on Porter's fallback instead, no number was forwarded at
     all in 330 s.
2. **A number goes back from the switchboard to someone whose shift is over, ahead of cover.**
   - Input: Porter (400) passes from Ann to Bob, who has accepted, but the phone system refuses 202.
     So 400 goes to 100, and Ann is told `You no longer have Porter (400).` She isn't on standby,
     and her handset stays on. Cy is qualified, free and on standby. Bob starts a break 30 s later.
   - Right: Cy covers, as he did when 202 wasn't refused. README.md says that a role otherwise goes
     only to cover that's at work, or is left "with the person who has it". Ann is neither.
   - Seen: 400 went from 100 to 201, and the timeline showed `Ann (201), overrun`. She was told that
     she had it again, and the warnings were cleared.
3. **Canceling a swap just before its start takes the role from the shift's person.** The window is
   only about 2 s.
   - Input: Ann is on duty for 400, with no cover. Bob has accepted a swap. The roster is saved with
     it canceled 1.5 s before its start.
   - Right: Ann keeps 400, since "canceling one that hasn't begun changes nothing". She did when it
     was canceled 3 s before.
   - Seen: 400 never rang Bob. It went to 100 with no overrun, and Ann was asked to take it back.

### For the owner to decide
I saw each of these. They follow the notes, or the notes leave them open, but they could hurt.

- **A failing `GET /handsets` brings no alert of its own.** After a restart with only that call
  failing, 400 stayed with Ann though Bob had accepted the next shift, and the coordinator heard
  nothing. Without the restart, Bob switched on and accepted, but still counted as lost, so 400 went
  to the switchboard.
- **A swap begins even if its person's handset is lost.** With no overrun or cover, 400 went to the
  switchboard, though Ann was on shift and reachable.
- **Correcting a running shift's start drops its holder at once.** Moving it a minute earlier sent
  400 to the switchboard, with no overrun, while Ann was asked again.
- **Someone can be held to a swap far longer than they agreed to.** The prompt gives no end. Bob's
  was extended to a week while it ran, and he was neither asked nor told.
- **A shift that's wholly swapped away is still asked about.** Bob had accepted the swap, so Ann
  declined, and the coordinator got an alert and the prompt to ask her again.
- **Forwarding your own handset takes you off duty, with no warning or alert** if there's cover.
- **Messages that hang delay other people's.** With 40 hanging, Bob had Cardiac as cover for 41 s
  before he was told.
- **A timeline that's moved away and put back names the wrong person.** 400 passed from Ann to Bob
  in between. `timeline` then gave Ann all of Bob's time, with no gap or warning.
