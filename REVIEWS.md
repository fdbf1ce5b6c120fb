# Reviews

## 2027-01-07, at 9f24d38
I ran the built worker against a stand-in phone system that could refuse calls or hang on them.

These went as the rules say:
- 60 random runs of 26 steps each, with five roles, chains and rings of fallbacks, refusals, changes
  by hand, breaks, roster edits, stops and kills. No change made a loop or overloaded anyone, and
  every number came to rest where it should.
- Alerts and asking again, with the coordinator's role at its fallback and a kill halfway.
- A roster that's cut short, deleted, replaced or reached by a link that moves. Damaged state files,
  a STATE that's removed, and a second worker. Odd names, and odd values for `fallback`.
- 200 roles and 2,000 staff with 90 days of shifts and swaps, asking a day ahead. Every shift was
  taken in 12 s.

### Bugs
In both, the switchboard is 100, and each `PUT /forwards/…` with `"to": "555"` hangs past the
worker's 5 s limit and changes nothing. Every other call works at once.

1. **A shared fallback that hangs leaves numbers with people who have gone home, and holds up other
   handovers, for minutes.**
   - Input: twelve roles (400 to 411) have the fallback 555, and their accepted shifts end together
     with nobody to follow. A thirteenth (499), listed last, has no fallback. At that same moment it
     passes from one accepted shift to the next.
   - Right: within seconds, 499 rings its new holder, and the twelve ring 100 with a warning. The
     ticket lets roles share a fallback, and has the switchboard used "for as long as a fallback
     can't be". With one such role, that took 10 s.
   - Seen: 499 moved after 61 s. All twelve rang their old holders for 121 s, and the log had no
     warning until then. That's 10 s for each role, which would be over half an hour for 200.
2. **While fallbacks hang, an unrelated number can stay on a lost handset.**
   - Input: Cardiac (499) is listed first, and has no fallback or cover. Ann (201) is on duty. Forty
     other roles have nobody and the fallback 555, and are already at 100. Ann's handset goes off,
     on, off, on and off, 20 s apart.
   - Right: 499 goes to 100 about 10 s after each loss, by rule 5 in NOTES.md. The phone system
     would have taken that change.
   - Seen: it did the first two times. The third time it rang the dead handset for 118 s. Until the
     last 2 s there was no warning about it, and its last entry was still `Ann (201), shift`.

### For the owner to decide
I saw each of these. They follow the notes, or the notes leave them open, but they could hurt.

- **A fallback can pin a number to someone on a break.** The switchboard is forwarded to 402, which
  has nobody and falls back on Ann's 400. When her break starts with no cover, sending either number
  to the switchboard would make a loop. So both, and the switchboard, go on ringing her. The log
  warns, but there's no alert. NOTES.md excepts only 402 from rule 5, and not 400.
- **A handover that the phone system won't make brings no alert.** With every change of forwarding
  failing, 400 stayed with Ann after her shift, though Bob had accepted the next. The log warns, but
  it's none of the six troubles, so the coordinator hears nothing.
- **A fallback may ring someone who isn't at work.** Desk 555 was forwarded to Bob, who had no shift
  or standby and `"max_roles": 0`. He got the calls, as his handset was on. Cover has to be at work
  because such a handset may be lying in its charger.
- **A swap that never ran can take a role from its shift's person.** Bob accepted a swap, the worker
  was stopped, and the swap was canceled before its start. At a restart after its end, 400 left Ann
  for the switchboard, and she was asked to take it back. NOTES.md says both that canceling a swap
  that hasn't begun changes nothing, and that one that's over by the restart is handed back.
- **Prompts that hang hold up other people's.** With 40 hanging, the next was shown 25 s late.
