# Notes

## Rules that must always hold
1. A pass's capacity is its length after set-up times its link rate, in bits, however long or fast
   the pass is.
2. No pass is given more than it can carry, and no segment is split.
3. Every stored segment is in exactly one pass or in the leftover list.
4. No segment is left over that would fit in the unused capacity of a pass it could have joined,
   which is one that isn't canceled or reported, whose list isn't final, and that starts no earlier
   than the segment was recorded. That holds when I ask for the plan, even if the clock has been set
   back.
5. The plan that I'm shown covers every upload, change of priority, new pass, cancellation and
   report that was acknowledged before I asked, even after a crash.
6. However busy other missions are, mine gets its turn to be planned.
7. A final list is one that I'm given in `final_downlinks`, or in a plan that I ask for at or after
   its pass's `final_at`, by the server's clock. Every later plan has that list, in the same order,
   less what the pass's reports missed, until the pass is canceled or the clock is set back. A crash
   doesn't change that.
8. A plan that shows a pass's `reported_at` lists none of its first report's misses there, and no
   miss ever counts as sent in that pass again. What its latest report has as received is in that
   pass, and is never planned for another. Nothing joins it, even if the clock is set back.
9. A segment is never deleted, and only its priority can change. Its id, name and recording time,
   and the file that I download, are exactly as they were uploaded.
10. Only a mission's crew can see its data, and each can change only what their role allows. So only
    its engineers and leads can change a priority.
11. Nobody outside my mission can change the answer to my retry there by changing a crew, and no
    retry is done twice.

## Other rules

### Requests
- Someone outside a mission gets 404 for all of it, and a member whose role is wrong gets 403. A
  malformed request gets its 400 before either.
- A name is 1 to 200 bytes, isn't blank, and has no control characters.
- A time has to be in the years 0 to 9999, in UTC. Times and set-up times are rounded down to the
  microsecond, and a report's time to the millisecond.
- An `Idempotency-Key` is remembered for a day. After that, the same request counts as a new one.
- A retry to a mission that has since dismissed or demoted me gets its first reply, which shows only
  my own write, as it was then.

### Accounts and crews
- An account's name can't be an email address, which is any with an @ after its first character. An
  older account that has one can be demoted or dismissed, but not added to a crew.
- Accounts and missions can't be deleted.
- Each member of a crew has one role. A lead can add any account, without its consent, and only a
  lead can take it off again. A mission's last lead can't leave or be demoted.
- A download that has started runs to its end, even if its member is dismissed meanwhile.

### Segments
- A segment's size in bits is eight times its file's size, with nothing added for framing.
- An empty file is refused. A recording time may be in the future, and names needn't be unique.
- A priority that's in quotes or has an exponent is malformed.
- A change of priority doesn't count as a new upload, and the old priority isn't kept. Sending the
  one that a segment already has doesn't recompute the plan.

### Passes
- A new pass has to start in the future, end after it starts, and have a rate of at least 1 bit per
  second. If its set-up takes all of its time, it has a capacity of 0.
- A new pass's `final_at` has to be in the future, and no later than its `starts_at`. If it's null,
  or the pass was stored before there was such a field, it's the `starts_at`. Lists needn't become
  final in the order that their passes start.
- Passes may overlap, as over two ground stations, and each gets its full capacity. If the satellite
  has one transmitter, planners have to keep them apart.
- A pass can't be edited, so cancel it and enter another. It can be canceled at any time until it's
  reported, and then gets 409 `pass_reported`. A canceled pass is no longer listed.

### Reports
- A report is refused with the first of these, after 404 and 403: 409 `pass_not_over` before the
  pass's `ends_at`; 400 if `received` has an id twice, or one that was never in the final list; 409
  `already_missed` if it has one that an earlier report missed; and 409 `too_many_misses`.
- If the clock is set back by over a minute, to before a reported pass's `ends_at`, even the same
  report again gets `pass_not_over`. The earlier one stands.

### Plans
- A plan lists passes by their start, including those that are over. Of two that start together, the
  one that was entered first is listed and filled first. Only the latest plan is kept.
- A plan that's fetched while a priority is being changed, or a report made, may not cover that. Its
  lists and each `reported_at` are then from before the change, though a segment's `priority` and
  `received_in` may be from after it.
- A plan is computed again 2 s later if a list that it would change becomes final meanwhile. So in a
  mission at its quotas, lists that become final every few seconds can hold up its plan.
- A plan whose sync fails counts as on its way to disk until a later one is saved, or the server
  restarts. So a list that it would change stays out of `final_downlinks` until then.
