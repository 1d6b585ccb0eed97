# Notes

## Rules that must always hold
1. A pass's capacity is its length after set-up times its link rate, in bits, however long or fast
   the pass is.
2. No pass is given more than it can carry, and no segment is split.
3. Every stored segment is in exactly one pass or in the leftover list.
4. No segment is left over that would fit in the unused capacity of a pass it could have joined,
   which is one that isn't canceled or reported, whose list isn't final, and that starts no earlier
   than the segment was recorded. That holds when I ask for the plan, even if the clock has been set
   back.
5. The plan that I'm shown covers every upload, change of priority, new pass, cancellation and
   report that was acknowledged before I asked, even after a crash.
6. The file that I download is exactly the one that was uploaded.
7. Only a mission's crew can see its data, and each can change only what their role allows.
8. If I ask for the plan at or after a pass's `final_at`, by the server's clock, the list that I get
   for it is the one that every later plan has, in the same order, less what that pass's reports
   missed, until the pass is canceled or the clock is set back. A crash doesn't change that.
9. However busy other missions are, mine gets its turn to be planned.
10. A segment that a pass's latest report has as received is in that pass, and is never planned for
    another. One that a report missed never counts as sent in that pass again.
11. Nothing ever joins a reported pass, even if the server's clock is set back.
12. In any one plan, a pass with a `reported_at` lists no segment that its first report missed.
13. Only a segment's priority can ever change, and only an engineer or a lead of its mission can
    change it. Its id, name, recording time and file stay exactly as they were uploaded.
14. A list that I'm given in `final_downlinks` is the one that every later plan has, in the same
    order, less its misses, until its pass is canceled or the clock is set back. A crash doesn't
    change that, and only the mission's crew can see it.
15. Nobody outside my mission can change the answer to my retry there by changing a crew, and no
    retry is done twice.

## Other rules
- A priority is any 64-bit integer, and the higher one is more urgent. Of two segments with the same
  one, the older recording goes first, and then the earlier upload. A change of priority doesn't
  count as a new upload, and the old priority isn't kept.
- A change of priority moves nothing in or out of a list that's final or reported, and doesn't
  reorder it, so such a list needn't be in order of the priorities that it shows. A segment in one
  is planned by its new priority if it's missed, or its pass is canceled.
- Sending the priority that a segment already has doesn't recompute the plan. A malformed priority
  gets its 400 before 404 and 403, and that includes one in quotes or with an exponent.
- A plan that's fetched while a priority is being changed may not cover that change. It may then
  show the new priority, with the segment still in its old place.
- Passes may overlap, as over two ground stations, and each gets its full capacity. If the satellite
  has one transmitter, planners have to keep them apart.
- Of two passes that start together, the one that was entered first is listed and filled first.
- A segment's size in bits is eight times its file's size, with nothing added for framing.
- An empty file is refused. A recording time may be in the future, and names needn't be unique.
- A segment can't be deleted, or corrected other than in its priority.
- A name is 1 to 200 bytes, isn't blank, and has no control characters.
- A new pass has to start in the future, end after it starts, and have a rate of at least 1 bit per
  second.
- A new pass's `final_at` has to be in the future, and no later than its `starts_at`. If it's left
  out or null, or the pass was stored before there was such a field, it's the `starts_at`.
- A time has to be in the years 0 to 9999, in UTC. Times and set-up times are rounded down to the
  microsecond.
- A pass whose set-up takes all of its time is accepted, and has a capacity of 0.
- A list is final from the instant of its pass's `final_at`. Nothing joins it, and only a miss
  leaves it, even if an earlier pass has room. Lists needn't become final in the order that their
  passes start.
- A plan is computed again 2 s later if a list that it would change becomes final meanwhile. So in a
  mission at its quotas, lists that become final every few seconds can hold up its plan.
- A plan whose sync fails counts as on its way to disk until a later one is saved, or the server
  restarts. So a list that it would change stays out of `final_downlinks` until then.
- Setting the server's clock back to before a `final_at` reopens that list, unless its pass has a
  report. It's planned afresh before any plan is shown, and within a minute if nobody asks. A
  segment that never came down can then count as sent, unless its pass is canceled or reported.
- A list whose `final_at` is then at most a minute away may stay final instead, and hold up the plan
  until that time. It isn't in `final_downlinks` meanwhile, since a restart could still reopen it.
- Once a pass begins, its segments count as sent, until a report misses them.
- A report is refused with the first of these, after 404 and 403: 409 `pass_not_over` before the
  pass's `ends_at`; 400 if `received` has an id twice, or one that was never in the final list; 409
  `already_missed` if it has one that an earlier report missed; and 409 `too_many_misses`.
- A malformed report gets its 400 before any of those, and before 404 and 403, as on every route.
  Its body may have 8 MiB, which is over twice what the longest list needs.
- A report's time is rounded down to the millisecond. If the clock is set back by over a minute, to
  before a reported pass's `ends_at`, even the same report again gets `pass_not_over`. The earlier
  one stands.
- A plan that's fetched while a report is being made may not cover it. Its pass's `reported_at` and
  list are then from before the report, though each `received_in` may be from after it.
- A pass can be canceled at any time until it's reported, and then gets 409 `pass_reported`. The
  segments of a canceled pass, and those that a report missed, are planned again among the passes
  whose lists aren't final.
- A pass can't be edited, so cancel it and enter another. A canceled pass is no longer listed.
- A plan lists passes by their start, including those that are over. Only the latest plan is kept.
- Anyone who can reach the server may sign up and found missions. The quotas are for each mission,
  so one account can fill the server's memory or disk, and everyone's uploads then get 507.
- A lead can add any account to the crew, without its consent. Only a lead can take it off again,
  and a mission's last lead can't leave.
- A retry to a mission that has since dismissed or demoted me gets its first reply, which shows only
  my own write, as it was then.
- An `Idempotency-Key` is remembered for a day. After that, the same request counts as a new one.
- Each member of a crew has one role, and a mission always has a lead. Accounts and missions can't
  be deleted.
- A download that has started runs to its end, even if its member is dismissed meanwhile.
- An account's name can't be an email address, which is any with an @ after its first character. An
  older account that has one can be demoted or dismissed, but not added to a crew.
- Someone outside a mission gets 404 for all of it, and a member whose role is wrong gets 403.
- A segment may have 4 GiB. A mission may have 100,000 segments, 4 TiB of files, 10,000 passes,
  1,000,000 misses and a crew of 1,000, and an account may found 1,000 missions. A segment counts as
  one miss for each pass that missed it.
- The quotas on segments, files, passes and misses have no way out but a new mission. A reported
  pass counts toward the 10,000 for good. At 1,000,000 misses, a file that turns out to be damaged
  can't be reported, so it keeps its `received_in`.
