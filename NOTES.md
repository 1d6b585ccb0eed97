# Notes

## Open questions
- **Which passes could a segment "have joined"?** We take it to be those that aren't canceled,
  haven't begun, and start no earlier than the segment's recording time.
- **What becomes of a pass once it begins?** Its list is then final, and its segments count as sent.
  Nothing reports what really came down, so cancel a pass that failed, and its segments are planned
  again.
- **Should a pass stay begun if the server's clock is set back to before its start?** Today it
  doesn't. The next change plans it as an upcoming pass, so a segment that never came down can end
  up counted as sent, until someone cancels that pass. The alternative is to remember that it began,
  but then a clock that once ran fast would close passes that are still to come.
- **Should a list be final some time before its pass?** Today it can change up to the start, so the
  list that counts as sent may not be the one that was fetched for the satellite.
- **Is a higher or a lower priority more urgent?** We take the higher number.
- **May two passes overlap?** They may, as over two ground stations, and each gets its full
  capacity. If the satellite has one transmitter, planners have to keep them apart.
- **May a segment be corrected or deleted?** The spec has no such step, so it can't be, and a
  mission's quotas are for its whole life.
- **Who may have an account?** Anyone who can reach the server may sign up and found missions, and
  the quotas are for each mission, so keep it on the team's own network. One account can fill the
  server's memory or disk, and everyone's uploads then get 507.
- **Should joining a crew need consent?** Today a lead can add any account. Only a lead can take it
  off again, and a mission's last lead can't leave. Being dismissed from any mission also turns the
  retry of one's earlier writes, in every mission, into 409 `already_done`.

## Rules that must always hold
1. A pass's capacity is its length after set-up times its link rate, in bits, however long or fast
   the pass is.
2. No pass is given more than it can carry, and no segment is split.
3. Every stored segment is in exactly one pass or in the leftover list.
4. No segment is left over that would fit in the unused capacity of a pass it could have joined.
5. The plan that I'm shown covers every upload, new pass and cancellation that was acknowledged
   before I asked, even after a crash.
6. The file that I download is exactly the one that was uploaded.
7. Only a mission's crew can see its data, and each can change only what their role allows.
8. A pass that has begun, by the server's clock, keeps its list until it's canceled.
9. However busy other missions are, mine gets its turn to be planned.

## Other rules
- A priority is any 64-bit integer. Of two segments with the same one, the older recording goes
  first, and then the earlier upload.
- Of two passes that start together, the one that was entered first is listed and filled first.
- A segment's size in bits is eight times its file's size, with nothing added for framing.
- An empty file is refused. A recording time may be in the future, and names needn't be unique.
- A name is 1 to 200 bytes, isn't blank, and has no control characters.
- A new pass has to start in the future, end after it starts, and have a rate of at least 1 bit per
  second.
- A time has to be in the years 0 to 9999, in UTC. Times and set-up times are rounded down to the
  microsecond.
- A pass whose set-up takes all of its time is accepted, and has a capacity of 0.
- A plan is computed again 2 s later if a pass whose list it would change begins meanwhile. So in a
  mission at its quotas, passes that begin every few seconds can hold up its plan.
- A pass can't be edited, so cancel it and enter another. A canceled pass is no longer listed.
- A plan lists passes by their start, including those that are over. Only the latest plan is kept.
- Each member of a crew has one role, and a mission always has a lead. Accounts and missions can't
  be deleted.
- A download that has started runs to its end, even if its member is dismissed meanwhile.
- An account's name can't be an email address, which is any with an @ after its first character. An
  older account that has one can be demoted or dismissed, but not added to a crew.
- Someone outside a mission gets 404 for all of it, and a member whose role is wrong gets 403.
- A segment may have 4 GiB. A mission may have 100,000 segments, 4 TiB of files, 10,000 passes and
  a crew of 1,000, and an account may found 1,000 missions.
