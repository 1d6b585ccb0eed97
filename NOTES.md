# Notes

## Open questions
- **Which passes could a segment "have joined"?** We take it to be those that aren't canceled,
  haven't begun, and start no earlier than the segment's recording time.
- **What becomes of a pass once it begins?** Its list is then final, and its segments count as sent.
  Nothing reports what really came down, so cancel a pass that failed, and its segments are planned
  again.
- **Is a higher or a lower priority more urgent?** We take the higher number.
- **May two passes overlap?** They may, as over two ground stations, and each gets its full
  capacity. If the satellite has one transmitter, planners have to keep them apart.
- **May a segment be corrected or deleted?** The spec has no such step, so it can't be, and a
  mission's quotas are for its whole life.

## Rules that must always hold
1. A pass's capacity is its length after set-up times its link rate, in bits, however long or fast
   the pass is.
2. No pass is given more than it can carry, and no segment is split.
3. Every stored segment is in exactly one pass or in the leftover list.
4. No segment is left over that would fit in the unused capacity of a pass it could have joined.
5. The plan that I'm shown covers every upload, new pass and cancellation that was acknowledged
   before I asked, even after a crash.
6. The file that I download is exactly the one that was uploaded.
7. Only a mission's crew can see its data, and each can change only what their role allows.
