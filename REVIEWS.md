# Reviews

## 2027-01-07, at a8fc83f
**No bug found.**

### What I tried
I read the program, and ran these on the built server:
- Nine callers at once in three missions for 150 s, with 48 kills, and retries under the same key.
  They uploaded, changed priorities, and entered, canceled and reported passes while lists became
  final. All of about 8,000 plans had each segment once, kept within capacity, left over nothing
  that fitted, covered what had been acknowledged, and kept their final lists.
- Each route under a mission as a stranger and in each role, another mission's segment, a dismissal
  during an upload, an upload that's cut off or takes 80 s, and a key reused for another file.
- The edges of priorities, rates, set-up times and dates, leap seconds, odd names, repeated and
  unknown fields, and an 8 MB report from a stranger.
- A stored file that's altered, cut short or missing, whose download gets 503. A store that's cut
  short is refused after a clean stop. After a kill, it opens and logs the torn end that it drops.
- 100,000 segments and 9,900 passes, which took under 3 s to plan and fetch. Sixteen fetches of that
  65 MB plan at once all succeeded, and took the server to 1 GB.
- README.md's examples.

I didn't try setting the clock back, a 4 GiB file, a full disk or the quota on misses.

### For the owner to decide
NOTES.md names each of these, so I don't count them as bugs, but they could hurt a user.

1. **After a crash, a change can miss a list by much more than "just before" its `final_at`.** A
   pass had room for one of x (priority 1) and y (0). I set y to 9, got 204 over 9 s before
   `final_at`, killed the server before it had planned that, and started it after `final_at`. The
   final list was x, and y was left over with priority 9, with no warning. Nothing bounds that time
   but the outage. With the server up, a change 50 ms ahead missed the list, and one 150 ms ahead
   made it. The ticket wants the plan to cover each acknowledged change "even after a crash". Is
   this acceptable, or should the plan count the change, or say that it came too late?
2. **Raising a segment that's in a final list does nothing, with no warning.** x was in the final
   list of a pass a week away, and a pass in an hour was empty. Setting x to 9 got 204, and x stayed
   a week away. The only remedy is to cancel that pass. This is NOTES.md's open question.
3. **Lists that become final in quick succession can leave a full mission with no plan.** With
   100,000 segments, 9,960 passes, and 60 lists that became final a second apart, I changed two
   priorities. `GET /plan` answered 202 three times, and gave a plan only after 62 s. Meanwhile
   nobody could fetch even the lists that were already final. It takes an unusual schedule.
4. **Any account can spoil another's retry.** A stranger added Ann to a crew, which she couldn't
   leave, and dismissed her. Her retry of an upload to her own mission then got 409 `already_done`
   in place of the segment's id. Nothing was lost or stored twice.
