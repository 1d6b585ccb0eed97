# Reviews

## 2027-01-07, at a8fc83f
**No bug found.**

### What I tried
I read the program, and ran these on the built server:
- Nine callers at once in three missions for 150 s, with 48 kills, and retries under the same key.
  They uploaded, changed priorities, and entered, canceled and reported passes while lists became
  final. All of about 8,000 plans had each segment once, kept within capacity, left over nothing
  that fitted, covered what had been acknowledged, and kept their final lists.
- Each route under a mission as a stranger and in each role, another mission's segment, a dismissal
  during an upload, an upload that's cut off or takes 80 s, and a key reused for another file.
- The edges of priorities, rates, set-up times and dates, leap seconds, odd names, repeated and
  unknown fields, and an 8 MB report from a stranger.
- A stored file that's altered, cut short or missing, whose download gets 503. A store that's cut
  short is refused after a clean stop. After a kill, it opens and logs the torn end that it drops.
- 100,000 segments and 9,900 passes, which took under 3 s to plan and fetch. Sixteen fetches of that
  65 MB plan at once all succeeded, and took the server to 1 GB.
- README.md's examples.

I didn't try setting the clock back, a 4 GiB file, a full disk or the quota on misses.

### For the owner to decide
NOTES.md names each of these, so I don't count them as bugs, but they could hurt a user.

1. **After a crash, a change can miss a list by much more than "just before" its `final_at`.** A
   pass had room for one of x (priority 1) and y (0). I set y to 9, got 204 over 9 s before
   `final_at`, killed the server before it had planned that, and started it after `final_at`. The
   final list was x, and y was left over with priority 9, with no warning. Nothing bounds that time
   but the outage. With the server up, a change 50 ms ahead missed the list, and one 150 ms ahead
   made it. The ticket wants the plan to cover each acknowledged change "even after a crash". Is
   this acceptable, or should the plan count the change, or say that it came too late?
2. **Raising a segment that's in a final list does nothing, with no warning.** x was in the final
   list of a pass a week away, and a pass in an hour was empty. Setting x to 9 got 204, and x stayed
   a week away. The only remedy is to cancel that pass. This is NOTES.md's open question.
3. **Lists that become final in quick succession can leave a full mission with no plan.** With
   100,000 segments, 9,960 passes, and 60 lists that became final a second apart, I changed two
   priorities. `GET /plan` answered 202 three times, and gave a plan only after 62 s. Meanwhile
   nobody could fetch even the lists that were already final. It takes an unusual schedule.
4. **Any account can spoil another's retry.** A stranger added Ann to a crew, which she couldn't
   leave, and dismissed her. Her retry of an upload to her own mission then got 409 `already_done`
   in place of the segment's id. Nothing was lost or stored twice.

## 2027-01-07, at 5d5a0a3
**No bug found.** This one looked where the review above didn't.

### What I tried
I read the program, and ran these on the built server:
- slow/largest.py, which has the 4 GiB file and the quota on misses.
- A mission at the end of its life, with 99,990 segments and 9,990 reported passes. Its plan was
  right and took 2.5 s. After compactions and a restart, every file still downloaded.
- 64 callers fetching two full missions' plans without a pause. A small mission still got its plans,
  in 3.3 s at worst, and reports of a list of 100,000 took up to 3.2 s.
- Paging while passes are canceled, and with another mission's or account's `next`. Nothing leaked
  or was skipped. A `from` that's garbled gets the first page, with no error.
- Resumed downloads, a 20 MB file that's damaged in the middle, and two stored files swapped. None
  gave wrong bytes.
- Chunked, multipart and gzipped uploads, bodies that look like a query or a request, eight uploads
  at once under one key, and a stranger's 300 stalled uploads of 4 GiB.
- The capacities of 1,500 passes with fractional set-up times, against exact arithmetic.
- The data folder behind a link, replaced while in use, opened by a second server, and with its
  state files missing or older than its uploads.
- Data that the builds at fc69407 and 9088fad wrote just before a kill, which I then planned,
  reported and gave new priorities.
- Filling the server's memory, under a `STET_MEMORY` of 96 to 200 MB.

I set the clock back and filled the disk only in scenario tests, which I haven't committed.

### For the owner to decide
NOTES.md names the clock and a full server as gaps, so I don't count these as bugs. But each goes
further than it says.

1. **A fast clock that's put right leaves a segment out of an empty pass.** A pass was at 10:00. With
   the clock wrongly at 11:00, I uploaded a segment, which was left over. I put the clock back to
   09:01, which reopens the list. The plan still had the pass empty and the segment left over, also
   after a restart, and the list became final like that at 10:00. Only another change would have
   planned it again, and nothing says that one is needed. Should rule 4 hold here too?
2. **After the clock is set back, a pass's true report can be refused.** A pass at 10:00 flew a, b
   and c. At 10:01 I set the clock to 09:58, and raised the leftover d. The list became d, a, b. At
   10:05, reporting a, b and c got 400, since c "was never in this pass's final list". So c's arrival
   can't be recorded, and d counts as sent until a report misses it.
3. **A full disk or full memory can keep a crew from its final lists.** NOTES.md says only that
   uploads get 507, and any account can cause either.
   - The disk filled just after a change of priority got 204. `GET /plan` then answered 202 until
     there was room, two minutes later, though one list was already final. No other route shows
     that list before its pass is reported. A mission whose plan was up to date still got it.
   - With another account's 170,000 segments stored, I restarted under a limit of 170 MB, of which
     the data took 133. An up-to-date plan of 5,000 segments then got 503 each time. When uploads
     filled a limit of 96 MB, logging in got 503 too. No route removes a segment to make room.
4. **A step back of under a minute may not reopen a list,** though README.md and NOTES.md say that
   it does. I uploaded a segment a second after a `final_at`, set the clock back by 50 s, and
   uploaded another. The list stayed final, which is the safer result, but `GET /plan` answered 202
   until the clock had caught up.
