# Telemetry dump pass planner

An HTTP service that stores a satellite's recorded telemetry segments, and plans which to downlink
in each ground pass. It takes the highest priority first, and gives each segment the earliest pass
that it can join and that has room for all of it. The rest are listed as leftovers. The plan is
recomputed in the background after each upload, change of priority, new pass, cancellation or
report.

A pass's list is final from its `final_at` on, so it can be fetched then and sent up to the
satellite. Until the pass is canceled, it only changes by losing what the pass's reports missed.

That goes by the server's clock. Setting the clock back to before a `final_at`, even while the
server is stopped, reopens that list unless the pass has been reported. It's then planned afresh
before any plan is shown, and within a minute if nobody asks for one. But a list whose `final_at` is
at most a minute away may stay final instead, and hold up the plan until that time. It isn't in
`final_downlinks` meanwhile, since a restart could still reopen it.

## Running it

    stet build
    tmp/main

It listens on `HOST` and `PORT` (127.0.0.1:8080), and keeps its data in the folder `DATA` (data).
Sign-up is open to anyone who can reach it, so the server belongs on the team's own network. It
opens data from before there were reports or a `final_at`, but going back to such a build takes a
backup. So does going back to one whose priorities were fixed, which can't plan a mission that has
a final list out of order of priority.

Then, in another shell:

    api=http://127.0.0.1:8080
    field() { python3 -c "import json, sys; print(json.load(sys.stdin)['$1'])"; }

    token=$(curl -s $api/join --json '{"name": "ann", "password": "a long password"}' | field token)
    call() { curl -s -H "Authorization: Bearer $token" "$@"; }
    mission=$api/missions/$(call $api/missions --json '{"name": "Aurora"}' | field id)

    call $mission/passes --json '{"starts_at": "2035-01-01T10:00:00Z",
      "ends_at": "2035-01-01T10:10:00Z", "final_at": "2035-01-01T09:00:00Z",
      "setup_seconds": 30, "bits_per_second": 2000000}'
    segment=$(call "$mission/segments?name=readme.tlm&priority=5&recorded_at=2027-01-01T08:00:00Z" \
      --data-binary @README.md | field id)

    call $mission/plan
    call $mission/segments/$segment/file | cmp - README.md

## While the plan isn't ready

`GET /plan` waits for a plan that covers every earlier change. If there's none after 20 s, as on a
full disk, it answers 202, and you should ask again. That reply still has the lists that are final:

    {"status": "planning", "final_downlinks": [{"pass": {…}, "unused_bits": "0", "segments": […]}]}

It has each pass whose list is final by then, and that's neither canceled nor reported, in the form
and order of the plan's `downlinks`. They can be sent up, since every later plan has the same list,
less its misses, until the pass is canceled or the clock is set back. A pass is only left out while
a plan that would change its list is still on its way to disk.

## Changing a priority

An engineer or a lead can give any segment a new priority, as often as needed:

    call -X PUT $mission/segments/$segment/priority --json '{"priority": 9}'
    call $mission/plan

That gets 204, and the segment moves to where the new priority puts it. Ties still go to the older
recording, and then to the earlier upload.

**A final list doesn't change.** A segment that's in one shows its new priority, but keeps its pass
and its place there, and no other can push it out. It's only planned by the new priority if it's
missed, or its pass is canceled.

## Reporting a pass

Once a pass is over, report which of its segments arrived intact. The rest are *missed*, so they
leave its list and are planned again. This flies a pass of a second, with the segment from above:

    in_seconds() { date -u -d "+$1 seconds" +%FT%TZ; }
    pass=$(call $mission/passes --json "{\"starts_at\": \"$(in_seconds 3)\",
      \"ends_at\": \"$(in_seconds 4)\", \"setup_seconds\": 0,
      \"bits_per_second\": 2000000}" | field id)
    sleep 5

    call -X PUT $mission/passes/$pass/report --json "{\"received\": [\"$segment\"]}"
    call $mission/passes/$pass/report

That shows the whole list as it was flown:

    {"reported_at": "2027-01-07T16:00:05.012Z", "segments": [
      {"id": "…", "name": "readme.tlm", "priority": 9, "recorded_at": "2027-01-01T08:00:00.000Z",
       "size_bytes": 11000, "sha256": "…", "received_in": "…", "received": true}]}

If a file turns out to be damaged, report the pass again with all that's still good. **A miss can't
be taken back,** since the segment may already be in another final list, so an empty `received`
misses the whole list for good. A reported pass can't be canceled.

Wherever a pass is shown, `reported_at` is the time of its first report, or null. Wherever a segment
is shown, `received_in` is the pass whose latest report has it as received, or null. A pass with no
report still counts as having sent its list, but gives no segment a `received_in`.

## Routes

`POST /join` and `POST /login` take a `name` and a `password`, and return a bearer token, which
`POST /logout` ends. `POST /missions` takes a `name` and makes you that mission's lead, and
`GET /missions` lists yours. The rest are under `/missions/ID`, and a lead may use them all.

| Route | Who | What it does |
|-|-|-|
| `GET /crew` | any role | Lists the crew |
| `PUT /crew/NAME` | lead | Gives an account a `role`: `lead`, `engineer`, `planner` or `operator` |
| `DELETE /crew/NAME` | lead | Takes it off the crew |
| `POST /segments?name=&priority=&recorded_at=` | engineer | Stores the request's body as a segment |
| `GET /segments` | any role | Lists the segments, each with its size and SHA-256 |
| `GET /segments/ID/file` | any role | Downloads one |
| `PUT /segments/ID/priority` | engineer | Gives one a new `priority`, which is any 64-bit integer |
| `POST /passes` | planner | Enters a pass, as above. `final_at` is its start unless it's given |
| `GET /passes` | any role | Lists the passes |
| `DELETE /passes/ID` | planner | Cancels one that has no report |
| `PUT /passes/ID/report` | planner | Reports the ids that were `received`, in any order |
| `GET /passes/ID/report` | any role | Returns `reported_at` and the flown `segments`, or 404 |
| `GET /plan` | any role | Returns `downlinks`, each a `pass` with its ordered `segments`, and `leftovers` |

- Times are RFC 3339. `capacity_bits` and `unused_bits` are in quotes, since they can pass 64 bits.
- Missions, segments and passes come in pages of `items`. Pass a page's `next` as `?from=`, and up
  to 1,000 as `?limit=`.
- To retry a write safely, send an `Idempotency-Key` header.

## Limits

- A mission may have 100,000 segments, 4 TiB of files, 10,000 passes and 1,000,000 misses. A
  reported pass counts for good, and there's no way out of those quotas but a new mission.
- A segment counts as one miss for each pass that missed it. At 1,000,000 misses, a file that turns
  out to be damaged can't be reported, so it keeps its `received_in`.
- A segment may have 4 GiB, and a report's body 8 MiB. A crew may have 1,000 members, and an account
  may found 1,000 missions.
- A change of priority in a final list gets 204 and moves nothing.
- **A change that isn't planned by `final_at` misses that list,** with no warning, however early it
  was acknowledged. During an outage, the crew may have sent up the last list that it saw. To be
  sure of a change, fetch the plan before `final_at`.
- A flown pass that's reopened can be rewritten, with no other change, and its true report is then
  refused. A segment that never came down can then count as sent, unless the pass is canceled or
  reported. So **report flown passes before setting the clock back.** Starting the server with its
  clock too early is enough to rewrite them.
- The quotas are for each mission, so any account can fill the server's memory or disk. Everyone's
  uploads then get 507, and with the memory full, even plans and logging in can get 503.

## What's proved, and what isn't

Proved of each plan as it's computed, whatever segments, passes and reports are stored. A list
counts as final here if its `final_at` has come by then, or its pass has a report.
- A pass's capacity is its length after set-up times its rate, rounded down to a whole bit, and
  working it out never overflows.
- The plan has each stored pass once, each stored segment once and whole, in a pass or in the
  leftovers, and nothing else.
- A pass's files never add up to more than its capacity, and `unused_bits` is what they leave.
- No segment is put in a pass that starts before it was recorded, or added to a list that's final.
- No leftover would fit in a pass whose list isn't final and that starts once it's been recorded,
  even if every segment of a lower priority were taken out of that pass.
- The leftovers, and each list that isn't final, go from the highest priority to the lowest, then by
  recording time, and then by id.
- Unless it's in a final list, a segment gets the earliest pass that it can join and that those
  ahead of it have left room in.
- A final list is the one in the previous plan, in the same order, less just what its report missed,
  whatever priorities have changed. This assumes that the previous plan kept these rules.
- A pass has a `reported_at` just when it has a report, and then lists only what that received.

Proved of saving and showing it:
- The planning job saves just the plan that it computed at the clock's time, and no route can save
  another.
- Each upload, change of priority, new pass, cancellation and new or changed report marks the plan
  to be recomputed. A change only counts as planned once a plan computed after it is saved, and an
  older plan never replaces a newer one.
- `GET /plan` shows a plan only after it has seen that every earlier change is planned. What it
  shows has the saved plan's passes and lists, in order, with each segment's stored details.
- It also shows one only if each list that's open by the clock was open when that plan was computed,
  so no leftover fits in a pass that the clock has reopened.
- `final_downlinks` has each stored pass that's final and unreported once, unless it's marked as
  having a change on its way to disk, and no others. Each has the saved plan's list, or an empty one
  if it isn't in that plan.
- Setting a priority stores it for that segment, and changes no other. Setting the one that it
  already has changes none of the mission's data.
- An accepted report is stored with just the ids that it names. Reading it gives the list as it was
  flown, and says of each segment whether that pass received it.
- In a plan or a report, a segment's `received_in` names a pass just when that pass's report has it
  as received.

Proved of every route:
- Only a lead changes the crew, only a planner or a lead the passes and reports, and only an
  engineer or a lead uploads or changes a priority. A new mission's founder is its lead.
- A mission is never changed or removed, and a pass is never edited.
- A segment is never removed, and nothing of it changes but its priority.
- A pass is only reported once it's over, and is then never canceled.
- A first report is of the pass's list in the saved plan. A later one can only miss more of it, and
  keeps its `reported_at`.
- A mission never goes over its quotas on segments and passes. That those are 100,000 and 10,000 is
  only tested.
- Only a mission's crew can read its name, segments, passes, reports and plan. This proof doesn't
  cover their ids, or which pass received a segment.

It's also proved that what today's GETs under `/missions/ID` look up gives an outsider the same 404,
whatever is stored. A new GET is only covered once it's added to src/privacy.stet.

The proofs trust the store to keep what it's given, and sign-in to name the right user. They don't
cover reading a request, handing its values to the proved code, or writing the reply. So it's only
tested that the priority, report, pass or upload that's stored is the one that you sent. Nor do they
say that a request is accepted, or that planning ever runs or finishes.

Checked each time that something is saved:
- A new plan doesn't change a final or reported list, other than by taking out its misses, even if
  it became final or was reported while the plan was being computed.
- A pass's `final_at` is no later than its start.
- A plan that's marked as up to date has as many segments as are stored now, and just the stored
  passes, and covers every report. This covers the time between reading the rows and saving the
  plan.
- No segment is received in two passes, and a mission has at most 1,000,000 misses.
- A mission keeps a lead, and its crew is within the quota.

Only tested:
- That valid requests are accepted, and that the plans that come back are those of a plain model of
  the service.
- That acknowledged changes are kept and planned, under races, crashes, power failures and a failing
  disk, and after a planning job or the task that queues it is stopped.
- That a list that's fetched at or after its `final_at` is the one in every later plan, less its
  misses, through races, crashes and a failing disk. The proofs above are about one plan and the one
  before it.
- The same of a list in `final_downlinks`, which takes marking the right passes for as long as a
  plan is on its way to disk. Also the order of those passes.
- That a reopened list is planned afresh, whether or not anyone asks.
- That a `final_at` that has passed is refused, and that older data opens with the same lists, and
  can be reported and have its priorities changed.
- Which refusal a report or a change of priority gets, and that the same report again changes
  nothing.
- `reported_at`, `received_in` and a changed priority in the lists of passes and segments.
- That a lead can add and dismiss a new account whatever its name, and that times come back in
  RFC 3339.
- That ids sort in the order of upload or entry, which the rules for ties rely on.
- That a retry gets its first reply and isn't done again, whatever happens in another crew.
- That a download's bytes are those that were uploaded.
- That an outsider learns nothing from a write or from the list of missions, and that one mission's
  replies don't depend on another's data. Timing isn't covered.
- That missions take turns to be planned, so that busy or failing ones don't keep the others from
  getting plans, however many there are.
- The quota on missions, and the one on bytes, which is tried at 100 bytes in place of 4 TiB.

slow/largest.py fills a mission with 100,000 segments and 10,000 passes, and sends a 4 GiB file. On
four cores, recomputing and fetching that plan takes 2 to 3 s, or about twice that straight after a
burst of uploads, and the server uses about 250 MB. It can take nearly 4 s if most of the lists are
final and have room left. A change of priority there costs one such recomputation. The script
then holds that plan up, and fetches its final lists from the 202.

It also changes every priority in a final list of 100,000 segments, and reports that list, until the
mission has 1,000,000 misses. Such a report takes up to about 1 s, during which other writes wait,
and the server uses up to about 350 MB.
