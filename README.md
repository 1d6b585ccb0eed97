# Telemetry dump pass planner

A satellite's recorder fills up between contacts with the ground, and each contact is too short to
empty it. This HTTP service stores what was recorded, and works out what to bring down when.

- A **mission** is one satellite. Its **crew** are the accounts that may see it, each with a role.
- A **segment** is one recorded file. An engineer uploads it with its recording time and a priority.
- A **pass** is one contact with a ground station, which a planner enters. Its capacity is its
  length after set-up times its link rate.
- The **plan** gives each pass a **list** of the segments to send, in order. The segments that are
  in no list are its **leftovers**.

The service takes the highest priority first, and settles a tie by the older recording and then the
earlier upload. It gives each segment the earliest pass that starts once it's been recorded and has
room for all of it. The plan is recomputed in the background after every change.

A pass's list is **final** from the pass's `final_at` on, so the crew can fetch it then and send it
up to the satellite. After the pass, a planner **reports** which segments arrived, and the others
are **missed** and planned again. Nothing joins a final list, and only a miss leaves it, unless the
pass is canceled or the clock is set back.

## Making a plan

Build the server and start it:

    stet build
    tmp/main

It listens on `HOST` and `PORT` (127.0.0.1:8080), and keeps its data in the folder `DATA` (data).
Sign-up is open to anyone who can reach it, so the server belongs on the team's own network.

In another shell, sign up and found a mission:

    api=http://127.0.0.1:8080
    field() { python3 -c "import json, sys; print(json.load(sys.stdin)['$1'])"; }

    token=$(curl -s $api/join --json '{"name": "ann", "password": "a long password"}' | field token)
    call() { curl -s -H "Authorization: Bearer $token" "$@"; }
    mission=$api/missions/$(call $api/missions --json '{"name": "Aurora"}' | field id)

Enter a pass that carries 1,000 bytes, upload three segments that have 1,200 between them, and ask
for the plan:

    call $mission/passes --json '{"starts_at": "2035-01-01T10:00:00Z",
      "ends_at": "2035-01-01T10:00:40Z", "final_at": "2035-01-01T09:00:00Z",
      "setup_seconds": 30, "bits_per_second": 800}'

    upload() {  # takes a name, a priority and a size in bytes
      head -c $3 /dev/zero | call --data-binary @- \
        "$mission/segments?name=$1&priority=$2&recorded_at=2027-01-01T08:00:00Z" | field id
    }
    routine=$(upload routine.tlm 1 400)
    science=$(upload science.tlm 5 500)
    anomaly=$(upload anomaly.tlm 9 300)

    call $mission/plan

The anomaly was uploaded last, but its priority puts it first. The routine file doesn't fit in the
200 bytes that remain, so it's left over:

    {"computed_at": "…",
     "downlinks": [{
       "pass": {"id": "…", "starts_at": "2035-01-01T10:00:00.000Z",
         "ends_at": "2035-01-01T10:00:40.000Z", "final_at": "2035-01-01T09:00:00.000Z",
         "setup_seconds": 30, "bits_per_second": 800, "capacity_bits": "8000", "reported_at": null},
       "unused_bits": "1600",
       "segments": [
         {"id": "…", "name": "anomaly.tlm", "priority": 9,
          "recorded_at": "2027-01-01T08:00:00.000Z", "size_bytes": 300,
          "sha256": "…", "received_in": null},
         {"id": "…", "name": "science.tlm", "priority": 5,
          "recorded_at": "2027-01-01T08:00:00.000Z", "size_bytes": 500,
          "sha256": "…", "received_in": null}]}],
     "leftovers": [
       {"id": "…", "name": "routine.tlm", "priority": 1,
        "recorded_at": "2027-01-01T08:00:00.000Z", "size_bytes": 400,
        "sha256": "…", "received_in": null}]}

Anyone in the crew can download a segment's file by its id, as for a replay test:

    call $mission/segments/$anomaly/file | wc -c

## Changing a priority

An engineer can give any segment a new priority, as often as needed. This puts the routine file
first, and leaves the science file over:

    call -X PUT $mission/segments/$routine/priority --json '{"priority": 10}'
    call $mission/plan

A segment that's in a final list shows its new priority, but keeps its pass and its place there, and
no other can push it out. It's only planned by the new priority if it's missed, or its pass is
canceled.

## Reporting a pass

Once a pass is over, report which of its segments arrived intact. This flies a pass of one second
that has room for all three, and reports that the science file didn't arrive:

    in_seconds() { date -u -d "+$1 seconds" +%FT%TZ; }
    pass=$(call $mission/passes --json "{\"starts_at\": \"$(in_seconds 3)\",
      \"ends_at\": \"$(in_seconds 4)\", \"setup_seconds\": 0,
      \"bits_per_second\": 2000000}" | field id)
    sleep 5

    call -X PUT $mission/passes/$pass/report --json "{\"received\": [\"$routine\", \"$anomaly\"]}"
    call $mission/passes/$pass/report

The reply has the whole list as it was flown, with `"received": true` or `false` beside each
segment's usual details. The plan now has the science file in the pass in 2035.

If a file turns out to be damaged, report the pass again with all that's still good. **A miss can't
be taken back,** since the segment may already be in another final list, so an empty `received`
misses the whole list for good. A reported pass can't be canceled.

Wherever a pass is shown, `reported_at` is the time of its first report, or null. Wherever a segment
is shown, `received_in` is the pass whose latest report has it as received, or null. A pass with no
report still counts as having sent its list, but gives no segment a `received_in`.

## While the plan isn't ready

`GET /plan` waits for a plan that covers every earlier change. If there's none after 20 s, as on a
full disk, it answers 202, and you should ask again. That reply still has the lists that are final:

    {"status": "planning", "final_downlinks": [{"pass": {…}, "unused_bits": "0", "segments": […]}]}

It has each pass whose list is final by then, and that's neither canceled nor reported, in the form
and order of the plan's `downlinks`. Those lists can be sent up like any other final list. A pass is
only left out while a plan that would change its list is still on its way to disk.

## If the clock is set back

Lists become final by the server's clock. Setting it back to before a `final_at`, even while the
server is stopped, reopens that list unless the pass has been reported. The list is then planned
afresh before any plan is shown, and within a minute if nobody asks for one.

A list whose `final_at` is then at most a minute away may stay final instead, and hold up the plan
until that time. It isn't in `final_downlinks` meanwhile, since a restart could still reopen it.

## Routes

`POST /join` and `POST /login` take a `name` and a `password`, and return a bearer token, which
`POST /logout` ends. `POST /missions` takes a `name` and makes you that mission's lead, and
`GET /missions` lists yours. The rest are under `/missions/ID`, and a lead may use them all.

| Route | Who | What it does |
|-|-|-|
| `GET /crew` | any role | Lists the crew |
| `PUT /crew/NAME` | lead | Gives an account a `role`: `lead`, `engineer`, `planner` or `operator` |
| `DELETE /crew/NAME` | lead | Takes it off the crew |
| `POST /segments?name=&priority=&recorded_at=` | engineer | Stores the request's body as a segment |
| `GET /segments` | any role | Lists the segments, each with its size and SHA-256 |
| `GET /segments/ID/file` | any role | Downloads one |
| `PUT /segments/ID/priority` | engineer | Gives one a new `priority`, which is any 64-bit integer |
| `POST /passes` | planner | Enters a pass, as above. `final_at` is its start unless it's given |
| `GET /passes` | any role | Lists the passes |
| `DELETE /passes/ID` | planner | Cancels one that has no report |
| `PUT /passes/ID/report` | planner | Reports the ids that were `received`, in any order |
| `GET /passes/ID/report` | any role | Returns `reported_at` and the flown `segments`, or 404 |
| `GET /plan` | any role | Returns `downlinks`, each a `pass` with its ordered `segments`, and `leftovers` |

- Times are RFC 3339. `capacity_bits` and `unused_bits` are in quotes, since they can pass 64 bits.
- Missions, segments and passes come in pages of `items`. Pass a page's `next` as `?from=`, and up
  to 1,000 as `?limit=`.
- To retry a write safely, send an `Idempotency-Key` header.

## Limits

- A mission may have 100,000 segments, 4 TiB of files, 10,000 passes and 1,000,000 misses. A
  reported pass counts for good, and there's no way out of those quotas but a new mission.
- A segment counts as one miss for each pass that missed it. At 1,000,000 misses, a file that turns
  out to be damaged can't be reported, so it keeps its `received_in`.
- A segment may have 4 GiB, and a report's body 8 MiB. A crew may have 1,000 members, and an account
  may found 1,000 missions.
- A change of priority in a final list gets 204 and moves nothing.
- **A change that isn't planned by `final_at` misses that list,** with no warning, however early it
  was acknowledged. During an outage, the crew may have sent up the last list that it saw. To be
  sure of a change, fetch the plan before `final_at`.
- A flown pass that's reopened can be rewritten, with no other change, and its true report is then
  refused. A segment that never came down can then count as sent, unless the pass is canceled or
  reported. So **report flown passes before setting the clock back.** Starting the server with its
  clock too early is enough to rewrite them.
- The quotas are for each mission, so any account can fill the server's memory or disk. Everyone's
  uploads then get 507, and with the memory full, even plans and logging in can get 503.
- The server opens data from before there was a `final_at`, a report or a way to change a priority,
  but going back to such a build takes a backup.

slow/largest.py tries the largest cases. On four cores, recomputing and fetching a plan of 100,000
segments and 10,000 passes takes 2 to 4 s, or up to about 6 s straight after a burst of uploads.
Reporting a list of 100,000 takes up to about 1 s, during which other writes wait. The server uses
up to about 350 MB.

## What's proved, and what's only tested

The compiler proves these, whatever is stored:
- A pass's capacity is exact to the bit and never overflows, and its list never exceeds it.
- A plan is computed with each stored segment just once, and whole, in a list or in the leftovers.
  None is in a pass that starts before it was recorded.
- No leftover would fit in a pass that it could still join, even in place of lower priorities.
- Outside the final lists, segments are in order of priority, and each has the earliest pass that it
  can join and that those ahead of it left room in.
- From one plan to the next, a final list keeps its segments and their order, less its misses, if
  the earlier plan kept these rules.
- Only a plan that was computed this way is saved. `GET /plan` shows the saved one, and only after
  it has seen that every earlier change is planned, and that the clock hasn't reopened a list.
- A pass is only reported once it's over, and is then never canceled. A miss is never taken back.
- A segment is never removed, and nothing of it changes but its priority.
- Only the roles in the table above can change the crew, the segments, the passes or the reports.
- Only the crew can read a mission's name, segments, passes, reports and plan. That doesn't cover
  their ids, or which pass received a segment.

The proofs trust the store to keep what it's given, and sign-in to name the right user. They don't
cover reading a request or writing its reply, and they don't say that a request is ever accepted or
that planning ever finishes. `stet prove --list-claims` has their exact words.

The server also checks each change as it's saved, and refuses one that would break these:
- A new plan leaves every final list alone, apart from its misses, even one that became final while
  the plan was being computed.
- No segment is received in two passes, a mission keeps a lead, and its crew and its misses are
  within their quotas.

The rest is only tested, including these:
- Valid requests are accepted, bad ones get the right refusal, and what's stored is what you sent. A
  download has the bytes that were uploaded.
- Acknowledged changes are kept and planned through races, crashes, power failures and a failing
  disk, and a retry gets its first reply and isn't done twice.
- A final list that you've fetched, from a plan or from a 202, is the same in every later plan, less
  its misses, through those same failures.
- A reopened list is planned afresh, and busy or failing missions don't keep others from their turn.
- Ties follow the order of upload, a mission's quotas have the sizes above, and older data opens
  with the same lists. The quota on bytes is tried at 100 bytes in place of 4 TiB.
- An outsider learns nothing from a write or from the list of missions. Timing isn't covered.
