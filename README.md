# Telemetry dump pass planner

An HTTP service that stores a satellite's recorded telemetry segments, and plans which to downlink
in each ground pass. It takes the highest priority first, and gives each segment the earliest pass
that it can join and that has room for all of it. The rest are listed as leftovers. The plan is
recomputed in the background after each upload, new pass or cancellation.

## Running it

    stet build
    tmp/main

It listens on `HOST` and `PORT` (127.0.0.1:8080), and keeps its data in the folder `DATA` (data).
Then, in another shell:

    api=http://127.0.0.1:8080
    field() { python3 -c "import json, sys; print(json.load(sys.stdin)['$1'])"; }

    token=$(curl -s $api/join --json '{"name": "ann", "password": "a long password"}' | field token)
    call() { curl -s -H "Authorization: Bearer $token" "$@"; }
    mission=$api/missions/$(call $api/missions --json '{"name": "Aurora"}' | field id)

    call $mission/passes --json '{"starts_at": "2035-01-01T10:00:00Z",
      "ends_at": "2035-01-01T10:10:00Z", "setup_seconds": 30, "bits_per_second": 2000000}'
    segment=$(call "$mission/segments?name=readme.tlm&priority=5&recorded_at=2027-01-01T08:00:00Z" \
      --data-binary @README.md | field id)

    call $mission/plan
    call $mission/segments/$segment/file | cmp - README.md

## Routes

`POST /join` and `POST /login` take a `name` and a `password`, and return a bearer token, which
`POST /logout` ends. `POST /missions` takes a `name` and makes you that mission's lead, and
`GET /missions` lists yours. The rest are under `/missions/ID`, and a lead may use them all.

| Route | Who | What it does |
|-|-|-|
| `GET /crew` | any role | Lists the crew |
| `PUT /crew/NAME` | lead | Gives an account a `role`: `lead`, `engineer`, `planner` or `operator` |
| `DELETE /crew/NAME` | lead | Takes it off the crew |
| `POST /segments?name=&priority=&recorded_at=` | engineer | Stores the request's body as a segment |
| `GET /segments` | any role | Lists the segments, each with its size and SHA-256 |
| `GET /segments/ID/file` | any role | Downloads one |
| `POST /passes` | planner | Enters a pass, as above |
| `GET /passes` | any role | Lists the passes |
| `DELETE /passes/ID` | planner | Cancels one |
| `GET /plan` | any role | Returns `downlinks`, each a `pass` with its ordered `segments`, and `leftovers` |

- `GET /plan` waits for a plan that covers every earlier change. If there's none after 20 s, it
  answers 202 with `{"status": "planning"}`, and you should ask again.
- Times are RFC 3339. `capacity_bits` and `unused_bits` are in quotes, since they can pass 64 bits.
- Missions, segments and passes come in pages of `items`. Pass a page's `next` as `?from=`, and up
  to 1,000 as `?limit=`.
- To retry a write safely, send an `Idempotency-Key` header.

## What's proved, and what isn't

Proved, of the capacity and the planner, for every input:
- A pass's capacity is its length after set-up times its rate, rounded down to a whole bit, and
  working it out never overflows.
- The plan has each pass once, and each segment once and whole, in a pass or in the leftovers.
- A pass's segments never add up to more than its capacity.
- No segment is put in a pass that starts before it was recorded, or added to one that has begun.
- No leftover would fit in a pass that it could have joined, even if every segment of a lower
  priority were taken out of that pass.
- Each pass's list goes from the highest priority to the lowest.

Checked each time that something is saved:
- The caller's role allows the change, a stored segment is never changed or removed, and each change
  to segments or passes marks the plan to be recomputed.
- A new plan doesn't change the list of a pass that has begun.

Only tested:
- Handing the stored segments and passes to the planner, and saving and showing its plan, including
  under races, crashes, power failures and a failing disk.
- That a segment gets the earliest pass with room, and how ties are settled.
- That a download is the file that was uploaded, and that missions can't see each other's data.
- That a busy mission doesn't keep the others from getting plans.

slow/largest.py fills a mission with 100,000 segments and 10,000 passes, and sends a 4 GiB file. On
four cores, recomputing and fetching that plan takes 2 to 4 s, and the server uses about 220 MB.
