import json
import tasks
import server/scenarios
import ./scenes { sign_up, with_server }
import ./story { map_items, pass_at, Story }

with scenarios

test "a planner enters a pass, and cancels it" {
  with_server(() => {
    lead = Story(sign_up("ann"))
    var planner = lead.hire("bo", "planner")
    planner.enter("A", pass_at("10:00", bytes: 100, setup_seconds: 50))
    listed = lead.get("passes")
    expect listed.text_at("items.0.id") == planner.id("A")
    expect listed.text_at("items.0.capacity_bits") == "800"

    statuses = simulate(only: [], () => {
      tasks.map([planner.caller, lead.caller], caller => planner.by(caller).cancel("A").status())
    })

    expect statuses.sorted() == [204, 404]
    expect lead.get("passes").int_at("items.size") == 0
  })
}

test "passes come in pages by their entry, and in the plan by their start" {
  with_server(() => {
    var story = Story(sign_up("ann"))
    for (name, starts) in [("A", "12:00"), ("B", "10:00"), ("C", "11:00")] {
      story.enter(name, pass_at(starts))
    }

    (a, b, c) = (story.id("A"), story.id("B"), story.id("C"))
    first = story.get("passes?limit=2")
    expect map_items(first, "items", at => first.text_at("{at}.id")) == [a, b]
    last = story.get("passes?limit=2&from={first.text_at("next")}")
    expect map_items(last, "items", at => last.text_at("{at}.id")) == [c]
    expect last.json_at("next") == "null"

    plan = story.plan()
    expect map_items(plan, "downlinks", at => plan.text_at("{at}.pass.id")) == [b, c, a]
    for (limit, status) in [(0, 400), (1, 200), (1_000, 200), (1_001, 400)] {
      expect story.get("passes?limit={limit}").status() == status
    }
  })
}

test "a capacity past 64 bits is sent exactly" {
  with_server(() => {
    story = Story(sign_up("ann"))
    reply = story.caller.post(
      "{story.mission}/passes",
      """
        \{"starts_at": "2028-01-01T00:00:00Z", "ends_at": "2028-01-02T00:00:00Z",
         "setup_seconds": 0.5, "bits_per_second": 9000000000000000000\}
        """,
    )

    expect reply.text_at("capacity_bits") == "777595500000000000000000"
  })
}

test "a pass that makes no sense, or has begun, is refused" {
  with_server(() => {
    story = Story(sign_up("ann"))
    good = json.encode(pass_at("10:00", bytes: 100, setup_seconds: 50))
    for bad in [
      good.replace("10:01", "10:00"),
      good.replace("10:01", "09:59"),
      good.replace("10:00:00", "09:00:00"),
      good.replace(":50", ":-1"),
      good.replace(":50", ":1e300"),
      good.replace(":80", ":0"),
      good.replace(":80", ":9223372036854775808"),
    ] {
      expect story.caller.post("{story.mission}/passes", bad).status() == 400
    }

    expect story.get("passes").int_at("items.size") == 0
  })
}
