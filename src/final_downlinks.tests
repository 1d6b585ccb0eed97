// The final lists that come with a 202, while the plan isn't ready. A mission isn't planned again
// for a moment after each plan, so a change that follows one at once is still waiting for its own.
import server/scenarios { set_disk_fault }
import ./scenes {
  enter, final_summary, hire, send_priority, set_clock, short_pass, sign_up, upload, with_server,
}
import ./story { Story }

with scenarios

test "the crew gets a final list while the disk is too full to plan" {
  with_server(() => {
    var story = Story(sign_up("ann"))
    (operator, outsider) = (hire(story.lead, story.mission, "bo", "operator"), sign_up("eve"))
    story.enter("A", "12:00", final: "10:00", room: 2)
    story.enter("B", "14:00", room: 2)
    story.upload("a b", lowest: 2)
    set_clock("10:30")
    story.upload("c")
    expect story.lists() == "[a,b] [c] left:"
    planned = story.plan()

    expect send_priority(story.lead, story.mission, story.id("c"), 9).status() == 204
    set_disk_fault(:full)
    asked_at = Clock.now()
    waiting = operator.get("{story.mission}/plan")
    expect Clock.now() - asked_at >= 20s and waiting.header("retry-after") == "1"
    expect final_summary(waiting) == "[a,b]"
    expect waiting.json_at("final_downlinks.0") == planned.json_at("downlinks.0")
    expect waiting.text_at("final_downlinks.0.unused_bits") == "0"
    expect outsider.get("{story.mission}/plan").status() == 404

    set_disk_fault(:ok)
    expect story.lists() == "[a,b] [c] left:"
    expect not story.plan().contains("final_downlinks")
  })
}

test "a pass that's reported, canceled or still open isn't among the final lists" {
  with_server(() => {
    var story = Story(sign_up("ann"))
    for (name, starts) in [("A", "10:00"), ("B", "11:00"), ("C", "12:00"), ("D", "14:00")] {
      story.enter(name, starts, room: 1)
    }

    story.upload("a b c d")
    set_clock("12:30")
    expect story.report("A", "a").status() == 204
    expect story.lists() == "[a] [b] [c] [d] left:"

    expect story.lead.delete(story.path("B")).status() == 204
    set_disk_fault(:full)
    waiting = story.plan()
    expect final_summary(waiting) == "[c]"
    expect waiting.text_at("final_downlinks.0.pass.id") == story.id("C")

    set_disk_fault(:ok)
    expect story.lists() == "[a] [c] [b] left:d"
  })
}

test "a pass that's in no plan by its final_at has an empty final list" {
  with_server(() => {
    story = Story(sign_up("ann"))
    expect upload(story.lead, story.mission, "a", priority: 1) == "left:a"
    _ = enter(story.lead, story.mission, short_pass("10:00"))
    set_disk_fault(:full)
    expect story.plan().body == `{"status":"planning","final_downlinks":[]}`

    set_clock("10:00")
    waiting = story.plan()
    expect final_summary(waiting) == "[]"
    expect waiting.text_at("final_downlinks.0.unused_bits") == "1600"

    set_disk_fault(:ok)
    expect story.lists() == "[] left:a"
    expect story.plan().json_at("downlinks") == waiting.json_at("final_downlinks")
  })
}
