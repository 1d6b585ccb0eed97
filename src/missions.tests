import server/scenarios { anonymous, kill, start, stored_rows }
import ./scenes { found_mission, sign_up, with_server }

with scenarios

test "a mission needs a signed-in founder and a name, and survives a crash" {
  with_server(() => {
    ann = sign_up("ann")
    expect anonymous().post("/missions", `{"name":"Aurora"}`).status() == 401
    expect ann.post("/missions", `{"name":" "}`).status() == 400
    expect ann.post("/missions", `{"name":"Aurora"}`).text_at("name") == "Aurora"

    kill()
    start([])
    expect stored_rows("missions").size == 1
  })
}
