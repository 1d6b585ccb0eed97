// The server, the accounts and the clock of a scenario test. story.tests has the steps in a
// mission.
import json
import time
import server/scenarios { Reply, TestClient, anonymous, as_user, move_clock }
import ./main

pub fn with_server(scene: fn()) { scenarios.run(main.main, scene) }

// Runs a scene on a server that a test has put together itself, around `main.serve`.
pub fn with_other_server<E>(server: concurrent fn() fails E, scene: fn()) {
  scenarios.run(() => {
    server() catch _ { return 1 }
    0
  }, scene)
}

pub fn sign_up(name: Str) -> TestClient {
  as_user(name).with_login(anonymous().post("/join", "name={name}&password={name}+password", :form))
}

pub fn send_mission(founder: TestClient, name: Str) -> Reply {
  founder.post("/missions", json.object().put("name", name).finish())
}

// A scene begins at 09:00 on this day. `clock` is such as "10:00" or "10:00:05".
pub fn today_at(clock: Str) -> Text {
  if clock.count(":") == 1 { "2027-03-01T{clock}:00Z" } else { "2027-03-01T{clock}Z" }
}

pub fn moment_at(clock: Str) -> Moment { time.parse(today_at(clock)) else panic("it's a time") }
pub fn set_clock(clock: Str) { move_clock(moment_at(clock) - Clock.now()) }
