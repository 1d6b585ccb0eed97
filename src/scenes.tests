// Steps that the scenario tests share.
import json
import server/scenarios { TestClient, anonymous, as_user }
import ./main

pub fn with_server(scene: fn()) { scenarios.run(main.main, scene) }

pub fn sign_up(name: Str) -> TestClient {
  as_user(name).with_login(anonymous().post("/join", "name={name}&password={name}+password", :form))
}

// Returns the new mission's path.
pub fn found_mission(lead: TestClient) -> Text {
  reply = lead.post("/missions", json.object().put("name", "{lead.name}'s mission").finish())
  "/missions/{reply.text_at("id")}"
}

// Signs someone up, and gives them a role in the mission.
pub fn hire(lead: TestClient, mission: Str, name: Str, role: Str) -> TestClient {
  member = sign_up(name)
  reply = lead.put("{mission}/crew/{name}", json.object().put("role", role).finish())
  expect reply.status() == 204
  member
}
