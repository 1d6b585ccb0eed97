// Steps that the scenario tests share.
import json
import server/scenarios { TestClient, anonymous, as_user }
import ./main

pub fn with_server(scene: fn()) { scenarios.run(main.main, scene) }

pub fn sign_up(name: Str) -> TestClient {
  as_user(name).with_login(anonymous().post("/join", "name={name}&password={name}+password", :form))
}

pub fn log_in(name: Str) -> TestClient {
  as_user(name)
    .with_login(anonymous().post("/login", "name={name}&password={name}+password", :form))
}

// Returns the new mission's path.
pub fn found_mission(lead: TestClient) -> Text {
  reply = lead.post("/missions", json.object().put("name", "{lead.name}'s mission").finish())
  "/missions/{reply.text_at("id")}"
}
