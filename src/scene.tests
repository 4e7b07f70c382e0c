// Helpers for the tests that run the whole server on a simulated network, disk and clock.
import json
import server/scenarios { Reply, TestClient, as_user }
import ./main

const coach_token = "coach-token-0123456789"

pub fn with_server(scene: fn()) {
  scenarios.run(main.main, settings: ["COACH_TOKENS=anna:{coach_token}"], scene)
}

pub fn with_token(name: Str, token: Str) -> TestClient {
  as_user(name).with_header("authorization", "Bearer {token}")
}

pub fn coach() -> TestClient { with_token("coach", coach_token) }

pub fn add_workstation(name: Str) -> Reply {
  coach().post("/workstations", json.object().put("name", name).finish())
}

// Returns a refusal as its status and code, such as "409 name_taken".
pub fn refusal(reply: Reply) -> Text { "{reply.status()} {reply.text_at("error")}" }
