// Helpers for the scenes, which run the real server on a simulated network, disk and clock.
import server/scenarios { Reply, TestClient, anonymous, as_user }
import ./main

// Sue is the first superintendent.
pub fn with_server(scene: fn()) {
  settings = ["SUPERINTENDENT_NAME=sue", "SUPERINTENDENT_PASSWORD=sue password"]
  scenarios.run(main.main, settings: settings, scene)
}

pub fn log_in(name: Str) -> TestClient {
  as_user(name)
    .with_login(anonymous().post("/login", "name={name}&password={name}+password", :form))
}

// The status, followed by the error's code if there is one, as in "409 siding_full".
pub fn outcome(reply: Reply) -> Text {
  if reply.status() < 400 {
    "{reply.status()}"
  } else {
    "{reply.status()} {reply.text_at("error")}"
  }
}
