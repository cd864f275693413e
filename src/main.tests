// Starts the real server on a simulated network, disk and clock, for the tests in scenes/.
import server/scenarios { TestClient, anonymous, as_user }
import ./scenes/requests { listed, usual_shop }

pub fn with_new_server(scenario: fn()) {
  scenarios.run(main, settings: ["OWNER_NAME=olga", "OWNER_PASSWORD=olga password"], scenario)
}

// Olga owns the shop, and Ed is its estimator.
pub fn with_server(scenario: fn()) {
  with_new_server(() => {
    olga = log_in("olga")
    _ = sign_up("ed")
    expect olga.put("/shop", usual_shop).status() == 200
    expect olga.put("/estimators/ed", "").status() == 204
    scenario()
  })
}

// Starts this release on what an earlier one saved. The scene is given the paths of Ann's orders.
pub fn after_upgrade(saved: [(Str, [u8])], scene: fn([Text])) {
  paths = saved.map(((name, _)) => "data/{name}")
  files = List.filled_by(paths.size, at => (paths[at][..], saved[at].1))
  scenarios.run(main, files: files, () => scene(listed(log_in("ann"), "")))
}

pub fn sign_up(name: Str) -> TestClient {
  as_user(name).with_login(anonymous().post("/join", "name={name}&password={name}+password", :form))
}

pub fn log_in(name: Str) -> TestClient {
  as_user(name)
    .with_login(anonymous().post("/login", "name={name}&password={name}+password", :form))
}
