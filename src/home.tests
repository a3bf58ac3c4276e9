// What the scenes share. They run the real server on a simulated network, disk and clock.
import json
import server/scenarios { TestClient, anonymous, as_user }
import ./main

pub const small_disks = `
  {
    "awake": { "name": "ssd", "capacity": 100 },
    "sleeping": [{ "name": "left", "capacity": 1000 }, { "name": "right", "capacity": 1000 }]
  }
  `

pub fn with_server(scene: fn()) { with_disks(small_disks, scene) }

pub fn with_disks(disks: Str, scene: fn()) {
  scenarios.run(
    main.main,
    settings: ["OWNER_NAME=olga", "OWNER_PASSWORD=olga password"],
    files: [("disks.json", disks)],
    scene,
  )
}

pub fn log_in(name: Str) -> TestClient {
  as_user(name)
    .with_login(anonymous().post("/login", "name={name}&password={name}+password", :form))
}

pub fn log_in_owner() -> TestClient { log_in("olga") }

// Has the owner add a member of the family, who then logs in.
pub fn add_member(name: Str) -> TestClient {
  member = json.object().put("name", name).put("password", "{name} password").finish()
  expect log_in_owner().post("/members", member).status() == 201
  log_in(name)
}
