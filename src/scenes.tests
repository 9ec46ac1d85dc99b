// What the scenario tests share. They run the real server on a simulated network, disk and clock.
import json
import server/scenarios { TestClient, anonymous, as_user }
import ./main

pub fn with_server(scene: fn()) {
  scenarios.run(main.main, settings: ["ADMIN_NAME=root", "ADMIN_PASSWORD=root password"], scene)
}

pub fn sign_up(name: Str) -> TestClient {
  as_user(name).with_login(anonymous().post("/join", "name={name}&password={name}+password", :form))
}

pub fn log_in(name: Str) -> TestClient {
  as_user(name)
    .with_login(anonymous().post("/login", "name={name}&password={name}+password", :form))
}

// A course, with its instructor and the path that its routes are under.
pub data Class { path: Text, instructor: TestClient }

pub fn open_course(name: Str) -> Class {
  instructor = sign_up("{name}-prof")
  body = json.object().put("name", name).put("title", name).put("instructor", instructor.name)
  expect log_in("root").post("/courses", body.finish()).status() == 201
  Class { path: "/courses/{name}", instructor }
}

// Signs someone up, and puts them on the roster.
pub fn Class.add(self, name: Str, role: Str = "student") -> TestClient {
  client = sign_up(name)
  body = json.object().put("role", role).finish()
  expect @instructor.put("{@path}/people/{name}", body).status() == 200
  client
}
