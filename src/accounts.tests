import json
import server/scenarios { anonymous, Reply }
import ./scenes { with_server }

with scenarios

fn try_join(name: Str) -> Reply {
  body = json.object().put("name", name).put("password", "a long password").finish()
  anonymous().post("/join", body)
}

test "an email address is refused as a name, since nobody could enroll it" {
  with_server(() => {
    refused = try_join("ann@uni.edu")
    expect refused.status() == 400 and refused.text_at("error") == "bad_name"

    joined = try_join("ann")
    expect joined.status() == 200 and joined.text_at("name") == "ann"
  })
}
