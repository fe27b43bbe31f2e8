import keys
import server/scenarios { anonymous }
import ./scenes { owner, with_server, with_token }

with scenarios
with Keys, keys.KeyChecks = scenes.server_keys()

test "the owner signs in by their token, and a stranger doesn't" {
  with_server(() => {
    expect owner().get("/me").text_at("role") == "owner"
    expect anonymous().get("/me").status() == 401
    expect with_token("eve", "a guess at the owner's token").get("/me").status() == 401
  })
}
