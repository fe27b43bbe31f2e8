import json
import keys
import server/scenarios
import ./scenes { new_manager, new_tenant, owner, usual_policy, with_server }

with scenarios
with Keys, keys.KeyChecks = scenes.server_keys()

test "only the owner sets the policy, and staff read the latest" {
  with_server(() => {
    (meg, ann) = (new_manager("meg").client, new_tenant("ann").client)
    expect meg.get("/policy").text_at("code") == "no_policy"
    expect meg.put("/policy", json.encode(usual_policy())).status() == 403

    for wanted in [usual_policy(), Policy { ..usual_policy(), grace_days: 9 }] {
      expect owner().put("/policy", json.encode(wanted)).status() == 204
      expect meg.get("/policy").body == json.encode(wanted)
    }

    expect ann.get("/policy").status() == 403
  })
}

test "a policy needs a notice, a lien step, waits that aren't negative and each kind of charge" {
  with_server(() => {
    usual = usual_policy()
    for (good, bad) in [
      (json.encode(usual.notices), "[]"),
      (json.encode(usual.lien_steps), "[]"),
      (`"wait_days":10`, `"wait_days":-1`),
      (`,"other"`, ""),
      (`"other"`, `"rent"`),
      (`"other"`, `"other","rent"`),
    ] {
      expect owner().put("/policy", json.encode(usual).replace(good, bad)).status() == 400
    }
  })
}

test "a policy has up to 50 notices, 50 lien steps and 3,650 days in a wait" {
  with_server(() => {
    usual = usual_policy()
    step = `{"name":"Step","wait_days":1}`
    for (extra, status) in [(0, 204), (1, 400)] {
      steps = "[{List.filled(50 + extra, Text(step)).join(",")}]"
      for (part, largest) in [
        (json.encode(usual.notices), steps),
        (json.encode(usual.lien_steps), steps),
        (`"wait_days":10`, "\"wait_days\":{3650 + extra}"),
        (`"lockout_wait_days":7`, "\"lockout_wait_days\":{3650 + extra}"),
      ] {
        expect owner().put("/policy", json.encode(usual).replace(part, largest)).status() == status
      }
    }
  })
}
