// A change to a lease can't be undone, so it mustn't go ahead on a body that it only partly read.
import json
import keys
import server/scenarios
import ./scenes { id_in, new_lease, new_tenant, owner, usual_lease, with_desk }

with scenarios
with Keys, keys.KeyChecks = scenes.server_keys()

// All that staff can see of a lease.
fn everything_about(lease: Str) -> List<Text> {
  ["", "/charges", "/payments", "/waivers", "/steps"].map(list => owner().get(lease + list).body)
}

test "no change to a lease ignores a field" (value: json.Sample) {
  set_time_limit(2m)
  with_desk(() => {
    lease = new_lease(new_tenant("ann"), "A1", starts_on: "2026-12-01")
    first = id_in(lease, 1)
    changes: List<(Text, Text)> = [
      ("steps", `"number":1`),
      ("steps/{first}/mailed", `"mailed_on":"2027-01-01"`),
      ("charges", `"kind":"other","cents":5`),
      ("charges/{first}/waive", `"cents":5,"reason":"x"`),
      ("payments", `"cents":20001`),
      ("payments/{first}/refund", `"cents":1`),
      ("payments/{first}/reverse", `"reason":"x"`),
      ("move-out", ""),
    ]

    // Each goes through without the extra field, so that's what was refused.
    extra = "\"ended_on\":{json.encode_deep(value.tree())}"
    for (route, fields) in changes {
      seen_before = everything_about(lease)
      body = if fields.is_empty() { "\{{extra}}" } else { "\{{fields},{extra}}" }
      expect owner().post("{lease}/{route}", body).status() == 400
      expect everything_about(lease) == seen_before
      expect owner().post("{lease}/{route}", "\{{fields}}").status() is 200 | 201
    }
  })
}

test "a move-out goes ahead just if its body is empty or an empty object" (value: json.Sample) {
  set_time_limit(2m)
  with_desk(() => {
    lease = usual_lease()
    seen_before = everything_about(lease)
    drawn = json.encode_deep(value.tree())
    for body in [drawn, "\{}{drawn}", " ", "null", "[]", `""`, "\{", "ended_on=2027-02-01"] {
      if body == `{}` { continue }
      expect owner().post("{lease}/move-out", body).status() == 400
      expect owner().post("{lease}/move-out", body, :form).status() == 400
    }

    expect everything_about(lease) == seen_before
    expect owner().post("{lease}/move-out", " \{ }\n", :text).status() == 200
  })
}
