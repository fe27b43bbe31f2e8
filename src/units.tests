import keys
import server/scenarios
import ./scenes { new_manager, new_tenant, new_unit, owner, post_unit, with_server }

with scenarios
with Keys, keys.KeyChecks = scenes.server_keys()

test "staff add and list units, each with a label of its own" {
  with_server(() => {
    (meg, ann) = (new_manager("meg").client, new_tenant("ann").client)
    _ = new_unit("A1")
    expect meg.post("/units", `{"label":"A1","rent_cents":500}`).text_at("code") == "label_taken"
    expect meg.get("/units").json_at("items") == `[{"id":1,"label":"A1","rent_cents":10000}]`
    expect ann.get("/units").status() == 403
  })
}

test "an amount is a whole number of cents, from one cent to ten million dollars" {
  with_server(() => {
    for rent in ["0", "-5", "10.5", "1000000001"] {
      expect owner().post("/units", "\{\"label\":\"A1\",\"rent_cents\":{rent}}").status() == 400
    }

    expect owner().post("/units", `{"label":"A1","rent_cents":1000000000}`).status() == 201
  })
}

test "a unit can't be entered again in another case, or with spaces at its ends" {
  with_server(() => {
    _ = new_unit("A1")
    for label in ["a1", "A1 ", " a1"] {
      reply = post_unit(label)
      expect reply.status() == 409 and reply.text_at("code") == "label_taken"
    }

    expect post_unit("A 1").status() == 201
  })
}

// No two of these are the same label. Each is given in both of its cases.
const spellings: List<(Text, Text)> = [
  ("az", "AZ"),
  ("a z", "A z"),
  ("a  z", "a  Z"),
  ("az\t", "Az\t"),
  ("éa", "éA"),
  ("Éa", "ÉA"),
]

type Spelling = Int where 0 <= it <= 5
type Spaces = Int where 0 <= it <= 2

data Entry { spelling: Spelling, is_upper: Bool, before: Spaces, after: Spaces }
type Entries = List<Entry> where it.size <= 20

test "a label is refused just if it's an earlier one but for A to Z's case and its end spaces" (
  entries: Entries,
) {
  set_time_limit(2m)
  with_server(() => {
    var taken = Set<Int>()
    for entry in entries {
      (lower, upper) = spellings[entry.spelling]
      label = "{" ".repeat(entry.before)}{if entry.is_upper { upper } else { lower }}{" ".repeat(entry.after)}"
      reply = post_unit(label)
      if taken.has(entry.spelling) {
        expect reply.status() == 409 and reply.text_at("code") == "label_taken"
      } else {
        expect reply.text_at("label") == label
      }

      taken.add(entry.spelling)
    }
  })
}
