// Staff record the day that a notice was really mailed.
import keys
import server/scenarios
import ./scenes {
  advance, balance_and_credit, balance_and_lockout, case_statuses, due_steps, expect_first_allowed,
  lapsed_steps, mail, new_manager, next_step, owner, pay, pay_on, skip_to, step_on, usual_lease,
  with_desk,
}

with scenarios
with Keys, keys.KeyChecks = scenes.server_keys()

fn lease_with_notice() -> Text {
  lease = usual_lease()
  scenes.advance_through(lease, 1)
  lease
}

fn expect_bad_day(lease: Str, position: Int, day: Str) {
  seen_before = [owner().get(lease).body, owner().get("{lease}/steps").body]
  reply = mail(owner(), lease, position, day)
  expect reply.status() == 409 and reply.text_at("code") == "bad_mailing_day"
  expect [owner().get(lease).body, owner().get("{lease}/steps").body] == seen_before
}

test "a notice shows its mailing day and who recorded it, which are null until then" {
  with_desk(() => {
    (lease, meg) = (lease_with_notice(), new_manager("meg"))
    history = owner().get("{lease}/steps")
    expect history.json_at("items.0.mailed_on") == "null"
    expect history.json_at("items.0.mailing_recorded_by") == "null"

    skip_to("2027-01-10")
    step = mail(meg.client, lease, 1, "2027-01-09")
    expect step.status() == 200 and step.text_at("taken_on") == "2027-01-07"
    expect step.text_at("mailed_on") == "2027-01-09"
    expect step.int_at("mailing_recorded_by") == meg.id
    expect owner().get("{lease}/steps").json_at("items.0") == step.body
  })
}

test "a mailing day is from the notice's own day through today, and can be corrected" {
  with_desk(() => {
    (lease, meg) = (lease_with_notice(), new_manager("meg"))
    skip_to("2027-01-10")
    for day in ["2027-01-06", "2027-01-11", "0001-01-01", "9999-12-31"] {
      expect_bad_day(lease, 1, day)
    }

    expect mail(meg.client, lease, 1, "2027-02-30").status() == 400
    for body in [`{}`, `{"mailed_on":null}`] {
      expect meg.client.post("{lease}/steps/{scenes.id_in(lease, 1)}/mailed", body).status() == 400
    }

    expect next_step(lease) == (2, "2027-01-18")
    expect mail(meg.client, lease, 1, "2027-01-10").text_at("mailed_on") == "2027-01-10"
    expect next_step(lease) == (2, "2027-01-21")

    step = mail(owner(), lease, 1, "2027-01-07")
    expect step.text_at("mailed_on") == "2027-01-07" and step.int_at("mailing_recorded_by") == 1
    expect next_step(lease) == (2, "2027-01-18")
  })
}

test "a payment from before the mailing day still counts toward the notice's sum" {
  with_desk(() => {
    (lease, meg) = (lease_with_notice(), new_manager("meg").client)
    pay_on("2027-01-08", lease, 6_000)
    skip_to("2027-01-10")
    expect mail(meg, lease, 1, "2027-01-09").status() == 200
    expect scenes.charge(meg, lease, "other", 2_000).status() == 201
    expect owner().get("{lease}/steps").int_at("items.0.balance_cents") == 10_000

    expect pay(meg, lease, 4_000).status() == 201
    expect case_statuses(lease) == ["cured"] and balance_and_credit(lease) == (2_000, 0)
  })
}

test "only staff record a mailing day, and only for a notice of that lease" {
  with_desk(() => {
    lease = scenes.lease_with_lien()
    expect mail(owner(), lease, 3, "2027-02-02").text_at("code") == "not_a_notice"
    expect mail(scenes.tenant_of(lease), lease, 1, "2027-01-07").status() == 403

    other = scenes.new_lease(scenes.new_tenant("bo"), "B1")
    path = "{other}/steps/{scenes.id_in(lease, 1)}/mailed"
    expect owner().post(path, `{"mailed_on":"2027-01-07"}`).status() == 404
    expect mail(owner(), lease, 5, "2027-02-10").status() == 404

    _ = step_on("2027-03-13", lease, 5)
    for position in 3..=5 {
      reply = mail(owner(), lease, position, "2027-03-13")
      expect reply.status() == 409 and reply.text_at("code") == "not_a_notice"
    }
  })
}

test "an ended lease takes a mailing day, and its tenant sees it" {
  with_desk(() => {
    lease = lease_with_notice()
    skip_to("2027-01-09")
    expect scenes.move_out(owner(), lease).status() == 200
    skip_to("2027-01-12")
    expect mail(new_manager("meg").client, lease, 1, "2027-01-08").status() == 200

    expect scenes.tenant_of(lease).get("{lease}/steps").text_at("items.0.mailed_on") == "2027-01-08"
    expect balance_and_credit(lease) == (10_000, 0)
    expect owner().get(lease).json_at("next_step") == "null"
  })
}

fn last_notice_on(lease: Str) -> Text { owner().get(lease).text_at("last_notice_on") }

test "a notice's wait counts from its mailing day" {
  with_desk(() => {
    lease = lease_with_notice()
    skip_to("2027-01-10")
    expect mail(new_manager("meg").client, lease, 1, "2027-01-09").status() == 200
    expect last_notice_on(lease) == "2027-01-09"
    expect_first_allowed(lease, 2, "2027-01-20")
  })
}

test "only the owner replaces a mailing day with an earlier one" {
  with_desk(() => {
    (lease, meg) = (scenes.lease_with_notices(), new_manager("meg"))
    skip_to("2027-02-02")
    recorded = mail(owner(), lease, 2, "2027-01-28")
    expect mail(meg.client, lease, 2, "2027-01-18").status() == 403
    for day in ["2027-01-17", "2027-02-03"] {
      refused = mail(meg.client, lease, 2, day)
      expect refused.status() == 409 and refused.text_at("code") == "bad_mailing_day"
    }

    expect owner().get("{lease}/steps").json_at("items.1") == recorded.body
    expect recorded.int_at("mailing_recorded_by") == 1 and next_step(lease) == (3, "2027-02-12")
    expect advance(meg.client, lease, 3).text_at("code") == "still_waiting"

    expect mail(meg.client, lease, 2, "2027-01-28").status() == 200
    expect mail(meg.client, lease, 2, "2027-01-29").int_at("mailing_recorded_by") == meg.id
    expect mail(meg.client, lease, 2, "2027-01-28").status() == 403  // Not even their own day.
    expect next_step(lease) == (3, "2027-02-13")

    expect mail(owner(), lease, 2, "2027-01-18").status() == 200
    expect next_step(lease) == (3, "2027-02-02")
  })
}

test "an earlier notice takes a mailing day, and only the latest one's moves the lockout" {
  with_desk(() => {
    (lease, meg) = (lease_with_notice(), new_manager("meg").client)
    _ = step_on("2027-01-25", lease, 2)
    skip_to("2027-01-27")
    expect mail(meg, lease, 1, "2027-01-08").status() == 200
    expect last_notice_on(lease) == "2027-01-25" and next_step(lease) == (3, "2027-02-09")

    expect mail(meg, lease, 2, "2027-01-26").status() == 200
    expect last_notice_on(lease) == "2027-01-26"
    expect_first_allowed(lease, 3, "2027-02-10")
  })
}

test "a closed case takes a mailing day, which counts if it reopens" {
  with_desk(() => {
    (lease, meg) = (lease_with_notice(), new_manager("meg").client)
    _ = step_on("2027-01-18", lease, 2)
    pay_on("2027-01-20", lease, 10_000)
    skip_to("2027-01-22")
    expect mail(meg, lease, 2, "2027-01-19").text_at("case_status") == "paid"

    skip_to("2027-01-25")
    expect scenes.reverse_payment(meg, lease, 1).status() == 200
    expect case_statuses(lease) == ["open", "open"]
    expect_first_allowed(lease, 3, "2027-02-03")
  })
}

test "a mailing day is refused if the next notice went out inside its wait" {
  with_desk(() => {
    lease = lease_with_notice()
    _ = step_on("2027-01-19", lease, 2)
    skip_to("2027-01-22")
    for day in ["2027-01-09", "2027-01-22"] { expect_bad_day(lease, 1, day) }
    expect mail(owner(), lease, 1, "2027-01-08").status() == 200

    // The final notice was mailed late too, which leaves room. It then can't be moved back.
    expect mail(owner(), lease, 2, "2027-01-20").status() == 200
    expect mail(owner(), lease, 1, "2027-01-09").status() == 200
    expect mail(new_manager("meg").client, lease, 2, "2027-01-19").status() == 403
    expect_bad_day(lease, 2, "2027-01-19")
    expect_first_allowed(lease, 3, "2027-02-04")
  })
}

test "a postmark that shows the lockout came too soon lets the tenant in, and the steps start again" {
  with_desk(() => {
    (lease, meg) = (scenes.lease_with_lien(), new_manager("meg").client)
    skip_to("2027-02-11")
    expect_bad_day(lease, 1, "2027-01-08")
    expect mail(meg, lease, 2, "2027-01-20").status() == 200
    expect lapsed_steps(lease) == [3, 4] and case_statuses(lease) == List.filled(4, Text("open"))
    expect balance_and_lockout(lease) == (20_000, false)
    expect due_steps() == [3] and next_step(lease) == (3, "2027-02-04")

    expect advance(meg, lease, 3).status() == 201
    expect_first_allowed(lease, 4, "2027-02-19")
    expect_first_allowed(lease, 5, "2027-03-22")
  })
}

test "a lockout lapses only once a day cuts its wait short, and then for good" {
  with_desk(() => {
    (lease, meg) = (scenes.lease_with_notices(), new_manager("meg").client)
    _ = step_on("2027-02-04", lease, 3)
    expect mail(meg, lease, 2, "2027-01-20").status() == 200
    expect lapsed_steps(lease) == [] and balance_and_lockout(lease) == (20_000, true)

    expect mail(meg, lease, 2, "2027-01-21").status() == 200
    expect lapsed_steps(lease) == [3] and next_step(lease) == (3, "2027-02-05")
    expect advance(meg, lease, 3).text_at("code") == "still_waiting"

    expect mail(owner(), lease, 2, "2027-01-20").status() == 200
    expect lapsed_steps(lease) == [3] and balance_and_lockout(lease) == (20_000, false)
    expect next_step(lease) == (3, "2027-02-04") and advance(meg, lease, 3).status() == 201
  })
}

type Ending = paid | cured | moved_out | sold

test "a mailing day is refused if the lockout came inside its wait, however the case ended" {
  ending = each(Ending.all)
  with_desk(() => {
    lease = scenes.lease_with_lien()
    match ending {
      :paid => pay_on("2027-02-15", lease, 20_000)
      :cured => pay_on("2027-02-15", lease, 10_000)
      :moved_out => expect scenes.move_out(owner(), lease).status() == 200
      :sold => _ = step_on("2027-03-13", lease, 5)
    }

    for day in ["2027-01-19", "2027-01-20"] { expect_bad_day(lease, 2, day) }
    expect mail(owner(), lease, 2, "2027-01-18").status() == 200
  })
}

test "a lapsed lockout doesn't stop a mailing day, and the next lockout waits for it" {
  with_desk(() => {
    lease = scenes.lease_with_lien()
    _ = pay(owner(), lease, 20_000)
    expect scenes.reverse_payment(owner(), lease, 1).status() == 200
    expect mail(owner(), lease, 4, "2027-02-10").text_at("code") == "not_a_notice"
    expect mail(owner(), lease, 2, "2027-01-30").status() == 200
    expect_first_allowed(lease, 3, "2027-02-14")
    expect mail(owner(), lease, 2, "2027-01-31").status() == 200
    expect lapsed_steps(lease) == [3, 4, 3]
  })
}

test "a mailing day in an earlier case goes by that case alone, and by its policy" {
  with_desk(() => {
    lease = lease_with_notice()
    _ = step_on("2027-01-19", lease, 2)
    _ = pay(owner(), lease, 10_000)
    scenes.set_policy(scenes.policy_with_one_notice(wait_days: 3))
    _ = step_on("2027-02-07", lease, 1)

    expect_bad_day(lease, 1, "2027-01-09")
    expect mail(owner(), lease, 2, "2027-02-06").status() == 200
    expect last_notice_on(lease) == "2027-02-07"
    expect_first_allowed(lease, 2, "2027-02-11")
  })
}
