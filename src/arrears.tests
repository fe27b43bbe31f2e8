import ./scenes { on }

// Asks for a step of the usual policy, on a lease whose rent of January 1 is unpaid.
fn step_name(done_on: [Str], number: Int, today: Str) -> Text {
  case = Case { policy: scenes.usual_policy(), done_on: done_on.map(on) }
  case.allowed_step(number, on("2027-01-01"), on(today)).name
}

expect step_name([], 1, "2027-01-06") fails :not_overdue
expect step_name([], 1, "2027-01-07") == "Late notice"
expect step_name(["2027-01-07"], 2, "2027-01-17") fails :still_waiting
expect step_name(["2027-01-07"], 2, "2027-01-18") == "Final notice"
expect step_name(["2027-01-07", "2027-01-18"], 3, "2027-02-02") == "Lockout"

// However late the account is, no step is skipped or repeated, and a late notice gets its whole
// wait.
expect step_name([], 3, "9999-12-31") fails :not_next
expect step_name(["2027-01-07"], 1, "9999-12-31") fails :not_next
expect step_name(["9999-12-30"], 2, "9999-12-31") fails :still_waiting

// The clock has been set back.
expect step_name(["2027-04-01"], 2, "2027-03-01") fails :still_waiting

fn fit(done_on: [Str], number: Int, day: Str, is_open: Bool = true) -> Fit {
  case = Case { policy: scenes.usual_policy(), done_on: done_on.map(on) }
  case.fit_mailing(number, on(day), is_open)
}

expect fit(["2027-01-07"], 1, "9999-12-31") == :fits
expect fit(["2027-01-07", "2027-01-20"], 1, "2027-01-09") == :fits
expect fit(["2027-01-07", "2027-01-20"], 1, "2027-01-10") == :clashes
expect fit(["2027-01-07", "2027-01-20"], 2, "2027-01-18") == :fits
expect fit(["2027-01-07", "2027-01-20"], 2, "2027-01-17") == :clashes

// Two notices can't change places, however far apart that leaves them.
expect fit(["2027-01-07", "2027-01-20"], 1, "9999-12-31") == :clashes

const locked_out: [Str; 3] = ["2027-01-07", "2027-01-20", "2027-02-05"]

expect fit(locked_out, 2, "2027-01-21") == :fits
expect fit(locked_out, 2, "2027-01-22") == :lapses_lockout
expect fit(locked_out, 2, "9999-12-31") == :lapses_lockout
expect fit(locked_out, 2, "2027-01-22", is_open: false) == :clashes
expect fit(locked_out, 2, "2027-01-17") == :clashes
expect fit(locked_out, 1, "2027-01-22") == :clashes
