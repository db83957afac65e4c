import ./samples { Few, Sketch }

// Returns why a file is refused, or "accepted".
fn refusal(source: [u8]) -> Text {
  _ = parse(source) catch e { return "{e}" }
  "accepted"
}

// The example's file, once `from` is replaced by `to`.
fn edited(from: Str, to: Str, spent: Str = "0.00") -> List<u8> {
  samples.riverside_json.replace(`so_far": 0.00`, `so_far": ` + spent).replace(from, to)
}

test "the example is read exactly" {
  riverside = samples.riverside()
  expect riverside.monthly_payments.units == 45_123_075
  expect riverside.first_month() == 0
  expect riverside.next_budget() == 6_600_000
  expect riverside.pace(0) == 20
}

test "what's left out falls back on this year's budget and on the number of vouchers" {
  bare = Program { ..samples.riverside(), next_year_budget: none, most_issued_per_month: none }
  expect bare.next_budget() == 6_000_000
  expect bare.pace(0) == 560
}

test "figures that can't be true are refused" {
  expect refusal(edited("560", "429")) == "accepted"
  expect refusal(edited("560", "428")).contains("add up to more than vouchers")
  expect refusal(edited("[9, 6, 4]", "[1, 1, 1, 1, 1]")).contains("more entries than search_months")
  expect refusal(edited(`from": "2027-01`, `from": "2027-12`, spent: "5000000")) == "accepted"
  expect refusal(edited(`from": "2027-01`, `from": "2028-01`)).contains("one of the twelve months")
  expect refusal(edited(`from": "2027-01`, `from": "2026-12`)).contains("one of the twelve months")
  expect refusal(edited("2027-01", "9999-02")).contains("must end by 9999")
  expect refusal(edited("410", "0")).contains("monthly_payments is over")
  expect refusal(edited("451230.75", "0")).contains("monthly_payments is 0")
  expect refusal(edited("451230.75", "451230.755")).contains("monthly_payments")
  expect refusal(edited("6000000.00", "-1")).contains("budget")
  expect refusal(edited(`"low": 55`, `"low": 76`)).contains("low is above high")
  expect refusal(edited(`"high": 75`, `"high": 101`)).contains("percent_who_find.high")
  expect refusal(edited("next_year_budget", "next_years_budget")).contains("next_years_budget")
}

test "a total is taken as entered, unless it's 0 with households housed after the first month" (
  sketch: Sketch,
  starts_after_january: Month,
  cents: Few,
) {
  base = sketch.program()
  entered = Program {
    ..base,
    year_starts: base.year_starts.plus_months(starts_after_january) else panic("it's in 2027"),
    plan_from: base.plan_from.plus_months(starts_after_january) else panic("it's by 2028"),
    spent_so_far: 777.77,
  }

  total = samples.amount(cents)
  source = json.encode(entered).replace(`"spent_so_far":777.77`, `"spent_so_far":` + "{total}")
  is_forgotten = cents == 0 and sketch.housed > 0 and sketch.first_month > 0
  parsed = parse(source) catch e {
    expect is_forgotten and "{e}".starts_with("spent_so_far is 0")
    return
  }

  expect not is_forgotten
  expect parsed == Program { ..entered, spent_so_far: total }
}

test "the households' payments add up to the total that was entered" (housed: u8, cents: u16) {
  sample = Program {
    ..samples.riverside(),
    housed: Int(housed) + 1,
    monthly_payments: Usd.units(Int(cents) + 1),
  }

  shares = List.filled_by(sample.housed, household => sample.current_payment_cents(household))
  expect shares.sum() == sample.monthly_payments.units
}

// The example's file, planned from April, with more fields.
fn april_with(fields: Str) -> List<u8> {
  edited(`from": "2027-01`, `from": "2027-04`, spent: "1350000, " + fields)
}

test "a month's most replaces the usual one, in any order, and is at most the vouchers" {
  entered = parse(april_with(`
    "months": [
      {"month": "2027-12", "most": 2000000}, {"month": "2027-04", "most": 0},
      {"month": "2027-06", "most": 30}, {"month": "2027-05"}
    ]
    `))
  expect List.filled_by(9, later => entered.pace(3 + later)) == [0, 20, 30, 20, 20, 20, 20, 20, 560]
}

test "a month's least replaces the usual one, which is 0 unless it's given" {
  months = `
    "months": [
      {"month": "2027-12", "least": 0}, {"month": "2027-05", "most": 9},
      {"month": "2027-06", "least": 25, "most": 30}
    ]
    `
  expect parse(april_with(months)).promised == [0, 0, 0, 0, 0, 25, 0, 0, 0, 0, 0, 0]
  expect parse(april_with(`"least_issued_per_month": 5, ` + months)).promised
    == [0, 0, 0, 5, 5, 25, 5, 5, 5, 5, 5, 0]
}

test "a month to be planned is refused by name if its least is above its most or the vouchers" {
  expect refusal(april_with(`"least_issued_per_month": 20`)) == "accepted"
  expect refusal(april_with(`"least_issued_per_month": 21`))
    == "2027-04 has a least that's above its most"
  expect refusal(
    april_with(`"least_issued_per_month": 2, "months": [{"month": "2027-11", "most": 0}]`)
  ) == "2027-11 has a least that's above its most"
  expect refusal(april_with(`"months": [{"month": "2027-12", "least": 21}]`))
    == "2027-12 has a least that's above its most"
  expect refusal(april_with(`"months": [{"month": "2027-06", "least": 560, "most": 600}]`))
    == "accepted"
  expect refusal(april_with(`"months": [{"month": "2027-06", "least": 561, "most": 600}]`))
    == "2027-06 has a least that's above vouchers"
  expect refusal(april_with(`"least_issued_per_month": 2000000`))
    == "2027-04 has a least that's above vouchers"
}

test "the usual least may be above the usual most if no month to be planned has both" {
  entries =
    List.filled_by(9, later => `{"month": "2027-` + (4 + later).zero_pad(2) + `", "most": 30}`)
  expect refusal(april_with(`"least_issued_per_month": 30, "months": [` + entries.join(",") + "]"))
    == "accepted"
}

test "a month that's before plan_from has no effect" {
  expect parse(april_with(`"months": [{"month": "2027-03", "least": 2000000, "most": 1}]`))
    == parse(april_with(`"months": []`))
}

test "a month that's outside the year or listed twice is refused by name" {
  expect refusal(april_with(`"months": [{"month": "2026-12"}]`))
    == "2026-12 is outside the budget year"
  expect refusal(april_with(`"months": [{"month": "2028-01"}]`))
    == "2028-01 is outside the budget year"
  expect refusal(
    april_with(`"months": [{"month": "2027-01"}, {"month": "2027-06"}, {"month": "2027-01"}]`)
  ) == "2027-01 is listed twice in months"
}

test "an entry that makes no sense is refused" {
  expect refusal(april_with(`"months": [{"month": "2027-06", "most": -1}]`))
    .contains("months[0].most")
  expect refusal(april_with(`"months": [{"month": "2027-06", "mots": 1}]`))
    .contains("isn't allowed")
  expect refusal(april_with(`"months": [{"most": 1}]`)).contains("months[0].month")
  expect refusal(april_with(`"least_issued_per_month": -1`)).contains("least_issued_per_month")
  expect refusal(april_with(`"promised": []`)).contains("isn't allowed")
  expect refusal(april_with(`"own_most": []`)).contains("isn't allowed")
}

test "the reserve is 0 unless it's given, and has the budget's range" {
  expect samples.riverside().reserve == 0
  expect parse(april_with(`"reserve": 0`)) == parse(april_with(`"months": []`))
  expect parse(april_with(`"reserve": 50000.01`)).reserve.units == 5_000_001
  expect refusal(april_with(`"reserve": 10000000000000`)) == "accepted"
  bad = each("-0.01", "10000000000000.01", "0.001", "1e30", `"lots"`, "null", "[]")
  expect refusal(april_with(`"reserve": ` + bad)).contains("reserve")
}

test "the reserve isn't part of a next year's budget that's left out" {
  expect Program { ..samples.riverside(), next_year_budget: none, reserve: 1 }.next_budget()
    == 6_000_000
}
