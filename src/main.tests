// These tests run the real main on a simulated machine.
import json
import server/scenarios { CommandResult, run_command, write_file }
import ./program { Program }
import ./samples

fn with_tool(scene: fn()) {
  scenarios.run(main, autostart: false, () => {
    write_file("riverside.json", samples.riverside_json)
    scene()
  })
}

fn refused(message: Str) -> CommandResult {
  CommandResult { exit_code: 2, stderr: "vouchers: {message}\n" }
}

test "a file that's missing or wrong is refused" with scenarios {
  with_tool(() => {
    expect run_command("riverside.json --trials 1000").exit_code == 0
    expect run_command("x") == refused(`"x": no such file or folder`)
    write_file("few.json", samples.riverside_json.replace("560", "400"))
    expect run_command("few.json")
      == refused("few.json: housed and searching add up to more than vouchers")
  })
}

// Two households are housed, and three months of the year are left.
fn autumn() -> Program {
  Program {
    ..samples.clockwork_from(9),
    budget: 30_000,
    spent_so_far: 18_000.09,
    next_year_budget: 84_001,
    housed: 2,
    monthly_payments: 2000.01,
    most_issued_per_month: 2,
  }
}

fn run_on(entered: Program, options: Str = "", trials: Int = 1000) -> CommandResult {
  write_file("program.json", json.encode(entered))
  run_command("program.json --trials {trials} {options}".trim())
}

test "a whole report" with scenarios {
  expected = """
    Issue this many vouchers each month, or all the free ones if there are fewer.
    On average, 5.0 households move in with them.

    Month    Issue  Average issued
    2027-10      2             2.0
    2027-11      1             1.0
    2027-12      2             2.0
    Total        5             5.0

    0 of 1,000 fresh trials overspent (0.00%).
    To be 99% sure of the 5% limit, at most 31 may.
    These are few trials for this limit, so the advice may be too cautious. Raise --trials.

                         Budget  Middle trial  95% are within  Trials over
    Spent this year  $30,000.00    $29,000.12      $29,000.12            0
    Owed next year   $84,001.00    $84,000.12      $84,000.12            0

    A trial overspends if it's over either budget.
    Owed next year is twelve months of payments for everyone left housed, if none of them moves out.

    The trial with the middle spending, month by month:

    Month    Issued  Free  Searching  Housed        Paid
    Earlier                                   $18,000.09
    2027-10       2     6          2       2   $2,000.01
    2027-11       1     5          1       4   $4,000.01
    2027-12       2     3          2       5   $5,000.01
    Total                                     $29,000.12

    """
  with_tool(() => expect run_on(autumn()) == CommandResult { stdout: expected })
}

test "the report says when no plan met the limit, and nobody's help is ended" with scenarios {
  with_tool(() => {
    short = run_on(Program { ..autumn(), budget: 20_000 })
    expect short.exit_code == 1
    expect short.stdout.starts_with("No plan met the limit on fresh trials")
    expect short.stdout.contains("1,000 of 1,000 fresh trials overspent (100.00%)")
    expect short.stdout.contains("2027-12       0     8          0       2   $2,000.01")
  })
}

test "issuing nothing can be the plan that meets the limit" with scenarios {
  with_tool(() => {
    full = run_on(Program { ..autumn(), next_year_budget: 25_000 })
    expect full.exit_code == 0
    expect full.stdout.starts_with("Issue no vouchers for the rest of the year.")
  })
}

test "a limit that can't be shown or makes no sense is refused" with scenarios {
  with_tool(() => {
    expect run_on(autumn(), "--limit 0.1")
      == refused("too few trials to be sure of so low a limit: raise --trials")
    expect run_on(autumn(), "--limit 0").stderr.contains("must be above 0 and below 100")
    expect run_on(autumn(), "--limit 100").exit_code == 2
  })
}

// The lines of a report that recommends a plan, with one space between their columns.
fn report_lines(entered: Program, trials: Int = 1000) -> List<Text> {
  ran = run_on(entered, trials: trials)
  expect ran.exit_code == 0
  ran.stdout.lines().map(line => line.words().list().join(" "))
}

// One voucher, from November, for a payment of $1,200 that rises by $5 a month.
fn rising() -> Program {
  Program {
    ..samples.clockwork_from(10),
    vouchers: 1,
    next_year_budget: 20_000,
    new_payment: samples.payments(120_000, 120_000),
    percent_rent_increase: samples.exactly(5),
  }
}

test "a voucher waits if its first payment would be a cent over the budget" with scenarios {
  with_tool(() => {
    short = report_lines(Program { ..rising(), budget: 1204.99 })
    expect short[4..6] == ["2027-11 0 0.0", "2027-12 1 1.0"]
    expect short.has("Owed next year $20,000.00 $14,520.00 $14,520.00 0")

    enough = report_lines(Program { ..rising(), budget: 1205 })
    expect enough[4..6] == ["2027-11 1 1.0", "2027-12 0 0.0"]
    expect enough.has("Spent this year $1,205.00 $1,205.00 $1,205.00 0")
    expect enough.has("Owed next year $20,000.00 $14,520.25 $14,520.25 0")
  })
}

test "half a cent of a first payment goes up" with scenarios {
  entered = Program {
    ..rising(),
    budget: 2000,
    new_payment: samples.payments(120_240, 120_240),
    percent_rent_increase: program.PercentRange { low: 2.5, high: 2.5 },
  }

  with_tool(() => {
    lines = report_lines(entered)
    expect lines.has("Spent this year $2,000.00 $1,204.91 $1,204.91 0")
    expect lines.has("Owed next year $20,000.00 $14,489.04 $14,489.04 0")
  })
}

test "the highest first payments are right to the cent" with scenarios {
  entered = Program {
    ..samples.clockwork_from(8),
    vouchers: 4,
    most_issued_per_month: 1,
    next_year_budget: 10_000_000,
    new_payment: samples.payments(10_000_000, 10_000_000),
    percent_rent_increase: program.PercentRange { low: 99.99, high: 99.99 },
  }

  with_tool(() => {
    lines = report_lines(entered)
    expect lines.has("Owed next year $10,000,000.00 $6,483,156.67 $6,483,156.67 0")
    expect lines.last_items(4) == [
      "2027-10 1 2 1 1 $108,332.50",
      "2027-11 1 1 1 2 $224,997.50",
      "2027-12 1 0 1 3 $349,995.00",
      "Total $683,325.00",
    ]
  })
}

test "every household that November can afford gets a voucher" with scenarios {
  cents = each(100_000, 200_000, 300_000, 399_999, 400_000, 700_000, 800_000)
  entered = Program {
    ..samples.clockwork_from(10),
    budget: samples.amount(cents),
    next_year_budget: 360_000,
    vouchers: 30,
    most_issued_per_month: 10,
  }

  count = cents / 100_000
  with_tool(() => {
    lines = report_lines(entered)
    expect lines[1] == "On average, {count + 10}.0 households move in with them."
    expect lines[4..6] == ["2027-11 {count} {count}.0", "2027-12 10 10.0"]
    expect lines.last_items(1) == ["Total ${count},000.00"]
  })
}

test "a plan doesn't stop short with real rates" with scenarios {
  entered = Program {
    ..samples.riverside(),
    plan_from: autumn().plan_from,
    budget: 531_000,
    spent_so_far: 396_000,
    next_year_budget: 900_000,
    vouchers: 80,
    housed: 40,
    monthly_payments: 44_000,
    searching: [],
    most_issued_per_month: 10,
  }

  with_tool(() => {
    expect report_lines(entered, trials: 10_000)[4..7]
      == ["2027-10 0 0.0", "2027-11 2 2.0", "2027-12 10 10.0"]
  })
}

const forgotten_total =
  "spent_so_far is 0, but some households are housed and plan_from is after year_starts"

test "a total that's left at 0 after the year's first month is refused" with scenarios {
  july = samples.riverside_json
    .replace(`from": "2027-01`, `from": "2027-07`)
    .replace("6000000", "5520000")
  second_month = `
    {
      "year_starts": "2026-12", "plan_from": "2027-01", "budget": 60000, "spent_so_far": 0,
      "vouchers": 10, "housed": 1, "monthly_payments": 1000, "searching": [], "search_months": 4,
      "new_payment": { "low": 1000, "high": 1000 },
      "percent_who_find": { "low": 100, "high": 100 },
      "percent_who_leave_yearly": { "low": 0, "high": 0 },
      "percent_rent_increase": { "low": 0, "high": 0 }
    }
    `
  with_tool(() => {
    write_file("july.json", july)
    expect run_command("july.json") == refused("july.json: {forgotten_total}")
    write_file("second.json", second_month)
    expect run_command("second.json") == refused("second.json: {forgotten_total}")
  })
}

// Three households are housed, two months are left, and a cent has been spent.
fn november() -> Program {
  Program {
    ..samples.clockwork_from(10),
    budget: 9000.01,
    spent_so_far: 0.01,
    next_year_budget: 120_000,
    vouchers: 12,
    housed: 3,
    monthly_payments: 3000,
    most_issued_per_month: 4,
  }
}

test "a total of a cent is taken as entered" with scenarios {
  with_tool(() => {
    lines = report_lines(november(), trials: 1215)
    expect lines[4..6] == ["2027-11 3 3.0", "2027-12 4 4.0"]
    expect lines.last_items(4) == [
      "Earlier $0.01",
      "2027-11 3 6 3 3 $3,000.00",
      "2027-12 4 2 4 6 $6,000.00",
      "Total $9,000.01",
    ]
  })
}

test "a total of 0 is accepted if nobody is housed, even if some are searching" with scenarios {
  entered = Program {
    ..november(),
    budget: 5000,
    spent_so_far: 0,
    housed: 0,
    monthly_payments: 0,
    searching: [2, 1],
  }

  with_tool(() => {
    lines = report_lines(entered, trials: 2000)
    expect lines[4..6] == ["2027-11 2 2.0", "2027-12 4 4.0"]
    expect lines.last_items(4)
      == ["Earlier $0.00", "2027-11 2 7 5 0 $0.00", "2027-12 4 3 4 5 $5,000.00", "Total $5,000.00"]
  })
}

const few_trials =
  "These are few trials for this limit, so the advice may be too cautious. Raise --trials."

test "advice to issue none says when the trials are few for the limit" with scenarios {
  with_tool(() => {
    ran = run_command("riverside.json --trials 1000 --limit 0.6 --seed 85")
    expect ran.exit_code == 0
    expect ran.stdout.lines()[..6] == [
      "Issue no vouchers for the rest of the year.",
      "",
      "0 of 1,000 fresh trials overspent (0.00%).",
      "To be 99% sure of the 0.6% limit, at most 0 may.",
      few_trials,
      "",
    ]
  })
}

test "the trials are few if 39 may overspend, and not if 40 may" with scenarios {
  with_tool(() => {
    expect report_lines(november(), trials: 1214)[9..12]
      == ["To be 99% sure of the 5% limit, at most 39 may.", few_trials, ""]
    expect report_lines(november(), trials: 1215)[9..11]
      == ["To be 99% sure of the 5% limit, at most 40 may.", ""]
  })
}

test "few trials are remarked on even when more of them couldn't help" with scenarios {
  full = Program {
    ..samples.clockwork(),
    budget: 24_000,
    vouchers: 2,
    housed: 2,
    monthly_payments: 2000,
  }

  remark = "\nTo be 99% sure of the 5% limit, at most 31 may.\n{few_trials}\n\n"
  with_tool(() => {
    none_free = run_on(full)
    expect none_free.exit_code == 0 and none_free.stdout.starts_with("Issue no vouchers")
    expect none_free.stdout.contains(remark)

    short = run_on(Program { ..november(), budget: 6000 })
    expect short.exit_code == 1 and short.stdout.starts_with("No plan met the limit")
    expect short.stdout.contains(remark)
  })
}

fn riverside_with(fields: Str) -> CommandResult {
  write_file("program.json", samples.riverside_json.replace(`"most_issued_per_month": 20`, fields))
  run_command("program.json --trials 1000")
}

test "a month that's closed can't have a promise" with scenarios {
  fields = `"least_issued_per_month": 2, "months": [{"month": "2027-11", "most": 0}]`
  with_tool(() => {
    expect riverside_with(fields)
      == refused("program.json: 2027-11 has a least that's above its most")
  })
}

test "a least of 0, and entries that change no month's numbers, make no difference to the report"
    with scenarios {
  fields = `
    "most_issued_per_month": 20, "least_issued_per_month": 0,
    "months": [{"month": "2027-02"}, {"month": "2027-05", "least": 0, "most": 20}]
    `
  with_tool(() => expect riverside_with(fields) == run_command("riverside.json --trials 1000"))
}

test "a reserve of 0 makes no difference to the report, and one below 0 is refused" with scenarios {
  with_tool(() => {
    expect riverside_with(`"most_issued_per_month": 20, "reserve": 0.00`)
      == run_command("riverside.json --trials 1000")
    below = riverside_with(`"reserve": -0.01`)
    expect below.exit_code == 2 and below.stdout == "" and below.stderr.contains("reserve")
  })
}

test "the reserve changes nothing in the books of staff's own plan" with scenarios {
  level = `"least_issued_per_month": 12, "most_issued_per_month": 12`
  with_tool(() => {
    (bare, reserved) = (riverside_with(level), riverside_with(level + `, "reserve": 900000`))
    expect (bare.exit_code, reserved.exit_code) == (1, 0)
    expect reserved.stdout.lines().last_items(19) == bare.stdout.lines().last_items(19)
  })
}

const reserve_shared: [u8] = embed "../test/reports/reserve_shared.json"

test "too low a limit, a repeated past month and too many searching are refused" with scenarios {
  months = `
    "months": [
      {"month": "2027-03", "most": 1}, {"month": "2027-11", "most": 2},
      {"month": "2027-03", "least": 1}
    ], "reserve"
    `
  with_tool(() => {
    write_file("good.json", reserve_shared)
    expect run_command("good.json --trials 1000 --limit 0.59")
      == refused("too few trials to be sure of so low a limit: raise --trials")

    write_file("twice.json", reserve_shared.replace(`"reserve"`, months))
    expect run_command("twice.json") == refused("twice.json: 2027-03 is listed twice in months")

    write_file("crowded.json", reserve_shared.replace("[]", "[8, 4]"))
    expect run_command("crowded.json")
      == refused("crowded.json: housed and searching add up to more than vouchers")
  })
}
