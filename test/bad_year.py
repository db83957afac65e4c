#!/usr/bin/env python3
# Does what README.md tells careful staff to do, and checks the plans that they'd get.
import json
import os
import re
import subprocess

HERE = os.path.dirname(os.path.abspath(__file__))


def read(path):
    with open(os.path.join(HERE, path)) as file:
        return json.load(file)


def only(rate):
    return {"low": rate, "high": rate}


def run(entered, *options):
    """Returns each month's Issue, and the percentage of trials that overspent."""
    with open("program.json", "w") as file:
        json.dump(entered, file)
    command = [os.environ["PROGRAM"], "program.json", "--trials", "20000", *options]
    report = subprocess.run(command, capture_output=True, text=True).stdout
    opening, evidence = report.split("fresh trials overspent")
    rows = [line.split() for line in opening.splitlines() if line.startswith("2027-")]
    return {row[0]: int(row[-2]) for row in rows}, float(re.search(r"\((.*)%\)", evidence)[1])


def risk_of_own(plan, entered):
    months = [{"month": month, "least": count, "most": count} for month, count in plan.items()]
    return run(entered | {"months": months})[1]


def careful_plan(entered):
    # This has to follow README.md's "Being more careful".
    return run(entered, "--limit", "1")[0]


# Vouchers run out, and each that comes back goes to a lease that costs far more.
riverside = read("../examples/riverside.json")
nearly_full = riverside | {
    "vouchers": 430,
    "next_year_budget": 6_480_000,
    "new_payment": {"low": 1700, "high": 2300},
    "percent_who_leave_yearly": {"low": 5, "high": 20},
    "percent_rent_increase": {"low": 3, "high": 4},
}

# This overspends if everyone leaves, but not if nobody does.
small = read("reports/move_outs_cost_more.json")
assert [run(small | {"percent_who_leave_yearly": only(rate)})[1] for rate in (0, 100)] == [0, 100]

for entered, cheaper, costlier in [(riverside, "high", "low"), (nearly_full, "low", "high")]:
    # Being careful never gives a riskier plan.
    usual, careful = run(entered)[0], careful_plan(entered)
    risks = [risk_of_own(plan, entered) for plan in (careful, usual)]
    assert sum(careful.values()) > 0 and risks[0] < risks[1] <= 5, risks

    # Either end of a range may be the costlier, and the limit needn't hold there.
    leaving = entered["percent_who_leave_yearly"]
    risks = [
        risk_of_own(usual, entered | {"percent_who_leave_yearly": only(leaving[end])})
        for end in (cheaper, costlier)
    ]
    assert risks[0] < 5 < risks[1], risks
