#!/usr/bin/env python3
# Tries the built program's advice for the example, as it is, with promises and with a reserve, on a
# separate simulation, which flips a coin for each household each month. It shares no code and no
# random numbers with the program.
import json
import multiprocessing
import os
import random
import re
import statistics
import subprocess

TRIALS = 4000
EXAMPLE = os.path.join(os.path.dirname(os.path.abspath(__file__)), "../examples/riverside.json")


def one_year(entered, promised, plan):
    """Returns the dollars spent this year and owed next year, and each month's vouchers issued."""
    def draw(name):
        return random.uniform(entered[name]["low"], entered[name]["high"])

    find = 1 - (1 - draw("percent_who_find") / 100) ** (1 / entered["search_months"])
    leave = 1 - (1 - draw("percent_who_leave_yearly") / 100) ** (1 / 12)
    increase = draw("percent_rent_increase") / 100

    def payment(lease, month):
        rent, first_renewal = lease
        return rent * (1 + increase) ** max(0, (month - first_renewal) // 12 + 1)

    share = entered["monthly_payments"] / entered["housed"]
    leases = [(share, random.randrange(12)) for _ in range(entered["housed"])]
    searches = [age for age, count in enumerate(entered["searching"]) for _ in range(count)]
    spent, issued = entered["spent_so_far"], []
    for month in range(12 + entered["search_months"]):
        if month < 12:
            free = entered["vouchers"] - len(leases) - len(searches)
            filled = min(promised[month], free)
            spare = max(free - filled - sum(promised[month + 1:]), 0)
            issued.append(filled + min(plan[month] - promised[month], spare))
            searches += [0] * issued[month]
            spent += sum(payment(lease, month) for lease in leases)
            leases = [lease for lease in leases if random.random() >= leave]
        going_on = []
        for age in searches:
            if random.random() < find:
                leases.append((draw("new_payment") * (1 + increase * (month + 1) / 12), month + 13))
            elif age + 1 < entered["search_months"]:
                going_on.append(age + 1)
        searches = going_on
    owed = sum(payment(lease, month) for lease in leases for month in range(12, 24))
    return spent, owed, issued


def cents(text):
    return int(re.sub(r"\D", "", text))


def check_advice(path, entered, promised):
    random.seed(1)
    with open(path, "w") as file:
        json.dump(entered, file)
    command = [os.environ["PROGRAM"], path]
    report = subprocess.run(command, check=True, capture_output=True, text=True).stdout
    rows = [line.split() for line in report.splitlines() if line.startswith("2027-")]
    plan, books = [int(row[-2]) for row in rows[:12]], rows[12:]

    # The printed books balance.
    assert len(books) == 12
    assert all(sum(map(int, row[2:5])) == entered["vouchers"] for row in books), books
    assert sum(cents(row[5]) for row in books) == cents(report.split()[-1])

    # The plan uses most of its 5% limit and no more. The margins are three standard deviations.
    years = [one_year(entered, promised, plan) for _ in range(TRIALS)]
    budget, next_budget = entered["budget"], entered["next_year_budget"]
    shortfalls = [max(spent - budget, 0) + max(owed - next_budget, 0) for spent, owed, _ in years]
    over = sum(shortfall > entered.get("reserve", 0) for shortfall in shortfalls)
    assert 0.035 < over / TRIALS < 0.06, over

    for at, title in enumerate(["Spent this year", "Owed next year"]):
        printed = cents(re.search(title + r" +\$\S+ +(\S+)", report)[1]) / 100
        middle = statistics.median(year[at] for year in years)
        assert abs(printed / middle - 1) < 0.0025, (title, printed, middle)

    for month, row in enumerate(rows[:12]):
        average = statistics.mean(issued[month] for _, _, issued in years)
        assert abs(float(row[-1]) - average) < 0.5, (row, average)

    if any(promised):
        printed = int(re.search(r"wasn't free in (\S+)", report)[1].replace(",", "")) / 100_000
        short = sum(any(map(int.__lt__, issued, promised)) for _, _, issued in years) / TRIALS
        assert 0 < short < 1 and abs(printed - short) < 0.025, (printed, short)

    if "reserve" in entered:
        printed = int(re.search(r"was needed in (\S+)", report)[1].replace(",", "")) / 100_000
        needed = sum(shortfall > 0 for shortfall in shortfalls) / TRIALS
        assert 0.1 < needed < 1 and abs(printed - needed) < 0.025, (printed, needed)
    print(f"{over} of {TRIALS} overspent")


with open(EXAMPLE) as file:
    riverside = json.load(file)

# Vouchers are so few that some are kept back in most years, and June's aren't all free in some.
promising = riverside | {
    "vouchers": 470,
    "budget": 5_825_000,
    "least_issued_per_month": 3,
    "months": [{"month": "2027-06", "least": 53, "most": 60}],
}

# A bad year is over both budgets, so the two years have to share the reserve.
reserved = riverside | {"budget": 5_600_000, "next_year_budget": 6_300_000, "reserve": 400_000}
cases = [
    ("plain.json", riverside, [0] * 12),
    ("promising.json", promising, [3] * 5 + [53] + [3] * 6),
    ("reserved.json", reserved, [0] * 12),
]
with multiprocessing.get_context("fork").Pool(len(cases)) as pool:
    pool.starmap(check_advice, cases)
