#!/usr/bin/env python3
# Every seed from 1 to 150 has to house nearly as many as those seeds' median. It takes about five
# minutes, so the gate doesn't run it. Run it as `PROGRAM=./vouchers slow/seeds.py`.
import json
import os
import re
import statistics
import subprocess
import sys
import tempfile

TOP = os.path.join(os.path.dirname(os.path.abspath(__file__)), "..")
FROM_JULY = {"plan_from": "2027-07", "spent_so_far": 2730000, "budget": 5520000}
SHARED_RESERVE = {"budget": 5600000, "next_year_budget": 6300000, "reserve": 400000}

# Each has a file, changes to it, and the least share of the median that any seed may house.
PROGRAMS = [
    ("examples/riverside.json", {}, 0.95),
    ("examples/riverside.json", {"budget": 5542000}, 0.95),
    ("examples/riverside.json", FROM_JULY, 0.95),
    ("examples/riverside.json", {"least_issued_per_month": 5}, 0.95),
    ("examples/riverside.json", SHARED_RESERVE, 0.95),
    ("examples/city.json", {}, 0.95),
    ("examples/city.json", {"budget": 121000000}, 0.95),
    # With little risk to spare, many vouchers hang on a little of it, so luck counts for more.
    *[("test/near_the_limit.json", {"budget": budget}, 2 / 3)
      for budget in (38290000, 38300000, 38310000)],
]


def move_ins(path, seed):
    command = [os.environ["PROGRAM"], path, "--seed", str(seed)]
    report = subprocess.run(command, capture_output=True, text=True, check=True).stdout
    found = re.search(r"On average, ([\d,.]+) households", report)
    return float(found[1].replace(",", "")) if found else 0.0


has_failed = False
for path, changes, share in PROGRAMS:
    with open(f"{TOP}/{path}") as source, tempfile.NamedTemporaryFile("w") as changed:
        json.dump(json.load(source) | changes, changed)
        changed.flush()
        housed = {seed: move_ins(changed.name, seed) for seed in range(1, 151)}

    median = statistics.median(housed.values())
    worst = min(housed, key=housed.get)
    print(f"{path} {changes}: the median is {median:.1f}, and seed {worst} houses {housed[worst]}")
    has_failed |= housed[worst] < share * median

sys.exit(has_failed)
