#!/usr/bin/env python3
"""Runs long random lists through the built program, and checks what it prints in exact fractions."""
import bisect
import csv
import io
import json
import math
import os
import random
import subprocess
from fractions import Fraction

CARTON = ["units", "kg", "length_cm", "width_cm", "height_cm"]
BUYERS = [
    {"currency": "USD", "currency_in_yuan": 7.1234, "freight_per_kg": 0.35, "freight_per_cbm": 140,
     "margin_percent": 22.5, "min_margin_percent": 21,
     "rounding": [{"from": 0, "step": 0.001, "endings": [0]},
                  {"from": 1, "step": 0.1, "endings": [0.05, 0.09]},
                  {"from": 20, "step": 1, "endings": [0.49, 0.99]}]},
    {"currency": "VND", "currency_in_yuan": 0.000283, "freight_per_kg": 9000,
     "freight_per_cbm": 1500000, "margin_percent": 12, "min_margin_percent": 12,
     "rounding": [{"from": 0, "step": 100, "endings": [0]},
                  {"from": 50000, "step": 10000, "endings": [9000]}]},
]
rng = random.Random(1)


def make_product(break_count):
    carton = [rng.choice([1, 6, 48, 250])] + [f"{rng.uniform(1, 60):.2f}" for _ in range(4)]
    quantity, cost, breaks = 0, 10 ** rng.uniform(-1, 3), []
    for _ in range(break_count):
        quantity += rng.randint(1, 400)
        cost *= 1 - rng.uniform(-0.05, 0.4) / break_count  # Some costs rise.
        breaks.append((quantity, f"{cost:.6f}"))
    return {"moq": rng.randint(1, 600), "carton": carton, "breaks": breaks}


def nearby_prices(price, bands):
    for band, after in zip(bands, bands[1:] + [{"from": math.inf}]):
        middle = min(max(price, band["from"]), after["from"]) // band["step"]
        for steps in range(middle - 1, middle + 2):
            for ending in band["endings"]:
                if band["from"] <= steps * band["step"] + ending < after["from"]:
                    yield steps * band["step"] + ending


def expected_tiers(product, buyer):
    units = product["carton"][0]
    kg, length, width, height = map(Fraction, product["carton"][1:])
    freight = max(kg * buyer["freight_per_kg"],
                  length * width * height / 10**6 * buyer["freight_per_cbm"]) / units
    quantities = [quantity for quantity, _ in product["breaks"]]
    starts = {math.ceil(Fraction(max(each, product["moq"]), units)) for each in quantities}
    start_by_price, highest = {}, 0
    for cartons in sorted(starts, reverse=True):
        _, cost = product["breaks"][bisect.bisect_right(quantities, cartons * units) - 1]
        landed = Fraction(cost) / buyer["currency_in_yuan"] + freight
        floor = landed * 100 / (100 - buyer["min_margin_percent"])
        target = Fraction(math.ceil(landed * 100 / (100 - buyer["margin_percent"]) * 10**4), 10**4)
        allowed = [price for price in nearby_prices(target, buyer["rounding"]) if price >= floor]
        highest = max(highest, min(allowed, key=lambda price: (abs(price - target), -price)))
        start_by_price[highest] = cartons
    return sorted((cartons, cartons * units, price) for price, cartons in start_by_price.items())


def check(buyer, products):
    with open("buyer.json", "w") as file:
        json.dump(buyer, file)
    lines = ["sku,name,moq,from_units,cost_cny,notes," + ",".join(f"carton_{c}" for c in CARTON)]
    for sku, product in products.items():
        carton = ",".join(map(str, product["carton"]))
        for quantity, cost in rng.sample(product["breaks"], len(product["breaks"])):
            lines.append(f"{sku},Widget,{product['moq']},{quantity},{cost},SECRET,{carton}")
    output = subprocess.run([os.environ["PROGRAM"], "buyer.json"], input="\n".join(lines),
                            capture_output=True, text=True, check=True).stdout
    assert "SECRET" not in output

    quoted = {}
    for row in csv.DictReader(io.StringIO(output)):
        tier = (int(row["from_cartons"]), int(row["from_units"]), Fraction(row["unit_price"]))
        quoted.setdefault(row["sku"], []).append(tier)
    assert list(quoted) == list(products)
    exact_buyer = json.loads(json.dumps(buyer), parse_float=Fraction)
    for sku, product in products.items():
        assert quoted[sku] == expected_tiers(product, exact_buyer), (sku, product, quoted[sku])


for each_buyer in BUYERS:
    catalog = {f"P-{number}": make_product(rng.randint(1, 6)) for number in range(10_000)}
    catalog["LONG"] = make_product(20_000)
    check(each_buyer, catalog)

# This takes about a second, but would take minutes if every pair of breaks were compared.
rows = "".join(f",,,{units},{10**7 - units * 10},,,,,\n" for units in range(2, 600_000))
header = "sku,name,moq,from_units,cost_cny," + ",".join(f"carton_{c}" for c in CARTON)
subprocess.run([os.environ["PROGRAM"], "buyer.json"], text=True, check=True, timeout=40,
               input=f"{header}\nA,Widget,1,1,10000000,1,1,1,1,1\n{rows}", stdout=subprocess.DEVNULL)

# However many products are left out, each one is named, and the others are still quoted.
rows = "".join(f"P-{n},Widget,1,1,{'ask' if n % 2 else 8},1,1,1,1,1\n" for n in range(100_000))
run = subprocess.run([os.environ["PROGRAM"], "buyer.json"], text=True, capture_output=True,
                     input=f"{header}\n{rows}")
assert run.returncode == 1
assert [line.split(",")[0] for line in run.stdout.splitlines()[1:]] == [
    f"P-{n}" for n in range(0, 100_000, 2)]
assert [line.split('"')[1] for line in run.stderr.splitlines()[:-1]] == [
    f"P-{n}" for n in range(1, 100_000, 2)]

# Stray quotation marks are found, and soon, even if they're at the two ends of the list.
run = subprocess.run([os.environ["PROGRAM"], "buyer.json"], text=True, capture_output=True, timeout=40,
                     input=f'{header}\nA,"Lamp,1,1,8,1,1,1,1,1\n{rows}B,Lamp 5",1,1,8,1,1,1,1,1\n')
assert run.returncode == 2 and len(run.stdout.splitlines()) == 1
assert "line 2: the cell in column 2 seems to hold other rows" in run.stderr

# However many rows have a cell with a line break and a comma, each gets its one warning.
rows = "".join(f'P-{n},"Lamp, white\n台灯",1,1,8,1,1,1,1,1\n' for n in range(100_000))
run = subprocess.run([os.environ["PROGRAM"], "buyer.json"], encoding="utf-8", capture_output=True,
                     input=f"{header}\n{rows}", check=True, timeout=40)
assert [line.split(": ")[1:3] for line in run.stderr.splitlines()] == [
    [f"line {2 + 2 * n}", "warning"] for n in range(100_000)]

# Rows that look like remarks aren't searched again for each later row that has no SKU.
rows = "B,,,,,,,,,\n" * 200_000 + "B,,,1,8,,,,,\n" + ",Lamp,,,,,,,,\n" * 200_000
run = subprocess.run([os.environ["PROGRAM"], "buyer.json"], text=True, capture_output=True, timeout=40,
                     input=f"{header}\n{rows}by air,,,,,,,,,\n,,,5,9,,,,,\n")
assert run.returncode == 2 and "line 400003: this looks like a remark" in run.stderr
