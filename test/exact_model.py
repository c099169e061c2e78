#!/usr/bin/env python3
"""Runs long random lists through the built program, and checks what it prints in exact fractions."""
import bisect
import csv
import io
import json
import math
import os
import random
import subprocess
from fractions import Fraction

CARTON = ["units", "kg", "length_cm", "width_cm", "height_cm"]
BUYERS = [
    {"currency": "USD", "currency_in_yuan": 7.1234, "freight_per_kg": 0.35, "freight_per_cbm": 140,
     "margin_percent": 22.5, "min_margin_percent": 21,
     "rounding": [{"from": 0, "step": 0.001, "endings": [0]},
                  {"from": 1, "step": 0.1, "endings": [0.05, 0.09]},
                  {"from": 20, "step": 1, "endings": [0.49, 0.99]}]},
    {"currency": "VND", "currency_in_yuan": 0.000283, "freight_per_kg": 9000,
     "freight_per_cbm": 1500000, "margin_percent": 12, "min_margin_percent": 12,
     "rounding": [{"from": 0, "step": 100, "endings": [0]},
                  {"from": 50000, "step": 10000, "endings": [9000]}]},
]
ORDER_TERMS = {"shipment_cny": 912.34, "min_freight": 140.5, "vat_percent": 13.5,
               "extra_tiers": [400, 3, 1, 20, 7, 20, 2**63 - 1, 55]}
rng = random.Random(1)


def make_product(break_count, rebate=""):
    carton = [rng.choice([1, 6, 48, 250])] + [f"{rng.uniform(1, 60):.2f}" for _ in range(4)]
    quantity, cost, breaks = 0, 10 ** rng.uniform(-1, 3), []
    for _ in range(break_count):
        quantity += rng.randint(1, 400)
        cost *= 1 - rng.uniform(-0.05, 0.4) / break_count  # Some costs rise.
        breaks.append((quantity, f"{cost:.6f}"))
    return {"moq": rng.randint(1, 600), "carton": carton, "breaks": breaks, "rebate": rebate}


def nearby_prices(price, bands):
    for band, after in zip(bands, bands[1:] + [{"from": math.inf}]):
        middle = min(max(price, band["from"]), after["from"]) // band["step"]
        for steps in range(middle - 1, middle + 2):
            for ending in band["endings"]:
                if band["from"] <= steps * band["step"] + ending < after["from"]:
                    yield steps * band["step"] + ending


def order_costs(product, buyer, cartons):
    """Returns an order's goods, rebate, freight and shipment."""
    units = cartons * product["carton"][0]
    kg, length, width, height = map(Fraction, product["carton"][1:])
    _, cost = product["breaks"][bisect.bisect_left(product["breaks"], (units + 1,)) - 1]
    goods = units * Fraction(cost) / buyer["currency_in_yuan"]
    per_carton = max(kg * buyer["freight_per_kg"],
                     length * width * height / 10**6 * buyer["freight_per_cbm"])
    return (goods, goods * Fraction(product["rebate"] or 0) / (100 + buyer.get("vat_percent", 13)),
            max(cartons * per_carton, buyer.get("min_freight", 0)),
            Fraction(buyer.get("shipment_cny", 0)) / buyer["currency_in_yuan"])


def expected_tiers(product, buyer, promised):
    units = product["carton"][0]
    starts = {math.ceil(Fraction(max(each, product["moq"]), units)) for each, _ in product["breaks"]}
    smallest = min(starts)
    starts |= {each for each in buyer.get("extra_tiers", []) if each > smallest}
    start_by_price, floor_from, highest, highest_floor = {}, {}, 0, 0
    for cartons in sorted(starts, reverse=True):
        goods, rebate, freight, shipment = order_costs(product, buyer, cartons)
        landed = (goods - rebate + freight + shipment) / (cartons * units)
        floor = landed * 100 / (100 - buyer["min_margin_percent"])
        target = Fraction(math.ceil(landed * 100 / (100 - buyer["margin_percent"]) * 10**4), 10**4)
        allowed = [price for price in nearby_prices(target, buyer["rounding"]) if price >= floor]
        highest = max(highest, min(allowed, key=lambda price: (abs(price - target), -price)))
        start_by_price[highest] = cartons
        floor_from[cartons] = highest_floor = max(highest_floor, floor)
    if promised:
        lowered = max(price for price in nearby_prices(promised, buyer["rounding"]) if price <= promised)
        usual, start_by_price = start_by_price, {}
        for price, cartons in usual.items():  # The largest orders come first.
            start_by_price[lowered if price > promised and lowered >= floor_from[cartons] else price] = cartons
    return sorted((cartons, cartons * units, price) for price, cartons in start_by_price.items())


def expected_figures(product, buyer, cartons, price):
    sales = price * cartons * product["carton"][0]
    goods, rebate, freight, shipment = order_costs(product, buyer, cartons)
    earned = sales - goods + rebate - freight - shipment
    cents = [math.floor(sales * 100), math.ceil(goods * 100), math.floor(rebate * 100),
             math.ceil(freight * 100), math.ceil(shipment * 100)]
    profit = cents[0] - cents[1] + cents[2] - cents[3] - cents[4]
    assert profit <= earned * 100 and earned * 100 >= sales * buyer["min_margin_percent"]
    return [f"{'-' if each < 0 else ''}{abs(each) // 100}.{abs(each) % 100:02}"
            for each in cents + [profit, math.floor(earned / sales * 10**4)]]


def check_costing(buyer, products, price_list, quote):
    run = subprocess.run([os.environ["PROGRAM"], "buyer.json", "-o", "quote.csv", "--costing", "costing.csv"],
                         input=price_list, capture_output=True, text=True, check=True)
    assert run.stdout == ""
    with open("quote.csv", encoding="utf-8") as file:
        assert file.read() == "\ufeff" + quote
    with open("costing.csv", encoding="utf-8-sig") as file:
        costed = list(csv.reader(file))
    quoted = list(csv.reader(io.StringIO(quote)))
    assert [row[:6] for row in costed] == [row[:2] + row[3:] for row in quoted]
    for row in costed[1:]:
        assert row[6:] == expected_figures(products[row[0]], buyer, int(row[2]), Fraction(row[4])), row


def check(buyer, products, has_costing=False):
    with open("buyer.json", "w") as file:
        json.dump(buyer, file)
    lines = ["sku,name,moq,from_units,cost_cny,notes," + ",".join(f"carton_{c}" for c in CARTON)]
    has_rebates = any(product["rebate"] for product in products.values())
    lines[0] += ",rebate_percent" * has_rebates
    for sku, product in products.items():
        rebate = f",{product['rebate']}" * has_rebates
        carton = ",".join(map(str, product["carton"]))
        for quantity, cost in rng.sample(product["breaks"], len(product["breaks"])):
            lines.append(f"{sku},Widget,{product['moq']},{quantity},{cost},SECRET,{carton}{rebate}")
    run = subprocess.run([os.environ["PROGRAM"], "buyer.json"], input="\n".join(lines),
                         capture_output=True, text=True, check=True)
    output = run.stdout
    assert "SECRET" not in output

    quoted = {}
    for row in csv.DictReader(io.StringIO(output)):
        tier = (int(row["from_cartons"]), int(row["from_units"]), Fraction(row["unit_price"]))
        quoted.setdefault(row["sku"], []).append(tier)
    assert list(quoted) == list(products)
    exact_buyer = json.loads(json.dumps(buyer), parse_float=Fraction)
    promises = exact_buyer.get("promised_prices", {})
    for sku, product in products.items():
        assert quoted[sku] == expected_tiers(product, exact_buyer, promises.get(sku)), (sku, product, quoted[sku])
    warned = [line.split('"')[1] for line in run.stderr.splitlines() if "promised price" in line]
    assert sorted(warned) == sorted(sku for sku, price in promises.items()
                                    if sku not in quoted or quoted[sku][0][2] > price)
    if has_costing:
        check_costing(exact_buyer, products, "\n".join(lines), output)


for each_buyer in BUYERS:
    catalog = {f"P-{number}": make_product(rng.randint(1, 6)) for number in range(10_000)}
    catalog["LONG"] = make_product(20_000)
    check(each_buyer, catalog)

# The last buyer has no margin, so the profit as it's written can be just below 0.
AT_COST = {**BUYERS[0], "margin_percent": 0, "min_margin_percent": 0,
           "rounding": [{"from": 0, "step": 0.0001, "endings": [0]}]}
for each_buyer in BUYERS + [AT_COST]:
    catalog = {f"P-{number}": make_product(rng.randint(1, 6), rng.choice(["", "0", "9", "13.5"]))
               for number in range(1_000)}
    catalog["HUGE"] = {"moq": 1, "carton": [2**63 - 1, 1, 1, 1, 1], "rebate": "13",
                       "breaks": [(1, "9000000000")]}
    check({**each_buyer, **ORDER_TERMS}, catalog, has_costing=True)

# Many extra tiers fall among many breaks.
check({**AT_COST, **ORDER_TERMS, "extra_tiers": rng.sample(range(1, 10**6), 10_000)},
      {"LONG": make_product(10_000, "9")}, has_costing=True)

# Most products have a promise near one of their usual prices, which may be too low to keep.
for each_buyer in BUYERS:
    terms = {**each_buyer, **ORDER_TERMS, "min_margin_percent": 2}
    exact_terms = json.loads(json.dumps(terms), parse_float=Fraction)
    catalog = {f"P-{number}": make_product(rng.randint(1, 6), "9") for number in range(400)}
    catalog["LONG"] = make_product(1_000, "9")
    promises = {"UNLISTED": 5}
    for sku in list(catalog)[50:]:
        _, _, usual = rng.choice(expected_tiers(catalog[sku], exact_terms, None))
        promises[sku] = round(float(usual) * rng.uniform(0.7, 1.1), 4)
    check({**terms, "promised_prices": promises}, catalog, has_costing=True)
