#!/usr/bin/env python3
"""Checks that the built program stays quick, and still reports everything, on very long lists."""
import json
import os
import subprocess

HEADER = "sku,name,moq,from_units,cost_cny,carton_units,carton_kg,carton_length_cm,carton_width_cm,carton_height_cm\n"
BUYER = {"currency": "VND", "currency_in_yuan": 0.000283, "freight_per_kg": 9000,
         "freight_per_cbm": 1500000, "margin_percent": 12, "min_margin_percent": 12,
         "rounding": [{"from": 0, "step": 100, "endings": [0]},
                      {"from": 50000, "step": 10000, "endings": [9000]}]}
MANY = 100_000


def quote(rows):
    with open("buyer.json", "w") as file:
        json.dump(BUYER, file)
    return subprocess.run([os.environ["PROGRAM"], "buyer.json"], input=HEADER + rows, encoding="utf-8",
                          capture_output=True, timeout=40)


def half_without_a_cost():
    return "".join(f"P-{n},Widget,1,1,{'ask' if n % 2 else 8},1,1,9,9,9\n" for n in range(MANY))


def check_many_breaks_are_quick():
    """This takes about a second, but would take minutes if every pair of breaks were compared."""
    rows = "".join(f",,,{units},{10**7 - units * 10},,,,,\n" for units in range(2, 600_000))
    assert quote("A,Widget,1,1,10000000,1,1,1,1,1\n" + rows).returncode == 0


def check_each_product_is_quoted_or_named():
    run = quote(half_without_a_cost())
    assert run.returncode == 1
    assert [line.split(",")[0] for line in run.stdout.splitlines()[1:]] == [
        f"P-{n}" for n in range(0, MANY, 2)]
    assert [line.split('"')[1] for line in run.stderr.splitlines()[:-1]] == [
        f"P-{n}" for n in range(1, MANY, 2)]


def check_stray_quotes_at_the_two_ends_are_found():
    run = quote(f'A,"Lamp,1,1,8,1,1,1,1,1\n{half_without_a_cost()}B,Lamp 5",1,1,8,1,1,1,1,1\n')
    assert run.returncode == 2 and len(run.stdout.splitlines()) == 1
    assert "line 2: the cell in column 2 seems to hold other rows" in run.stderr


def check_each_doubtful_row_gets_one_warning():
    run = quote("".join(f'P-{n},"Lamp, white\n台灯",1,1,8,1,1,9,9,9\n' for n in range(MANY)))
    assert run.returncode == 0
    assert [line.split(": ")[1:3] for line in run.stderr.splitlines()] == [
        [f"line {2 + 2 * n}", "warning"] for n in range(MANY)]


def check_many_remarks_are_quick():
    """Rows that look like remarks aren't searched again for each later row that has no SKU."""
    rows = "B,,,,,,,,,\n" * 200_000 + "B,,,1,8,,,,,\n" + ",Lamp,,,,,,,,\n" * 200_000
    run = quote(rows + "by air,,,,,,,,,\n,,,5,9,,,,,\n")
    assert run.returncode == 2 and "line 400003: this looks like a remark" in run.stderr


check_many_breaks_are_quick()
check_each_product_is_quoted_or_named()
check_stray_quotes_at_the_two_ends_are_found()
check_each_doubtful_row_gets_one_warning()
check_many_remarks_are_quick()
