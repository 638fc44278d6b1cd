#!/usr/bin/env python3
"""Works out the example's results again from its listed claims, and compares them to the cent."""
import csv
import json
import os
import subprocess
from collections import Counter
from decimal import Decimal

STUDY = os.path.join(os.path.dirname(os.path.abspath(__file__)), "..", "examples", "coast.json")


def rows(*arguments):
    output = subprocess.check_output([os.environ["PROGRAM"], *arguments], text=True)
    return list(csv.DictReader(output.splitlines()))


def cents(amount):
    return int(Decimal(amount) * 100)


def group_losses(claims, hours):
    """Returns each loss as a list of (day paid, cents), in date order."""
    losses, latest = [], {}
    for claim in claims:
        minute = int(claim["day"]) * 1440 + int(claim["time"][:2]) * 60 + int(claim["time"][3:])
        loss = latest.get(claim["source"])
        if claim["kind"] != "storm" or loss is None or minute >= loss[0] + hours * 60:
            loss = latest[claim["source"]] = (minute, [])
            losses.append(loss)
        loss[1].append((int(claim["paid_day"]), cents(claim["amount"])))
    return [sorted(payments) for _, payments in sorted(losses, key=lambda loss: loss[0])]


def play_layer(layer, losses, by_day):
    """Adds the layer's payments to by_day. Returns what it paid and charged, and if it ran out."""
    limit, percents = cents(layer["limit"]), layer.get("reinstatement_percents", [])
    capacity = limit * (1 + len(percents))

    def charge(used):
        prices = [cents(layer["premium"]) * percent // 100 for percent in percents]
        return sum(price * min(max(used - i * limit, 0), limit) // limit for i, price in enumerate(prices))

    earlier = recovered = 0
    for payments in losses:
        paid_out = settled = 0
        for day, amount in payments:
            paid_out += amount
            used = min(max(paid_out - cents(layer["attachment"]), 0), limit, capacity - earlier)
            share = used * layer.get("share_percent", 100) // 100
            due = share - (charge(earlier + used) - charge(earlier)) if used else 0
            by_day[day + layer["recovery_days"]] += due - settled
            settled = due
        earlier += used
        recovered += share
    return recovered, charge(earlier), earlier == capacity


def expected_row(insurer, plan, claims):
    income, premium = cents(insurer["yearly_income"]), sum(cents(x["premium"]) for x in plan["layers"])
    by_day = Counter({day: income * day // 365 - income * (day - 1) // 365 for day in range(1, 366)})
    by_day[1] -= premium
    for claim in claims:
        by_day[int(claim["paid_day"])] -= cents(claim["amount"])
    losses = group_losses(claims, plan.get("hours_clause", 72))
    layers = [play_layer(layer, losses, by_day) for layer in plan["layers"]]
    recovered, charged, used_up = (sum(layer[i] for layer in layers) for i in range(3))

    funds = cents(insurer["opening_funds"])
    lowest = (funds, 1)
    for day in sorted(by_day):
        funds += by_day[day]
        lowest = min(lowest, (funds, day))

    total = sum(cents(claim["amount"]) for claim in claims)
    amounts = dict(claims=total, kept=total - recovered, recovered=recovered, premium=premium,
                   reinstatements=charged, lowest_funds=lowest[0], closing_funds=funds)
    counts = dict(lowest_day=lowest[1], runs_short=int(lowest[0] < 0), layers_used_up=used_up)
    return amounts, counts


with open(STUDY) as file:
    study = json.load(file)
plans = {plan["name"]: plan for plan in study["plans"]}
results = rows("years", STUDY, "--years", "300")

# Take a few ordinary years, and every year in which a layer ran out.
bad_years = {row["year"] for row in results if row["layers_used_up"] != "0"}
assert bad_years
for year in bad_years | {"1", "2", "3"}:
    claims = rows("claims", STUDY, year)
    for row in (row for row in results if row["year"] == year):
        amounts, counts = expected_row(study["insurer"], plans[row["plan"]], claims)
        assert {name: cents(row[name]) for name in amounts} == amounts, (row, amounts)
        assert {name: int(row[name]) for name in counts} == counts, (row, counts)
