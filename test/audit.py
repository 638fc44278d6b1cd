#!/usr/bin/env python3
"""Works out a study's results again from its listed claims, and compares them to the cent.

It audits the examples, and awkward.json, which has odd cents, a minimum, long waits, deadlines,
every kind of layer, and a peril with the name of another's storm.
"""
import csv
import json
import os
import re
import statistics
import subprocess
from collections import Counter, namedtuple
from datetime import date, timedelta
from decimal import Decimal
from fractions import Fraction

HERE = os.path.dirname(os.path.abspath(__file__))
YEARS = 300

# Money is in cents, and 1 January is day 1.
Claim = namedtuple("Claim", "minute source peril is_storm paid_day amount")
Loss = namedtuple("Loss", "day name peril is_storm amount claims")  # claims has their positions in the year's.
# The first three have one for each loss, and last is the loss that took the last cover.
Cover = namedtuple("Cover", "sliced used paid deducted charged used_up_on last")
Year = namedtuple("Year", "losses covers funds amounts counts")  # funds[0] is the opening funds.


def run(*arguments):
    return subprocess.check_output([os.environ["PROGRAM"], *map(str, arguments)], text=True)


def rows(*arguments):
    return list(csv.DictReader(run(*arguments).splitlines()))


def cents(amount):
    return int(Decimal(amount) * 100)


def read_claim(row):
    minute = int(row["day"]) * 1440 + int(row["time"][:2]) * 60 + int(row["time"][3:])
    is_storm = row["kind"] == "storm"
    peril = row["source"].rsplit(" ", 1)[0] if is_storm else row["source"]
    return Claim(minute, row["source"], peril, is_storm, int(row["paid_day"]), cents(row["amount"]))


def group_losses(claims, hours):
    """Returns the losses in date order. With no hours, each claim is a loss by itself."""
    losses, latest = [], {}
    for i, claim in enumerate(claims):
        loss = latest.get((claim.source, claim.is_storm))
        if not claim.is_storm or loss is None or claim.minute >= loss[0].minute + hours * 60:
            loss = latest[claim.source, claim.is_storm] = (claim, [])
            losses.append(loss)
        loss[1].append(i)
    return [
        Loss(first.minute // 1440, first.source, first.peril, first.is_storm,
             sum(claims[i].amount for i in members), members)
        for first, members in sorted(losses, key=lambda loss: loss[0].minute)
    ]


def recovery_day(layer, loss, paid_day):
    wait = layer.get("recovery_days", 0)
    if "settle_within_days" in layer:
        days_left = loss.day + layer["settle_within_days"] - paid_day
        wait = min(wait, days_left) if days_left > 0 else 0
    return paid_day + wait


def play_layer(layer, losses, claims, by_day):
    """Adds the layer's payments to by_day, and returns its Cover."""
    limit, percents = cents(layer["limit"]), layer.get("reinstatement_percents", [])
    attachment, capacity = cents(layer["attachment"]), limit * (1 + len(percents))
    prices = [cents(layer["premium"]) * cents(percent) // 10000 for percent in percents]
    placed, deductible = cents(layer.get("share_percent", 100)), cents(layer.get("yearly_deductible", 0))

    def charge(used):
        return sum(price * min(max(used - i * limit, 0), limit) // limit for i, price in enumerate(prices))

    earlier, deducted, slices, uses, shares, used_up_on, last = 0, 0, [], [], [], None, None
    for at, loss in enumerate(losses):
        paid_out = settled = sliced = used = share = 0
        is_reached = loss.amount > attachment and loss.peril in layer.get("perils", [loss.peril])
        for day, amount in sorted((claims[i].paid_day, claims[i].amount) for i in loss.claims) if is_reached else []:
            paid_out += amount
            sliced = min(max(paid_out - attachment, 0), limit)
            used = min(max(sliced - (deductible - deducted), 0), capacity - earlier)
            share = used * placed // 10000
            due = share - (charge(earlier + used) - charge(earlier)) if used else 0
            if due != settled:
                by_day[recovery_day(layer, loss, day)] += due - settled
            settled = due
        earlier += used
        deducted = min(deducted + sliced, deductible)
        slices.append(sliced)
        uses.append(used)
        shares.append(share)
        if used and earlier == capacity:
            used_up_on, last = loss.day, at
    return Cover(slices, uses, shares, deducted, charge(earlier), used_up_on, last)


def by_loss(cover, singles, losses):
    """Turns a per-claim layer's figures for each claim into totals for each loss."""
    loss_of = {i: at for at, loss in enumerate(losses) for i in loss.claims}
    totals = [[0] * len(losses) for _ in range(3)]
    for total, figures in zip(totals, cover):
        for single, figure in zip(singles, figures):
            total[loss_of[single.claims[0]]] += figure
    last = None if cover.last is None else loss_of[singles[cover.last].claims[0]]
    return cover._replace(sliced=totals[0], used=totals[1], paid=totals[2], last=last)


def play_layers(plan, claims, by_day):
    """Returns the whole losses, and each layer's Cover."""
    hours, layers = plan.get("hours_clause", 72), plan["layers"]
    losses, left, covers = group_losses(claims, hours), list(claims), {}
    for layer in (layer for layer in layers if layer.get("per_claim")):
        singles = group_losses(claims, 0)
        cover = play_layer(layer, singles, claims, by_day)
        covers[layer["name"]] = by_loss(cover, singles, losses)
        for single, paid in zip(singles, cover.paid):
            [i] = single.claims
            if paid:
                left[i] = left[i]._replace(amount=left[i].amount - paid)
    remainders = [loss._replace(amount=sum(left[i].amount for i in loss.claims)) for loss in losses]
    for layer in (layer for layer in layers if not layer.get("per_claim")):
        covers[layer["name"]] = play_layer(layer, remainders, left, by_day)
    return losses, [covers[layer["name"]] for layer in layers]


def play(insurer, plan, claims):
    income, premium = cents(insurer["yearly_income"]), sum(cents(x["premium"]) for x in plan["layers"])
    by_day = Counter({day: income * day // 365 - income * (day - 1) // 365 for day in range(1, 366)})
    by_day[1] -= premium
    for claim in claims:
        by_day[claim.paid_day] -= claim.amount
    losses, covers = play_layers(plan, claims, by_day)

    funds = [cents(insurer["opening_funds"])]
    for day in range(1, max(by_day) + 1):
        funds.append(funds[-1] + by_day[day])

    total = sum(claim.amount for claim in claims)
    recovered, lowest = sum(sum(cover.paid) for cover in covers), min(funds)
    amounts = dict(claims=total, kept=total - recovered, recovered=recovered, premium=premium,
                   reinstatements=sum(cover.charged for cover in covers),
                   lowest_funds=lowest, closing_funds=funds[-1])
    counts = dict(lowest_day=max(funds.index(lowest), 1),
                  runs_short=int(lowest < cents(insurer["minimum_funds"])),
                  layers_used_up=sum(cover.used_up_on is not None for cover in covers))
    return Year(losses, covers, funds, amounts, counts)


def exact(amount):
    return f"{Decimal(amount) / 100:,.2f}"


def day_text(day):
    later, offset = divmod(day - 1, 365)
    when = date(2001, 1, 1) + timedelta(offset)
    return f"{when.day} {when:%b}" + (f" +{later}y" if later else "")


def tables(report):
    """Returns the cells of each line, in each of the report's paragraphs."""
    return [[re.split(r"  +", line.strip()) for line in part.splitlines()] for part in report.split("\n\n")]


def expect_equal(printed, expected):
    assert printed == expected, f"\nprinted:  {printed}\nexpected: {expected}"


def loss_rows(year):
    listed, small = [], []
    storms = {loss.name for loss in year.losses if loss.is_storm}
    for i, loss in enumerate(year.losses):
        if not loss.is_storm and not any(cover.sliced[i] for cover in year.covers):
            small.append(loss.amount)
            continue
        kept = loss.amount - sum(cover.paid[i] for cover in year.covers)
        name = loss.name + (" (unrelated)" if not loss.is_storm and loss.name in storms else "")
        row = [day_text(loss.day), name, f"{len(loss.claims):,}", exact(loss.amount), exact(kept)]
        for cover in year.covers:
            mark = "used up: " if cover.last == i else ""
            row.append(mark + exact(cover.paid[i]) if cover.used[i] else "-")
        listed.append(row)
    if small:
        listed.append(["Other claims", f"{len(small):,}", *[exact(sum(small))] * 2, *"-" * len(year.covers)])
    count = sum(len(loss.claims) for loss in year.losses)
    totals = [year.amounts["claims"], year.amounts["kept"], *(sum(cover.paid) for cover in year.covers)]
    return listed + [["Total", f"{count:,}", *map(exact, totals)]]


def layer_row(layer, cover, has_deductible):
    limit, used = cents(layer["limit"]), sum(cover.used)
    restored = min(used, limit * len(layer.get("reinstatement_percents", [])))
    used_up = day_text(cover.used_up_on) if cover.used_up_on else "-"
    deducted = [cover.deducted] if has_deductible else []
    return [layer["name"], *map(exact, [limit, *deducted, used, restored, cover.charged]), used_up]


def check_replay(report, insurer, plan, year):
    _, losses, *layers, account, [[low_point]], chart = tables(report)
    expect_equal(losses[1:], loss_rows(year))
    has_deductible = any(layer.get("yearly_deductible") for layer in plan["layers"])
    expect_equal([row for table in layers for row in table[1:]],
                 [layer_row(*pair, has_deductible) for pair in zip(plan["layers"], year.covers)])

    amounts, minimum = year.amounts, cents(insurer["minimum_funds"])
    expect_equal(account, [[label, exact(amount)] for label, amount in [
        ("Opening funds", year.funds[0]), ("Income", cents(insurer["yearly_income"])),
        ("Claims", -amounts["claims"]), ("Premium", -amounts["premium"]),
        ("Reinstatements", -amounts["reinstatements"]), ("Recovered", amounts["recovered"]),
        ("Closing funds", amounts["closing_funds"]),
    ]])

    short = [day for day, funds in enumerate(year.funds) if funds < minimum]
    verdict = f"They first run short on {day_text(short[0])}." if short else "They never run short."
    when = day_text(year.counts["lowest_day"])
    expect_equal(low_point, f"Funds are lowest on {when}, at {exact(amounts['lowest_funds'])}. {verdict}")

    lows = {}
    for day, funds in enumerate(year.funds):
        month = day_text(max(day, 1))[-3:] if day <= 365 else "Later"
        lows[month] = min(lows.get(month, funds), funds)
    expect_equal([[month, low, "!" in bar] for month, low, bar in chart[1:]],
                 [[month, exact(low), low < minimum] for month, low in lows.items()])


def average(amounts):
    return f"{round(Fraction(sum(amounts), YEARS * 100)):,}"


def funds_text(amount, minimum):
    return exact(amount) if minimum % 100 else f"{amount // 100:,}"


def percent(count):
    return f"{100 * count / YEARS:.2f}%"


def wilson_range(count):
    """Returns the two chances that the count is 1.96 standard errors from, as a quadratic's roots."""
    a, b, c = YEARS + 1.96 ** 2, 2 * count + 1.96 ** 2, count ** 2 / YEARS
    return " to ".join(f"{50 * (b + sign * (b * b - 4 * a * c) ** 0.5) / a:.2f}%" for sign in (-1, 1))


def ranking_rows(standings):
    """Takes each plan as (net cost, its set of short years, name), from the cheapest up."""
    listed = [[standings[0][2], "costs least"]]
    for i, (net, short, name) in enumerate(standings[1:], 1):
        rival_net, rival_short, rival = min(standings[:i], key=lambda standing: len(standing[1]))
        line = f"costs {average([net - rival_net])} a year more than {rival}, and "
        if len(short) < len(rival_short):
            line += f"cuts short years from {percent(len(rival_short))} to {percent(len(short))}"
        else:
            line += "runs short no less often"
        a, b = len(rival_short - short), len(short - rival_short)
        listed.append([name, line + (" (too close to call)" if (a - b) ** 2 <= 4 * (a + b) else "")])
    return listed


def check_comparison(report, insurer, plans, played):
    [[title]], costs, funds, layers, ranking = tables(report)
    claims = average(years[0].amounts["claims"] for years in played)
    expect_equal(title.split(". ")[1], f"Claims average {claims} a year.")

    opening, minimum = cents(insurer["opening_funds"]), cents(insurer["minimum_funds"])
    expect_equal(funds[0], [f"Lowest funds (they open at {funds_text(opening, minimum)}, "
                            f"and are short below {funds_text(minimum, minimum)})"])

    cost_rows, funds_rows, layer_rows, standings = [], [], [], []
    for plan, years in zip(plans, zip(*played)):
        premium, charged, recovered, kept = (
            sum(year.amounts[name] for year in years) for name in ("premium", "reinstatements", "recovered", "kept"))
        net = premium + charged - recovered
        cost_rows.append([plan["name"], *(average([x]) for x in (premium, charged, recovered, net, kept))])

        short_years = {number for number, year in enumerate(years, 1) if year.counts["runs_short"]}
        short = len(short_years)
        by_31_dec = sum(min(year.funds[:366]) < minimum for year in years)
        ends_short = sum(year.funds[-1] < minimum for year in years)
        lows = sorted((year.amounts["lowest_funds"], number) for number, year in enumerate(years, 1))
        funds_rows.append([plan["name"], percent(short), wilson_range(short), percent(by_31_dec), percent(ends_short),
                           *(funds_text(lows[YEARS // period - 1][0], minimum) for period in (10, 100, 200)),
                           funds_text(lows[0][0], minimum), str(lows[0][1])])
        standings.append((net, short_years, plan["name"]))

        for layer, covers in zip(plan["layers"], zip(*(year.covers for year in years))):
            days = {number: cover.used_up_on for number, cover in enumerate(covers, 1) if cover.used_up_on}
            layer_rows.append([plan["name"], layer["name"], average(sum(cover.paid) for cover in covers),
                               percent(sum(any(cover.used) for cover in covers)), percent(len(days)),
                               day_text(statistics.median_low(days.values())) if days else "-",
                               str(min(days, default="-"))])

    expect_equal(costs[2:], cost_rows)
    expect_equal(funds[2:], funds_rows)
    expect_equal(layers[2:], layer_rows)
    standings.sort(key=lambda standing: (standing[0], len(standing[1])))
    expect_equal(ranking[1:], ranking_rows(standings))


def audit(path, *seed):
    with open(os.path.join(HERE, path)) as file:
        path, study = file.name, json.load(file, parse_float=Decimal)
    insurer, plans = study["insurer"], study["plans"]
    played = []
    for number in range(1, YEARS + 1):
        claims = list(map(read_claim, rows("claims", path, number, *seed)))
        played.append([play(insurer, plan, claims) for plan in plans])

    results = rows("years", path, "--years", YEARS, *seed)
    expected = [(number, *pair) for number, years in enumerate(played, 1) for pair in zip(plans, years)]
    expect_equal(len(results), len(expected))
    assert any(year.counts["layers_used_up"] for _, _, year in expected)
    for row, (number, plan, year) in zip(results, expected):
        expect_equal((row["year"], row["plan"]), (str(number), plan["name"]))
        expect_equal({name: cents(row[name]) for name in year.amounts}, year.amounts)
        expect_equal({name: int(row[name]) for name in year.counts}, year.counts)

        # Replay a few ordinary years, and every year in which a layer ran out or the funds ran short.
        if number <= 20 or year.counts["layers_used_up"] or year.counts["runs_short"]:
            check_replay(run("replay", path, number, "--plan", plan["name"], *seed), insurer, plan, year)

    check_comparison(run("compare", path, "--years", YEARS, *seed), insurer, plans, played)


audit("../examples/coast.json")
audit("../examples/programme.json")
audit("awkward.json", "--seed", 8)
