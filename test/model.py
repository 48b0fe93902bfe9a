#!/usr/bin/env python3
"""Makes up layouts and extracts, some of them damaged, and checks the built server's whole report.

The report that is expected comes from the figures that went in, by Python's own arithmetic and code
page. Several clients run at once.
"""
import collections
import concurrent.futures
import math
import random
import re
import sys
from fractions import Fraction

sys.dont_write_bytecode = True
from converter import converse, request, running
from layouts import Layouts, cut_short, damage, make_record, shown, unknown_record


def make_batch(rng, layouts):
    foot = layouts.pick("TRAILER")
    count_field, sum_field = foot.field_for("COUNT"), foot.field_for("SUM")

    # Now and then the amounts are finer than the trailer can state.
    places = sum_field.places if rng.random() < 0.9 else layouts.places
    count = rng.choice([0, 1, 3, rng.randint(0, 25)])
    records = [make_record(rng, layouts.pick("DETAIL"), places) for _ in range(count)]

    fault = rng.choice([None] * 14 + ["digit"] * 3 + ["count", "sum", "no trailer"])
    if fault == "digit" and records:
        damage(rng, rng.choice(records))
    if rng.random() < 0.5:
        records.insert(0, make_record(rng, layouts.pick("HEADER"), places))

    # The trailer leaves out a bad record's amounts, so that only the bad record is at fault.
    total = sum(amount for record in records if not record.is_bad for _, amount in record.amounts)
    count += (fault == "count") * rng.choice([-1, 1])
    total += (fault == "sum") * Fraction(rng.choice([-1, 1]), 10**sum_field.places)
    stated = {"COUNT": count_field.nearest(count), "SUM": sum_field.nearest(total)}
    return records + [make_record(rng, foot, places, stated)] * (fault != "no trailer")


def make_extract(rng, layouts):
    batches = rng.choice([0] + [1, 2, 3, 4] * 5)
    records = [record for _ in range(batches) for record in make_batch(rng, layouts)]

    def insert(record):
        records.insert(rng.randint(0, len(records)), record)
        return record

    def any_record(kind):
        return make_record(rng, layouts.pick(kind), layouts.places)

    for _ in range(rng.randint(0, 2)):
        insert(any_record("OTHER"))

    fault = rng.choice([None] * 8 + ["unknown", "stray", "bad stray", "bad", "lost", "cut"])
    if fault == "unknown":
        insert(unknown_record(rng, layouts))
    if fault == "stray":
        insert(any_record(rng.choice(["HEADER", "DETAIL"])))
    if fault == "bad stray":
        damage(rng, insert(any_record(rng.choice(["HEADER", "DETAIL", "OTHER"]))))
    if fault == "bad" and records:
        damage(rng, rng.choice(records))
    if fault == "lost" and records:
        records.pop(rng.randrange(len(records)))
    if fault == "cut":
        last = records.pop() if records and rng.random() < 0.5 else any_record("OTHER")
        records.append(cut_short(rng, last))
    return records


def summary(scope, records, places):
    exact = collections.defaultdict(Fraction)
    for record in records:
        for category, amount in record.amounts:
            exact[category] += amount
    total = sum(exact.values(), Fraction())
    target = math.floor(abs(total) / 1000 + Fraction(1, 2)) * (-1 if total < 0 else 1)
    rounded = {name: exact[name] // 1000 for name in sorted(exact)}
    while sum(rounded.values()) < target:
        rounded[max(rounded, key=lambda name: exact[name] - rounded[name] * 1000)] += 1
    return [
        f"SUBTOTAL batch={scope} category={name} exact={shown(exact[name], places)} thousands={n}"
        for name, n in rounded.items()
    ] + [f"TOTAL batch={scope} exact={shown(total, places)} thousands={target}"]


def verdict(batch, places):
    if bad := sum(record.is_bad for record in batch):
        return f"REJECTED unreadable bad_records={bad}"
    count = sum(record.kind == "DETAIL" for record in batch)
    total = sum((amount for record in batch for _, amount in record.amounts), Fraction())
    figures, stated = f"count={count} sum={shown(total, places)}", batch[-1].stated
    if not stated:
        return f"REJECTED no-trailer {figures}"
    if stated == {"COUNT": count, "SUM": total}:
        return f"CONFIRMED {figures}"
    trailer = f"trailer_count={stated['COUNT']} trailer_sum={shown(stated['SUM'], places)}"
    return f"REJECTED mismatch {figures} {trailer}"


def expected_report(records, places):
    report, batch, confirmed = ["READY"], [], []

    def close():
        if batch:
            outcome = verdict(batch, places)
            confirmed.append(outcome.startswith("CONFIRMED"))
            report.append(f"BATCH {len(confirmed)} {outcome}")
            report.extend(summary(len(confirmed), batch, places) if confirmed[-1] else [])
            batch.clear()

    for number, record in enumerate(records, 1):
        if record.kind == "HEADER":
            close()
        report.append(f"{'BAD' if record.is_bad else 'RECORD'} {number} {record.line}")
        if record.kind != "OTHER":
            batch.append(record)
        if record.kind == "TRAILER":
            close()
    close()

    bad = sum(record.is_bad for record in records)
    is_confirmed = confirmed and all(confirmed) and not bad
    return report + (summary("all", records, places) if is_confirmed else []) + [
        f"EXTRACT {'CONFIRMED' if is_confirmed else 'REJECTED'} records={len(records)} "
        f"bad_records={bad} batches={len(confirmed)} rejected_batches={confirmed.count(False)}"
    ]


def check(seed):
    rng = random.Random(seed)
    layouts = Layouts(rng)
    records = make_extract(rng, layouts)
    expected = expected_report(records, layouts.places)

    data = b"".join(record.raw for record in records)
    cuts = [0, *sorted(rng.choices(range(len(data) + 1), k=5)), len(data)]
    report = converse(request(layouts.commands(), *(data[a:b] for a, b in zip(cuts, cuts[1:]))))
    for line, expected_line in zip(report, expected):
        assert line == expected_line, f"seed {seed}:\n  got      {line}\n  expected {expected_line}"
    assert len(report) == len(expected), f"seed {seed}"
    return "\n".join(report)


with running(), concurrent.futures.ThreadPoolExecutor(8) as clients:
    reports = list(clients.map(check, range(2000)))

# A change to how extracts are made up mustn't leave one of these untried.
for pattern in [
    "EXTRACT CONFIRMED", "mismatch", "no-trailer", "bad digit", "bad sign", r"=\[\]",
    r"BAD .*\]\..*\]\.", r"category=\d", r'category=""', "isn't from", "unknown type", "cut short",
    "REJECTED.* batches=0", "bad_records=1 .* rejected_batches=0",
]:
    count = sum(re.search(pattern, report) is not None for report in reports)
    assert count >= 10, f"only {count} reports have {pattern}"
