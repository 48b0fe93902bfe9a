#!/usr/bin/env python3
"""Makes up layouts and extracts, some of them damaged, and checks the built server's whole report.

The report that is expected comes from the figures that went in, by Python's own arithmetic and code
page. Each extract is sent without pins and then with some. Several clients run at once.
"""
import collections
import concurrent.futures
import math
import random
import re
import sys
from fractions import Fraction

sys.dont_write_bytecode = True
from converter import converse, request, running
from layouts import Layouts, cut_short, damage, make_record, shown, unknown_record


def make_batch(rng, layouts):
    foot = layouts.pick("TRAILER")
    count_field, sum_field = foot.field_for("COUNT"), foot.field_for("SUM")

    # Now and then the amounts are finer than the trailer can state.
    places = sum_field.places if rng.random() < 0.9 else layouts.places
    count = rng.choice([0, 1, 3, rng.randint(0, 25)])
    records = [make_record(rng, layouts.pick("DETAIL"), places) for _ in range(count)]

    fault = rng.choice([None] * 14 + ["digit"] * 3 + ["count", "sum", "no trailer"])
    if fault == "digit" and records:
        damage(rng, rng.choice(records))
    if rng.random() < 0.5:
        records.insert(0, make_record(rng, layouts.pick("HEADER"), places))

    # The trailer leaves out a bad record's amounts, so that only the bad record is at fault.
    total = sum(amount for record in records if not record.is_bad for _, amount in record.amounts)
    count += (fault == "count") * rng.choice([-1, 1])
    total += (fault == "sum") * Fraction(rng.choice([-1, 1]), 10**sum_field.places)
    stated = {"COUNT": count_field.nearest(count), "SUM": sum_field.nearest(total)}
    return records + [make_record(rng, foot, places, stated)] * (fault != "no trailer")


def figures_of(records, batches):
    return {
        "BATCHES": batches,
        "COUNT": sum(record.kind == "DETAIL" for record in records),
        "SUM": sum((amount for record in records for _, amount in record.amounts), Fraction()),
    }


def make_file(rng, layouts, batches):
    """Adds the file trailer. It, or a whole batch, may then be lost, repeated or moved."""
    last = layouts.pick("FILE-TRAILER")
    figures = figures_of(sum(batches, []), len(batches))
    fields = [last.field_for(role) for role in figures if last.field_for(role)]

    fault = rng.choice([None] * 5 + ["figure"] * 2 + ["lost", "twice", "moved", "cut"])
    if fault == "figure":
        wrong = rng.choice(fields)
        figures[wrong.role] += Fraction(rng.choice([-1, 1]), 10**wrong.places)
    stated = {field.role: field.nearest(figures[field.role]) for field in fields}
    pieces = batches + [[make_record(rng, last, layouts.places, stated)]]

    at = rng.randrange(len(pieces))
    if fault == "lost":
        del pieces[at]
    if fault == "twice":
        pieces.insert(at, pieces[at])
    if fault == "moved":
        pieces.insert(at, pieces.pop())
    if fault == "cut":
        del pieces[at:]
    return sum(pieces, [])


def make_extract(rng, layouts):
    batches = [make_batch(rng, layouts) for _ in range(rng.choice([0] + [1, 2, 3, 4] * 5))]
    records = make_file(rng, layouts, batches) if layouts.has_file_trailer else sum(batches, [])

    def insert(record):
        records.insert(rng.randint(0, len(records)), record)
        return record

    def any_record(kind):
        return make_record(rng, layouts.pick(kind), layouts.places)

    for _ in range(rng.randint(0, 2)):
        insert(any_record("OTHER"))

    fault = rng.choice([None] * 8 + ["unknown", "stray", "bad stray", "bad", "lost", "cut"])
    if fault == "unknown":
        insert(unknown_record(rng, layouts))
    if fault == "stray":
        insert(any_record(rng.choice(["HEADER", "DETAIL"])))
    if fault == "bad stray":
        damage(rng, insert(any_record(rng.choice(["HEADER", "DETAIL", "OTHER"]))))
    if fault == "bad" and records:
        damage(rng, rng.choice(records))
    if fault == "lost" and records:
        records.pop(rng.randrange(len(records)))
    if fault == "cut":
        last = records.pop() if records and rng.random() < 0.5 else any_record("OTHER")
        records.append(cut_short(rng, last))
    return records


def nearest(amount):
    return math.floor(abs(amount) / 1000 + Fraction(1, 2)) * (-1 if amount < 0 else 1)


def summary(scope, records, places, pins):
    exact = collections.defaultdict(Fraction)
    for record in records:
        for category, amount in record.amounts:
            exact[category] += amount
    total = sum(exact.values(), Fraction())
    target = nearest(total)
    rounded = {
        name: nearest(exact[name]) if name in pins else exact[name] // 1000 for name in sorted(exact)
    }

    def lost(name):
        return exact[name] - rounded[name] * 1000

    # A pin gives way only once the others can take up no more.
    while sum(rounded.values()) < target:
        others = [name for name in rounded if name not in pins and lost(name) > 0]
        rounded[max(others or rounded, key=lost)] += 1
    while sum(rounded.values()) > target:
        rounded[min(reversed(rounded), key=lost)] -= 1
    return [
        f"SUBTOTAL batch={scope} category={name} exact={shown(exact[name], places)} thousands={n}"
        for name, n in rounded.items()
    ] + [f"TOTAL batch={scope} exact={shown(total, places)} thousands={target}"]


def verdict(batch, places):
    if bad := sum(record.is_bad for record in batch):
        return f"REJECTED unreadable bad_records={bad}"
    count = sum(record.kind == "DETAIL" for record in batch)
    total = sum((amount for record in batch for _, amount in record.amounts), Fraction())
    figures, stated = f"count={count} sum={shown(total, places)}", batch[-1].stated
    if not stated:
        return f"REJECTED no-trailer {figures}"
    if stated == {"COUNT": count, "SUM": total}:
        return f"CONFIRMED {figures}"
    trailer = f"trailer_count={stated['COUNT']} trailer_sum={shown(stated['SUM'], places)}"
    return f"REJECTED mismatch {figures} {trailer}"


def file_verdict(records, confirmed, places):
    """`confirmed` says of each batch whether it was."""
    kinds = [record.kind for record in records]
    if "FILE-TRAILER" not in kinds:
        return "REJECTED no-trailer"
    first = kinds.index("FILE-TRAILER")
    if any(kind != "OTHER" for kind in kinds[first + 1 :]):
        return "REJECTED misplaced-trailer"
    if any(record.is_bad for record in records) or not all(confirmed):
        return "REJECTED unchecked"

    def words(prefix, figures):
        return " ".join(
            f"{prefix}{role.lower()}={shown(value, places if role == 'SUM' else 0)}"
            for role, value in figures.items()
        )

    found, stated = figures_of(records, len(confirmed)), records[first].stated
    if any(value != found[role] for role, value in stated.items()):
        return f"REJECTED mismatch {words('', found)} {words('trailer_', stated)}"
    return f"CONFIRMED {words('', found)}"


def expected_report(records, layouts, pins):
    report, batch, confirmed, places = ["READY"], [], [], layouts.places

    def close():
        if batch:
            outcome = verdict(batch, places)
            confirmed.append(outcome.startswith("CONFIRMED"))
            report.append(f"BATCH {len(confirmed)} {outcome}")
            report.extend(summary(len(confirmed), batch, places, pins) if confirmed[-1] else [])
            batch.clear()

    for number, record in enumerate(records, 1):
        if record.kind in ("HEADER", "FILE-TRAILER"):
            close()
        report.append(f"{'BAD' if record.is_bad else 'RECORD'} {number} {record.line}")
        if record.kind not in ("OTHER", "FILE-TRAILER"):
            batch.append(record)
        if record.kind == "TRAILER":
            close()
    close()

    bad = sum(record.is_bad for record in records)
    is_confirmed = confirmed and all(confirmed) and not bad
    if layouts.has_file_trailer:
        report.append(f"FILE {file_verdict(records, confirmed, places)}")
        is_confirmed = report[-1].startswith("FILE CONFIRMED")
    return report + (summary("all", records, places, pins) if is_confirmed else []) + [
        f"EXTRACT {'CONFIRMED' if is_confirmed else 'REJECTED'} records={len(records)} "
        f"bad_records={bad} batches={len(confirmed)} rejected_batches={confirmed.count(False)}"
    ]


def mend_categories(seed, layouts):
    """Expects each CATEGORY that gets no amount to be refused in turn, and takes its role away."""
    replies = []
    for at, layout in enumerate(layouts.all):
        for part in layout.unused_categories():
            line = 1 + sum(len(each.commands()) for each in layouts.all[: at + 1])
            reply = converse(request(layouts.commands()))
            expected = f"ERROR line {line}: the CATEGORY {part.name} covers no AMOUNT"
            assert reply == [expected], f"seed {seed}:\n  got      {reply}\n  expected {expected}"
            replies += reply
            part.role = ""
    return replies


def check(seed, make_layouts, has_file_trailer):
    rng = random.Random(seed)
    layouts = make_layouts(rng, has_file_trailer)
    refusals = mend_categories(seed, layouts)
    records = make_extract(rng, layouts)
    report = check_report(seed, rng, layouts, records, [])

    share = rng.choice([0.2, 0.5, 0.8, 1])
    categories = {category for record in records for category, _ in record.amounts} | {'"GOLD"', "3"}
    pins = [category for category in sorted(categories) if rng.random() < share]
    pinned = check_report(seed, rng, layouts, records, pins)
    return "\n".join(refusals + report + effects_of(pins, report, pinned))


def effects_of(pins, plain, pinned):
    """Checks that the pins changed only subtotals' thousands, and returns what they did to each."""
    effects = []
    for before, after in zip(plain, pinned, strict=True):
        if not (found := re.fullmatch(r"(SUBTOTAL \S+ category=(.*) exact=(.*) thousands=)(.*)", after)):
            assert before == after
            continue
        start, category, exact, thousands = found.groups()
        assert before.startswith(start)
        if category in pins and (off := int(thousands) - nearest(Fraction(exact))):
            effects.append(f"a pin gave way by {off}")
        elif before != after:
            effects.append("a pin moved its own" if category in pins else "a pin moved another")
    return effects


def check_report(seed, rng, layouts, records, pins):
    expected = expected_report(records, layouts, pins)
    commands = layouts.commands() + "".join(f"\nPIN {category}" for category in pins)
    data = b"".join(record.raw for record in records)
    cuts = [0, *sorted(rng.choices(range(len(data) + 1), k=5)), len(data)]
    report = converse(request(commands, *(data[a:b] for a, b in zip(cuts, cuts[1:]))))
    for line, expected_line in zip(report, expected):
        assert line == expected_line, f"seed {seed}:\n  got      {line}\n  expected {expected_line}"
    assert len(report) == len(expected), f"seed {seed}"
    return report


def check_many(count, make_layouts, patterns):
    """A change to how extracts are made up mustn't leave one of the patterns untried."""
    with running(), concurrent.futures.ThreadPoolExecutor(8) as clients:
        reports = list(clients.map(lambda n: check(n, make_layouts, n >= count / 2), range(count)))

    for pattern in patterns:
        found = sum(re.search(pattern, report) is not None for report in reports)
        assert found >= 10, f"only {found} reports have {pattern}"


LETTER_FOR_DIGIT = r"bad sign in X'(F\d)*[ACE]\d'"

PATTERNS = [
    "EXTRACT CONFIRMED", "BATCH.* mismatch", "BATCH.* no-trailer", "bad digit", "bad sign", r"=\[\]",
    r"BAD .*\]\..*\]\.", r"category=\d", r'category=""', "isn't from", "unknown type", "cut short",
    "REJECTED.* batches=0", "bad_records=1 .* rejected_batches=0",
    "FILE CONFIRMED batches=0", "FILE CONFIRMED batches=3", "FILE REJECTED no-trailer", "misplaced",
    "unchecked", "FILE.* trailer_batches.* trailer_count.* trailer_sum",
    r"FILE.* sum=\S* trailer_batches=\S*\n", r"FILE.* sum=\S* trailer_count=\S*\n",
    r"FILE.* sum=\S* trailer_sum", "covers no AMOUNT\n.*covers no AMOUNT", "too many digits",
    "a pin moved its own", "a pin moved another", "a pin gave way by 1", "a pin gave way by -1",
    LETTER_FOR_DIGIT,
]

if __name__ == "__main__":
    check_many(4000, Layouts, PATTERNS)
