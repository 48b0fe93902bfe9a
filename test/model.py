#!/usr/bin/env python3
"""Makes up extracts, some of them damaged, and checks the built server's whole report on each.

The report that is expected comes from the figures that went in, by Python's own arithmetic and code
page. Several clients run at once.
"""
import collections
import concurrent.futures
import decimal
import random
import sys
from decimal import Decimal

sys.dont_write_bytecode = True
from converter import converse, packed, request, running, text, zoned

decimal.DefaultContext.prec = 60  # Each thread starts from this.

LAYOUTS = """
LENGTH 62
LAYOUT head HEADER
  CODE H
  FIELD title X(61)
END
LAYOUT item DETAIL
  CODE D
  FIELD used 9 PACKED
  GROUP entry 3 USING used
    FIELD amount S9(26)V99 PACKED AMOUNT
    FIELD kind X(5) CATEGORY
  END
END
LAYOUT interest DETAIL
  CODE I
  FIELD amount S9(7)V999 AMOUNT
  SKIP 51
END
LAYOUT foot TRAILER
  CODE T
  FIELD count S9(4) COUNT
  FIELD sum S9(28)V999 PACKED SUM
  SKIP 41
END
"""
PRINTABLE = [c for c in bytes(range(256)).decode("cp037") if c.isprintable() and c not in '"\\']


def shown(units, places=3):
    return f"{Decimal(units).scaleb(-places):f}"


def make_detail(rng):
    """Returns a record, its line, and its amounts in thousandths with their categories."""
    if rng.random() < 0.2:
        amount = rng.randint(1 - 10**10, 10**10 - 1)
        record = text("I", 1) + zoned(amount, 10) + rng.randbytes(51)
        return record, f"interest amount={shown(amount)}", [("", amount)]

    def cents():
        most = 10 ** rng.choice([1, 5, 6, 28]) - 1
        return rng.choice([rng.randint(-most, most), 50_000 * rng.randint(-5, 5)])

    kinds = ["", "FEES", "LOAN", "Café", "TAX", "A B"]
    entries = [(rng.choice(kinds), cents()) for _ in range(rng.randint(0, 3))]
    body = b"".join(packed(amount, 28) + text(kind, 5) for kind, amount in entries)
    record = text("D", 1) + packed(len(entries), 1) + body.ljust(60, b"\x40")
    items = " ".join(f'{{amount={shown(amount, 2)} kind="{kind}"}}' for kind, amount in entries)
    line = f"item used={len(entries)} entry=[{items}]"
    return record, line, [(kind, 10 * amount) for kind, amount in entries]


def summary(scope, amounts):
    exact = collections.defaultdict(int)
    for kind, amount in amounts:
        exact[f'"{kind}"'] += amount
    total = sum(exact.values())
    target = int(Decimal(total).scaleb(-6).to_integral_value(decimal.ROUND_HALF_UP))
    rounded = {name: exact[name] // 10**6 for name in sorted(exact)}
    while sum(rounded.values()) < target:
        rounded[max(rounded, key=lambda name: exact[name] - rounded[name] * 10**6)] += 1
    return [
        f"SUBTOTAL batch={scope} category={name} exact={shown(exact[name])} thousands={thousands}"
        for name, thousands in rounded.items()
    ] + [f"TOTAL batch={scope} exact={shown(total)} thousands={target}"]


def make_extract(rng):
    records, report, everything, bad, rejected = [], ["READY"], [], 0, 0

    def add(record, line, word="RECORD"):
        records.append(record)
        report.append(f"{word} {len(records)} {line}")

    batches = rng.randint(1, 4)
    for batch in range(1, batches + 1):
        title = "".join(rng.choices(PRINTABLE, k=rng.randint(0, 61)))
        add(text("H" + title, 62), f'head title="{title.rstrip(" ")}"')
        count, amounts = rng.randint(0, 25), []
        for _ in range(count):
            record, line, more = make_detail(rng)
            add(record, line)
            amounts += more

        fault = rng.choice([None] * 8 + ["count", "sum", "digit", "no trailer"])
        if fault == "digit":
            # If the bad digit were read as zero, the batch would match its trailer.
            field = bytearray(packed(0, 28))
            field[rng.randrange(14)] = rng.randint(10, 15) << rng.choice([0, 4])
            line = f"item entry[1].amount: bad digit in X'{field.hex().upper()}'"
            add(text("D", 1) + packed(1, 1) + field + text("", 45), line, "BAD")
            count += 1
            bad += 1

        total = sum(amount for _, amount in amounts)
        stated_count = count + (fault == "count") * rng.choice([-1, 1])
        stated_sum = total + (fault == "sum") * rng.choice([-1, 1])
        if fault != "no trailer":
            record = text("T", 1) + zoned(stated_count, 4) + packed(stated_sum, 31) + bytes(41)
            add(record, f"foot count={stated_count} sum={shown(stated_sum)}")

        figures = f"count={count} sum={shown(total)}"
        stated = f"trailer_count={stated_count} trailer_sum={shown(stated_sum)}"
        report.append(f"BATCH {batch} " + {
            None: f"CONFIRMED {figures}",
            "count": f"REJECTED mismatch {figures} {stated}",
            "sum": f"REJECTED mismatch {figures} {stated}",
            "digit": "REJECTED unreadable bad_records=1",
            "no trailer": f"REJECTED no-trailer {figures}",
        }[fault])
        if fault:
            rejected += 1
        else:
            report += summary(batch, amounts)
            everything += amounts

    if not rejected:
        report += summary("all", everything)
    report.append(
        f"EXTRACT {'REJECTED' if rejected else 'CONFIRMED'} records={len(records)} "
        f"bad_records={bad} batches={batches} rejected_batches={rejected}"
    )
    return b"".join(records), report


def check(seed):
    rng = random.Random(seed)
    data, expected = make_extract(rng)
    cuts = [0, *sorted(rng.choices(range(len(data)), k=5)), len(data)]
    report = converse(request(LAYOUTS, *(data[a:b] for a, b in zip(cuts, cuts[1:]))))
    for line, expected_line in zip(report, expected):
        assert line == expected_line, f"seed {seed}:\n  got      {line}\n  expected {expected_line}"
    assert len(report) == len(expected), f"seed {seed}"


with running(), concurrent.futures.ThreadPoolExecutor(8) as clients:
    list(clients.map(check, range(1000)))
