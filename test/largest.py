#!/usr/bin/env python3
"""Runs large extracts through the built server, and tries each limit at its edge."""
import socket
import sys
import time

sys.dont_write_bytecode = True
from converter import ADDRESS, converse, packed, request, running, text

LAYOUTS = """LENGTH 81
LAYOUT item DETAIL
  CODE D
  FIELD kind X(64) CATEGORY
  FIELD amount S9(29)V99 PACKED AMOUNT
END
LAYOUT foot TRAILER
  CODE T
  FIELD count 9(9) PACKED COUNT
  FIELD sum S9(29)V99 PACKED SUM
  SKIP 59
END"""

WITH_FILE_TRAILER = LAYOUTS + """
LAYOUT last FILE-TRAILER
  CODE Z
  FIELD batches S9(31) PACKED BATCHES
  FIELD count S9(31) PACKED COUNT
  FIELD sum S9(31) PACKED SUM
  SKIP 32
END"""


def item(kind, cents):
    return text("D" + kind, 65) + packed(cents, 31)


def foot(count, cents):
    return text("T", 1) + packed(count, 9) + packed(cents, 31) + bytes(59)


def last(batches, count, whole_sum):
    return text("Z", 1) + packed(batches, 31) + packed(count, 31) + packed(whole_sum, 31) + bytes(32)


def a_million_records():
    data = item("FEES", 123) * 1_000_000 + foot(1_000_000, 123_000_000)
    report = converse(request(LAYOUTS, data))
    assert len(report) == 1_000_008
    assert report[-2] == "TOTAL batch=all exact=1230000.00 thousands=1230"


def a_client_that_sends_8_mb_before_it_reads():
    data = item("F" * 64, 1) * 100_000 + foot(100_000, 100_000)
    assert converse(request(LAYOUTS, data), sends_first=True)[-1].startswith("EXTRACT CONFIRMED")


def a_client_that_sends_far_more_is_held_back():
    data = request(LAYOUTS, item("F" * 64, 1) * 1_000_000 + foot(1_000_000, 1_000_000))
    with socket.create_connection(ADDRESS, timeout=2) as connection:
        sent = 0
        try:
            while sent < len(data):
                sent += connection.send(memoryview(data)[sent:])
        except socket.timeout:
            pass
    assert sent < len(data)


def the_most_categories():
    # Each byte that can't be printed takes four to show.
    data = b"".join(item("\1" * 59 + "%05d" % i, 40_000) for i in range(50_000))
    report = converse(request(LAYOUTS, data + foot(50_000, 50_000 * 40_000)))
    shares = [line.split("=")[-1] for line in report if line.startswith("SUBTOTAL batch=all")]
    assert shares == ["1"] * 20_000 + ["0"] * 30_000
    report = converse(request(LAYOUTS, data + item("one more", 1)))
    assert report[-1] == "ERROR line 14: more than 50000 categories"


def the_largest_sum():
    up, down = item("A", 10**31 - 1), item("A", 1 - 10**31)
    report = converse(request(LAYOUTS, up * 1000 + down * 1000 + foot(2000, 0)))
    assert report[-1].startswith("EXTRACT CONFIRMED")
    report = converse(request(LAYOUTS, up * 1001))
    assert report[-1] == "ERROR line 14: a sum has more than 34 digits"


def a_file_of_many_batches():
    data = (item("FEES", 150) * 2 + foot(2, 300)) * 100_000 + last(100_000, 200_000, 300_000)
    report = converse(request(WITH_FILE_TRAILER, data))
    assert report[-4] == "FILE CONFIRMED batches=100000 count=200000 sum=300000.00"


def the_largest_figures_in_a_file_trailer():
    # The last would pass for 0 if it were cut to 64 bits.
    for n in [10**31 - 1, 1 - 10**31, 2**64]:
        assert converse(request(WITH_FILE_TRAILER, last(n, n, n)))[-2] == (
            "FILE REJECTED mismatch batches=0 count=0 sum=0.00"
            f" trailer_batches={n} trailer_count={n} trailer_sum={n}.00"
        )


def the_longest_line():
    name = "n" * 30
    layouts = (
        f"LENGTH 32760\nLAYOUT a DETAIL\nCODE A\nFIELD kind X(64) CATEGORY\nGROUP {name} 32695\n"
        + f"GROUP {name} 1\n" * 6 + f"FIELD {name} 9 AMOUNT\n" + "END\n" * 8
    )
    record = text("A" + "\1" * 64 + "7" * 32695, 32760)
    report = converse(request(layouts, record * 4))
    assert [line.count("=7") for line in report[1:5]] == [32695] * 4
    assert report[5] == f"BATCH 1 REJECTED no-trailer count=4 sum={4 * 7 * 32695}"
    assert converse(f"{layouts}START\nHEX {record.hex(' ')}\nFINISH\n".encode())[1] == report[1]
    assert converse(b"#" * 200_000) == ["ERROR a line is too long"]


def the_most_layouts_and_fields():
    fields = "".join(f"FIELD f{i:029} X\n" for i in range(50))
    layouts = "LENGTH 53\n" + "".join(
        f"LAYOUT a{i} OTHER\nCODE {i:03}\n{fields}END\n" for i in range(1000)
    )
    assert converse(request(layouts, text("999", 53)))[1].startswith("RECORD 1 a999 ")
    report = converse(request(layouts + "LAYOUT b OTHER"))
    assert report == ["ERROR line 53002: more than 1000 layouts"]
    report = converse(request(layouts.removesuffix("END\n") + "FIELD g X"))
    assert report == ["ERROR line 53001: more than 50000 fields and groups"]


def input_that_ends_early():
    report = converse(request(LAYOUTS, item("A", 1) * 2)[:-20])
    assert report[1:] == ['RECORD 1 item kind="A" amount=0.01', "ERROR the input ended before FINISH"]


with running():
    for case in [
        a_million_records,
        a_client_that_sends_8_mb_before_it_reads,
        a_client_that_sends_far_more_is_held_back,
        the_most_categories,
        the_largest_sum,
        a_file_of_many_batches,
        the_largest_figures_in_a_file_trailer,
        the_longest_line,
        the_most_layouts_and_fields,
        input_that_ends_early,
    ]:
        began = time.monotonic()
        case()
        print(f"{case.__name__}: {time.monotonic() - began:.1f} s")
