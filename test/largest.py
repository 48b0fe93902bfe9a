#!/usr/bin/env python3
"""Runs large extracts through the built server, and tries each limit at its edge."""
import socket
import sys
import time

sys.dont_write_bytecode = True
from converter import ADDRESS, converse, packed, request, running, text

LAYOUTS = """LENGTH 81
LAYOUT item DETAIL
  CODE D
  FIELD kind X(64) CATEGORY
  FIELD amount S9(29)V99 PACKED AMOUNT
END
LAYOUT foot TRAILER
  CODE T
  FIELD count 9(9) PACKED COUNT
  FIELD sum S9(29)V99 PACKED SUM
  SKIP 59
END"""

WITH_FILE_TRAILER = LAYOUTS + """
LAYOUT last FILE-TRAILER
  CODE Z
  FIELD batches S9(31) PACKED BATCHES
  FIELD count S9(31) PACKED COUNT
  FIELD sum S9(31) PACKED SUM
  SKIP 32
END"""


def item(kind, cents):
    return text("D" + kind, 65) + packed(cents, 31)


def foot(count, cents):
    return text("T", 1) + packed(count, 9) + packed(cents, 31) + bytes(59)


def last(batches, count, whole_sum):
    return text("Z", 1) + packed(batches, 31) + packed(count, 31) + packed(whole_sum, 31) + bytes(32)


def a_million_records():
    data = item("FEES", 123) * 1_000_000 + foot(1_000_000, 123_000_000)
    report = converse(request(LAYOUTS, data))
    assert len(report) == 1_000_008
    assert report[-2] == "TOTAL batch=all exact=1230000.00 thousands=1230"


def a_client_that_sends_8_mb_before_it_reads():
    data = item("F" * 64, 1) * 100_000 + foot(100_000, 100_000)
    assert converse(request(LAYOUTS, data), sends_first=True)[-1].startswith("EXTRACT CONFIRMED")


def a_client_that_sends_far_more_is_held_back():
    data = request(LAYOUTS, item("F" * 64, 1) * 1_000_000 + foot(1_000_000, 1_000_000))
    with socket.create_connection(ADDRESS, timeout=2) as connection:
        sent = 0
        try:
            while sent < len(data):
                sent += connection.send(memoryview(data)[sent:])
        except socket.timeout:
            pass
    assert sent < len(data)


def the_most_categories():
    # Each byte that can't be printed takes four to show.
    data = b"".join(item("\1" * 59 + "%05d" % i, 40_000) for i in range(50_000))
    report = converse(request(LAYOUTS, data + foot(50_000, 50_000 * 40_000)))
    shares = [line.split("=")[-1] for line in report if line.startswith("SUBTOTAL batch=all")]
    assert shares == ["1"] * 20_000 + ["0"] * 30_000
    report = converse(request(LAYOUTS, data + item("one more", 1)))
    assert report[-1] == "ERROR line 14: more than 50000 categories"


def the_most_pins():
    def thousands(pins):
        report = converse(request("\nPIN ".join([LAYOUTS, *pins]), data))
        return [line.split("=")[-1] for line in report if line.startswith("SUBTOTAL batch=all")]

    data = b"".join(item("\1" * 59 + "%05d" % i, 40_000) for i in range(50_000))
    data += foot(50_000, 50_000 * 40_000)
    first = ['"%s%05d"' % ("\\x01" * 59, i) for i in range(100)]
    assert thousands(first) == ["0"] * 100 + ["1"] * 20_000 + ["0"] * 29_900
    longest = [str(i).rjust(128 * 1024 - len("PIN \n"), "9") for i in range(100, 200)]
    assert thousands(longest) == ["1"] * 20_000 + ["0"] * 30_000


def the_largest_sum():
    up, down = item("A", 10**31 - 1), item("A", 1 - 10**31)
    report = converse(request(LAYOUTS, up * 1000 + down * 1000 + foot(2000, 0)))
    assert report[-1].startswith("EXTRACT CONFIRMED")
    report = converse(request(LAYOUTS, up * 1001))
    assert report[-1] == "ERROR line 14: a sum has more than 34 digits"


def a_file_of_many_batches():
    data = (item("FEES", 150) * 2 + foot(2, 300)) * 100_000 + last(100_000, 200_000, 300_000)
    report = converse(request(WITH_FILE_TRAILER, data))
    assert report[-4] == "FILE CONFIRMED batches=100000 count=200000 sum=300000.00"


def the_largest_figures_in_a_file_trailer():
    # The last would pass for 0 if it were cut to 64 bits.
    for n in [10**31 - 1, 1 - 10**31, 2**64]:
        assert converse(request(WITH_FILE_TRAILER, last(n, n, n)))[-2] == (
            "FILE REJECTED mismatch batches=0 count=0 sum=0.00"
            f" trailer_batches={n} trailer_count={n} trailer_sum={n}.00"
        )


def the_longest_line():
    name = "n" * 30
    layouts = (
        f"LENGTH 32760\nLAYOUT a DETAIL\nCODE A\nFIELD kind X(64) CATEGORY\nGROUP {name} 32695\n"
        + f"GROUP {name} 1\n" * 6 + f"FIELD {name} 9 AMOUNT\n" + "END\n" * 8
    )
    record = text("A" + "\1" * 64 + "7" * 32695, 32760)
    report = converse(request(layouts, record * 4))
    assert [line.count("=7") for line in report[1:5]] == [32695] * 4
    assert report[5] == f"BATCH 1 REJECTED no-trailer count=4 sum={4 * 7 * 32695}"
    assert converse(f"{layouts}START\nHEX {record.hex(' ')}\nFINISH\n".encode())[1] == report[1]
    assert converse(b"#" * 200_000) == ["ERROR a line is too long"]


def the_most_layouts_and_fields():
    fields = "".join(f"FIELD f{i:029} X\n" for i in range(50))
    layouts = "LENGTH 53\n" + "".join(
        f"LAYOUT a{i} OTHER\nCODE {i:03}\n{fields}END\n" for i in range(1000)
    )
    assert converse(request(layouts, text("999", 53)))[1].startswith("RECORD 1 a999 ")
    report = converse(request(layouts + "LAYOUT b OTHER"))
    assert report == ["ERROR line 53002: more than 1000 layouts"]
    report = converse(request(layouts.removesuffix("END\n") + "FIELD g X"))
    assert report == ["ERROR line 53001: more than 50000 fields and groups"]


def copybook(*entries):
    return "COPYBOOK\n" + "".join(f"       {entry}.\n" for entry in entries) + "END-COPYBOOK\n"


def the_most_entries_in_the_most_layouts():
    # Each layout has to pass all of the filler to find its last field.
    fillers = ["05 PIC X"] * 15_515 + ["05", "10 PIC X"] * 17_241
    books = "LENGTH 32760\n" + copybook("01 R", "05 T PIC XXX", *fillers, "05 LAST PIC 9")
    layouts = books + "".join(
        f"LAYOUT a{i} OTHER FROM R\nCODE {i:03} IN T\nEND\n" for i in range(1000)
    )
    assert converse(request(layouts, text("999".ljust(32759) + "7", 32760)))[1] == "RECORD 1 a999 LAST=7"
    report = converse(request(books + copybook("01 S PIC X")))
    assert report == ["ERROR line 50005: more than 50000 entries"]


def the_most_redefinitions():
    groups = [f"{level} G{level}" for level in range(2, 49)]
    names = [f"F{i:029}" for i in range(49_951)]
    fields = [f"49 {name} REDEFINES A PIC 9" for name in names[1:]]
    books = "LENGTH 4\n" + copybook("01 R", "02 T PIC XXX", *groups, "49 A PIC X", *fields)
    layouts = books + "".join(
        f"LAYOUT a{i} OTHER FROM R\nCODE {i:03} IN T\n" + f"USE {names[-1 - i]}\n" * 50 + "END\n"
        for i in range(1000)
    )
    assert converse(request(layouts, text("9997", 4)))[1] == f"RECORD 1 a999 {names[-1000]}=7"


def the_most_fields_from_copybooks():
    fields = [f"05 F{i:029} PIC 9" for i in range(25_000)]
    marks = "".join(f"MARK F{i:029} AMOUNT\n" for i in range(25_000))
    layouts = "LENGTH 25001\n" + copybook("01 R", "05 T PIC X", *fields) + "".join(
        f"LAYOUT {code} DETAIL FROM R\nCODE {code} IN T\n{marks}END\n" for code in "AB"
    )
    report = converse(request(layouts, text("B" + "7" * 25_000, 25_001)))
    assert report[2] == "BATCH 1 REJECTED no-trailer count=1 sum=175000"
    report = converse(request(layouts + "LAYOUT C OTHER FROM R\nCODE C IN T\nEND"))
    assert report == ["ERROR line 75014: more than 50000 fields and groups"]


def the_most_filler_tables():
    # Each table counts as a group, beside its field.
    tables = [entry for i in range(12_500) for entry in ["05 OCCURS 1", f"10 F{i} PIC 9"]]
    layouts = "LENGTH 12501\n" + copybook("01 R", "05 T PIC X", *tables) + "".join(
        f"LAYOUT {code} OTHER FROM R\nCODE {code} IN T\nEND\n" for code in "AB"
    )
    report = converse(request(layouts, text("B" + "7" * 12_500, 12_501)))
    assert report[1] == "RECORD 1 B" + "".join(f" FILLER=[{{F{i}=7}}]" for i in range(12_500))
    report = converse(request(layouts + "LAYOUT C OTHER\nFIELD g X"))
    assert report == ["ERROR line 25013: more than 50000 fields and groups"]


def a_table_too_large_to_count():
    tables = [f"{level} G{level} OCCURS 32760" for level in range(2, 49)]
    report = converse(request("LENGTH 1\n" + copybook("01 R", *tables, "49 A PIC X(32760)")))
    assert report == ["ERROR line 50: G48 is longer than 32760 bytes"]


def the_largest_binary_numbers():
    layouts = (
        "LENGTH 17\nLAYOUT a DETAIL\nCODE A\n"
        "FIELD up 9(18) BINARY AMOUNT\nFIELD down S9(2)V9(16) BINARY AMOUNT\nEND"
    )
    most = 10**18 - 1
    record = text("A", 1) + most.to_bytes(8, "big") + (-most).to_bytes(8, "big", signed=True)
    report = converse(request(layouts, record))
    assert report[1] == f"RECORD 1 a up={most} down=-99.{'9' * 16}"
    assert report[2] == f"BATCH 1 REJECTED no-trailer count=1 sum={most - 100}.{1:016}"


def input_that_ends_early():
    report = converse(request(LAYOUTS, item("A", 1) * 2)[:-20])
    assert report[1:] == ['RECORD 1 item kind="A" amount=0.01', "ERROR the input ended before FINISH"]


with running():
    for case in [
        a_million_records,
        a_client_that_sends_8_mb_before_it_reads,
        a_client_that_sends_far_more_is_held_back,
        the_most_categories,
        the_most_pins,
        the_largest_sum,
        a_file_of_many_batches,
        the_largest_figures_in_a_file_trailer,
        the_longest_line,
        the_most_layouts_and_fields,
        the_most_entries_in_the_most_layouts,
        the_most_redefinitions,
        the_most_fields_from_copybooks,
        the_most_filler_tables,
        a_table_too_large_to_count,
        the_largest_binary_numbers,
        input_that_ends_early,
    ]:
        began = time.monotonic()
        case()
        print(f"{case.__name__}: {time.monotonic() - began:.1f} s")
