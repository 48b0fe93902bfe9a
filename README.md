# Mainframe extract converter

A TCP server that unpacks fixed-width mainframe records into readable report lines. Send it the layouts, then pour in the bytes. It decodes each record, checks each batch against the count and sum in its trailer, and gives category subtotals in thousands that add up to the rounded total.

    stet build
    tmp/main --listen 127.0.0.1:9000

It saves nothing, and connections share nothing. There's no sign-in or encryption, so keep it on a trusted network.

## An example
In bash, with the server running:

```bash
cat > layouts.txt <<'END-OF-FILE'
LENGTH 22
LAYOUT posting DETAIL
  CODE D
  FIELD account X(4)
  FIELD used 9 PACKED
  GROUP entry 2 USING used
    FIELD kind X(4) CATEGORY
    FIELD amount S9(5)V99 PACKED AMOUNT
  END
END
LAYOUT control TRAILER
  CODE T
  FIELD records 9(3) COUNT
  FIELD total S9(7)V99 PACKED SUM
  SKIP 13
END
START
END-OF-FILE

exec 3<>/dev/tcp/127.0.0.1/9000
cat layouts.txt - >&3 <<'END-OF-FILE'
HEX C4 F1F0F0F1 2F C6C5C5E2 0140000C D3D6C1D5 0145025C
HEX C4 F1F0F0F2 1F D9C5D5E3 0130000C 40404040 40404040
HEX E3 F0F0F2 000415025C 40404040404040404040404040
HEX C4 F1F0F0F3 1F C6C5C5E2 00A0000C 40404040 40404040
HEX E3 F0F0F1 000000000C 40404040404040404040404040
FINISH
END-OF-FILE
cat <&3
```

```text
READY
RECORD 1 posting account="1001" used=2 entry=[{kind="FEES" amount=1400.00} {kind="LOAN" amount=1450.25}]
RECORD 2 posting account="1002" used=1 entry=[{kind="RENT" amount=1300.00}]
RECORD 3 control records=2 total=4150.25
BATCH 1 CONFIRMED count=2 sum=4150.25
SUBTOTAL batch=1 category="FEES" exact=1400.00 thousands=1
SUBTOTAL batch=1 category="LOAN" exact=1450.25 thousands=2
SUBTOTAL batch=1 category="RENT" exact=1300.00 thousands=1
TOTAL batch=1 exact=4150.25 thousands=4
BAD 4 posting entry[1].amount: bad digit in X'00A0000C'
RECORD 5 control records=1 total=0.00
BATCH 2 REJECTED unreadable bad_records=1
EXTRACT REJECTED records=5 bad_records=1 batches=2 rejected_batches=1
```

To convert a binary file, extract.bin:

```bash
exec 3<>/dev/tcp/127.0.0.1/9000
{ cat layouts.txt; echo "DATA $(wc -c < extract.bin)"; cat extract.bin; echo FINISH; } >&3 &
cat <&3
```

The report comes back as the bytes go in, so a client that sends more than 8 MB has to read while it sends, as this one does.

## Commands
A connection converts one extract. Each command is a line. Blank lines, and lines that begin with `#`, are ignored.

| Command | Meaning |
|-|-|
| `LENGTH n` | Every record has n bytes. This comes first. |
| `LAYOUT name kind` … `END` | A layout, whose kind is `HEADER`, `DETAIL`, `TRAILER`, or `OTHER` for a record that's in no batch. Its parts go in order, and must cover all n bytes. |
| `CODE code` | The type code that picks this layout, as text or as hex such as `X'01'`. It has the same place and size in every layout. |
| `FIELD name picture [PACKED] [role]` | EBCDIC text such as `X(8)`, or a number such as `S9(7)V99`, where `S` allows negatives and `V` is the implied point. A number is zoned (DISPLAY) unless it's `PACKED` (COMP-3). |
| `GROUP name times [USING field]` … `END` | A repeated group, which may hold others. With `USING`, an earlier number beside the group says how many items are in use. The rest take up room, but aren't read. |
| `SKIP n` | n bytes of filler. |
| `START` | Ends the layouts. The reply is `READY`. |
| `DATA n` | Exactly n raw bytes follow the line. Send as many of these as you like, split anywhere. |
| `HEX digits` | The same, with the bytes in hex. |
| `FINISH` | Ends the extract. The server finishes the report and closes the connection. |

In a detail, each `AMOUNT` field adds to the batch's sum, under the `CATEGORY` field of its own group, or else of the nearest group or record around it. A trailer has one `COUNT` field, for the number of detail records, and one `SUM` field.

## The report
| Line | Meaning |
|-|-|
| `RECORD n layout fields` | The nth record. |
| `BAD n why` | The nth record couldn't be read. Its batch is rejected, and the report goes on. |
| `BATCH n CONFIRMED …` | Its count and sum match its trailer. Its `SUBTOTAL` lines and its `TOTAL` follow. |
| `BATCH n REJECTED why …` | The reason is `mismatch`, `unreadable` or `no-trailer`. It gets no subtotals. |
| `EXTRACT CONFIRMED …` | There was at least one batch, all were confirmed, and no record was bad. Subtotals for the whole extract, marked `batch=all`, come just before it. |
| `EXTRACT REJECTED …` | Anything else. |
| `ERROR why` | A command was wrong, a limit was passed, or the conversation broke off. The connection closes. |

A report is complete only if it ends with an `EXTRACT` line.

## Limits
A record has up to 32,760 bytes, a number 31 digits, a sum 34 digits, a name 30 characters, a code 32 bytes, a category 64 bytes and a command 128 KB. Groups nest 7 deep. An extract has up to 1,000 layouts, 50,000 fields and groups, 50,000 categories, and any number of records. A client that's silent for a minute is disconnected.

## What's proved
- A packed or zoned field decodes to exactly the number that its digits and sign spell, and is refused exactly when a digit or its sign is bad. Bringing an amount to more decimal places doesn't change its value.
- Adding a detail to a batch raises the count by one, and the sum by exactly its amounts. The sum always equals the sum of the category subtotals.
- The check of a batch confirms it exactly when no bad record was noted in it, and it has a trailer with the same count and sum.
- The rounded total is the nearest thousand, and the rounded subtotals add up to it. Each moves by less than one thousand, and every category is there once.

## What's only tested
Everything that feeds those steps or prints their results: reading commands and layouts, finding a field's bytes and an amount's category, where batches begin and end, that a bad record is noted in its batch, that every record gets a line, EBCDIC text, and writing out numbers. So are which subtotals get rounded up, and the verdict on the whole extract. test/model.py checks whole reports against separate Python code, and test/largest.py tries the limits.

Overflow and indexes are checked at run time. A failure there would end only its own connection.
