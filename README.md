# Mainframe extract converter

This is a TCP server that turns a mainframe extract into a readable report. An extract is a binary file of fixed-width records, with text in EBCDIC and numbers that are often packed two digits to a byte. You send the server the COBOL copybook that describes the records, and then the file. It decodes each record, checks each batch against the count and sum in its trailer, and gives category subtotals in thousands that add up to the rounded total.

The arithmetic and the verdicts are [proved](#whats-proved). Reading the commands and the COBOL, and most of the report's wording, are [only tested](#whats-only-tested).

## Converting a file by its copybook
Build the server, and start it:

    stet build
    tmp/main --listen 127.0.0.1:9000

It saves nothing, and connections share nothing. There's no sign-in or encryption, so keep it on a trusted network.

Run the rest in bash, in another terminal and an empty folder. A real extract comes with its copybook. These commands make a small pair to try, with three postings and a trailer of 16 bytes each:

```bash
cat > ledger.cpy <<'END-OF-FILE'
000100* GENERAL LEDGER EXTRACT
000200 01  GL-REC.
000300     05  REC-TYPE            PIC X.
000400     05  POSTING.
000500         10  BRANCH          PIC 9(4) COMP.
000600         10  KIND            PIC X(4).
000700         10  AMT             PIC S9(7)V99 COMP-3.
000800         10  FILLER          PIC X(4).
000900     05  TOTALS REDEFINES POSTING COMP.
001000         10  ITEMS           PIC 9(5).
001100         10  NET             PIC S9(13)V99.
END-OF-FILE

{
  printf '\xC4\x04\xD2\xC6\xC5\xC5\xE2\x00\x01\x40\x00\x0C\x40\x40\x40\x40'
  printf '\xC4\x04\xD2\xD3\xD6\xC1\xD5\x00\x01\x45\x02\x5C\x40\x40\x40\x40'
  printf '\xC4\x00\x4D\xD9\xC5\xD5\xE3\x00\x01\x30\x00\x0C\x40\x40\x40\x40'
  printf '\xE3\x00\x00\x00\x03\x00\x00\x00\x00\x00\x06\x55\x31\x40\x40\x40'
} > extract.bin
```

A copybook doesn't say which type code means which kind of record, or which fields are to be added up. You say that in a *layout* for each code:

```bash
cat > layouts.txt <<'END-OF-FILE'
LAYOUT posting DETAIL FROM GL-REC
  CODE D IN REC-TYPE
  MARK KIND CATEGORY
  MARK AMT AMOUNT
END
LAYOUT control TRAILER FROM GL-REC
  CODE T IN REC-TYPE
  USE TOTALS
  MARK ITEMS COUNT
  MARK NET SUM
END
END-OF-FILE
```

Now send the records' length, the copybook, the layouts and the file, and print the report:

```bash
exec 3<>/dev/tcp/127.0.0.1/9000
{
  echo "LENGTH 16"
  echo COPYBOOK; cat ledger.cpy; echo END-COPYBOOK
  cat layouts.txt
  echo START
  echo "DATA $(wc -c < extract.bin)"; cat extract.bin
  echo FINISH
} >&3 &
cat <&3
```

```text
READY
RECORD 1 posting BRANCH=1234 KIND="FEES" AMT=1400.00
RECORD 2 posting BRANCH=1234 KIND="LOAN" AMT=1450.25
RECORD 3 posting BRANCH=77 KIND="RENT" AMT=1300.00
RECORD 4 control ITEMS=3 NET=4150.25
BATCH 1 CONFIRMED count=3 sum=4150.25
SUBTOTAL batch=1 category="FEES" exact=1400.00 thousands=1
SUBTOTAL batch=1 category="LOAN" exact=1450.25 thousands=2
SUBTOTAL batch=1 category="RENT" exact=1300.00 thousands=1
TOTAL batch=1 exact=4150.25 thousands=4
SUBTOTAL batch=all category="FEES" exact=1400.00 thousands=1
SUBTOTAL batch=all category="LOAN" exact=1450.25 thousands=2
SUBTOTAL batch=all category="RENT" exact=1300.00 thousands=1
TOTAL batch=all exact=4150.25 thousands=4
EXTRACT CONFIRMED records=4 bad_records=0 batches=1 rejected_batches=0
```

The last line is the verdict on the whole extract. The report comes back as the bytes go in, so a client that sends more than 8 MB has to read while it sends, as this one does.

## Without a copybook
You can also type a layout's fields, and send the records in hex. In this example, the second batch has a bad digit:

```bash
cat > typed.txt <<'END-OF-FILE'
LENGTH 22
LAYOUT posting DETAIL
  CODE D
  FIELD account X(4)
  FIELD used 9 PACKED
  GROUP entry 2 USING used
    FIELD kind X(4) CATEGORY
    FIELD amount S9(5)V99 PACKED AMOUNT
  END
END
LAYOUT control TRAILER
  CODE T
  FIELD records 9(3) COUNT
  FIELD total S9(7)V99 PACKED SUM
  SKIP 13
END
START
END-OF-FILE

exec 3<>/dev/tcp/127.0.0.1/9000
cat typed.txt - >&3 <<'END-OF-FILE'
HEX C4 F1F0F0F1 2F C6C5C5E2 0140000C D3D6C1D5 0145025C
HEX C4 F1F0F0F2 1F D9C5D5E3 0130000C 40404040 40404040
HEX E3 F0F0F2 000415025C 40404040404040404040404040
HEX C4 F1F0F0F3 1F C6C5C5E2 00A0000C 40404040 40404040
HEX E3 F0F0F1 000000000C 40404040404040404040404040
FINISH
END-OF-FILE
cat <&3
```

```text
READY
RECORD 1 posting account="1001" used=2 entry=[{kind="FEES" amount=1400.00} {kind="LOAN" amount=1450.25}]
RECORD 2 posting account="1002" used=1 entry=[{kind="RENT" amount=1300.00}]
RECORD 3 control records=2 total=4150.25
BATCH 1 CONFIRMED count=2 sum=4150.25
SUBTOTAL batch=1 category="FEES" exact=1400.00 thousands=1
SUBTOTAL batch=1 category="LOAN" exact=1450.25 thousands=2
SUBTOTAL batch=1 category="RENT" exact=1300.00 thousands=1
TOTAL batch=1 exact=4150.25 thousands=4
BAD 4 posting entry[1].amount: bad digit in X'00A0000C'
RECORD 5 control records=1 total=0.00
BATCH 2 REJECTED unreadable bad_records=1
EXTRACT REJECTED records=5 bad_records=1 batches=2 rejected_batches=1
```

## Pinning a category
A subtotal may take up the rounding, as LOAN's 1450.25 does in the first example, where it comes out as 2 thousand. To keep it at its own nearest thousand, as another report would print it, add this line before `START`:

```text
PIN "LOAN"
```

```text
SUBTOTAL batch=1 category="FEES" exact=1400.00 thousands=2
SUBTOTAL batch=1 category="LOAN" exact=1450.25 thousands=1
SUBTOTAL batch=1 category="RENT" exact=1300.00 thousands=1
TOTAL batch=1 exact=4150.25 thousands=4
```

A half goes away from zero, and the other categories take up the rounding, in each batch and in `batch=all`. A pin changes no exact figure, `TOTAL` line or verdict. Each `PIN` line names one category. Three kinds of pin could never match, so they're refused:
- Text can't have a `"` or `\` inside it, as `"CASH", "FEES"` does, unless that's part of `\"`, `\\`, or `\x` and two hex digits.
- Text can't have a space just before its closing quote.
- A number can't have a needless leading zero, as `0100` does.

Any other pin that matches no category does nothing, so mind its spelling.

**A pin gives way, with no warning, if the others can't take up the rounding.** The subtotals always add up to the total, and each moves by less than one thousand. With all three pinned above, 1 + 1 + 1 wouldn't be 4, so LOAN gets 2 again. Even a lone pin can give way on an exact half: with 500 pinned and -1,000 beside it, the total is -1, so they get 0 and -1. As few pins give way as possible, starting with those nearest to halfway.

## Commands
A connection converts one extract. Each command is a line. Outside a copybook, blank lines and lines that begin with `#` are ignored, but every line has to be UTF-8 and end in a newline. One byte order mark is ignored at the very start of a connection, and nowhere else.

| Command | Meaning |
|-|-|
| `LENGTH n` | Every record has n bytes. This comes first. |
| `LAYOUT name kind` … `END` | Describes one type of record. The kind is `HEADER`, `DETAIL`, `TRAILER`, `FILE-TRAILER` for the file's own control record, or `OTHER` for any other record that's in no batch. Its parts go in order, and must cover all n bytes. |
| `CODE code` | Gives the type code that picks this layout, as text or as hex such as `X'01'`. It has the same place and size in every layout. |
| `FIELD name picture [PACKED or BINARY] [role]` | Adds EBCDIC text such as `X(8)`, or a number such as `S9(7)V99`, where `S` allows negatives and `V` is the implied point. A number is zoned (DISPLAY) unless it's `PACKED` (COMP-3) or `BINARY` (COMP). The role is `AMOUNT`, `CATEGORY`, `COUNT`, `SUM` or `BATCHES`, as described below. |
| `GROUP name times [USING field]` … `END` | Adds a repeated group, which may hold others. With `USING`, an earlier number beside the group says how many items are in use. The rest take up room, but aren't read. If that counter is negative or more than `times`, the record is bad. |
| `SKIP n` | Adds n bytes of filler. |
| `COPYBOOK` … `END-COPYBOOK` | Holds COBOL, and goes outside any layout. There may be several. |
| `LAYOUT name kind FROM record` … `END` | Describes one type of record by an earlier level 01, as below. Both forms of layout may be mixed. |
| `PIN category` | Rounds that category's subtotal to its own nearest thousand. It goes outside any layout or copybook. The category is the rest of the line, exactly as a `SUBTOTAL` line shows it, such as `"CASH"` or `100`. One that's neither in double quotes nor a number is refused. |
| `START` | Ends the layouts. The reply is `READY`. |
| `DATA n` | Exactly n raw bytes follow the line. Send as many of these as you like, split anywhere. |
| `HEX digits` | Sends bytes in hex. Spaces may go between bytes, but a word with an odd number of digits gets an `ERROR`, and none of that line is read. |
| `FINISH` | Ends the extract. The server finishes the report and closes the connection. |

In a typed layout, the fields and groups that are side by side in one record or group need different names. Case counts there, and `FILLER` is a name like any other.

Text is read as EBCDIC code page 037. Text in another code page is shown wrongly with no warning, so code page 273's `Ü` comes out as `!`.

**A zoned field that carries a sign needs `S`, even if it's never negative.** The bytes can't tell a positive sign from a letter, so without `S` the number has to end in a plain digit, `F0` to `F9`, and any other sign is a `bad sign`. That holds whatever its role, and in copybooks too. With `S`, the text `123A` is the number 1231.

A binary number is big-endian, and in two's complement if its picture has `S`. It takes 2 bytes for up to 4 digits, 4 for up to 9, and 8 for up to 18. A value with more digits than its picture makes the record bad, and low values are zero.

In a detail, each `AMOUNT` field adds to the batch's sum, under the `CATEGORY` field of its own repeated group, or else of the nearest repeated group or record around it. **In a copybook, only a table (`OCCURS`) limits a `CATEGORY`'s reach.** One in a plain group covers the amounts of the whole table item or record around it, even those in other plain groups, and that item or record may have only one. A `CATEGORY` that no `AMOUNT` would go under is refused at its layout's `END`.

A trailer has one `COUNT` field, for the number of detail records, and one `SUM` field.

A file trailer has at least one of `BATCHES` (the number of batches), `COUNT` (the extract's detail records) and `SUM` (all of their amounts), each at most once and outside any group. Only `OTHER` records may follow it. **Without a `FILE-TRAILER` layout, a lost or repeated batch goes unnoticed,** and the extract is confirmed with the wrong totals. Batch numbers aren't checked, so even with one, it's noticed only if it changes a figure that the file trailer states.

## Copybooks
Columns 1 to 6, and 73 onward, are ignored. Column 7 is blank, or `*` or `/` for a comment. An entry may span lines, and ends at a period that's outside quotes and before a space or the line's end. Case doesn't matter, but names are shown as written. Each level 01 begins a record, and levels 02 to 49 nest. These clauses may come in any order, with COBOL's optional words and long spellings:

| Clause | Meaning |
|-|-|
| `PIC` | Takes any picture that `FIELD` takes. |
| `DISPLAY`, `COMP-3` or `PACKED-DECIMAL`, and `COMP`, `COMP-4` or `BINARY` | Gives the usage. A group's applies to all under it. |
| `OCCURS n` | Makes a *table*, which is a repeated group. On a field, the table and its one field share the name. Other groups are *plain*. They aren't shown, but their fields are. |
| `OCCURS m TO n DEPENDING ON name` | Works like `USING`, except that a counter below m is bad too. |
| `REDEFINES name` | Gives another description of the item just before it. |

Level 88, `VALUE` and `INDEXED BY` are ignored, and fields that are unnamed or `FILLER` aren't read. `FILLER` isn't a name, so a record may have any number of unnamed or `FILLER` tables. Each one that holds something named is shown as `FILLER`, in order.

Only these commands may be in a `LAYOUT … FROM`, in any order:

| Command | Meaning |
|-|-|
| `CODE code IN field` | Gives the type code, and the field that holds it, which isn't shown. |
| `MARK field role` | Gives a field one role. |
| `USE item` | Reads the redefinition that is or holds the item, in place of the original. Any room left over is filler. |
| `SKIP n` | Adds n bytes of filler at the end of a short record. |

### What's refused
Whatever breaks one of these rules gets an `ERROR` with its line.

A copybook has to keep to the following, even in a record that no layout uses:
- It can have only the clauses and usages above. So `SYNC`, `SIGN`, `JUSTIFIED`, `BLANK WHEN ZERO`, `ASCENDING KEY`, `COMP-1`, `COMP-2` and `COMP-5` are refused, among others.
- It can't have any other level, such as 66 or 77, or any statement, such as `COPY`. That holds after `INDEXED BY` too, where `COPY`, `REPLACE`, `EJECT`, `SKIP1` to `SKIP3`, `DATE FORMAT` and `EXEC SQL` aren't taken for indexes.
- A picture has to be one that `FIELD` takes, so it can't be edited or have `P`. Text can't be packed or binary, and a binary number can't have more than 18 digits.
- It can't have a tab, except in a comment's text or past column 72. Column 7 can hold only a blank, `*` or `/`, so there are no continuation lines.
- A quote has to be closed on its own line, and an entry has to end in a period.
- Every entry has to be a level 01 or be under one, and a level 01 can't have `OCCURS`.
- A field needs a `PIC`, and a group can't have one.
- An entry can't give a clause twice, or have a usage that contradicts its group's.
- A redefinition has to follow the item that it names, and can't be longer than that item.
- `DEPENDING ON` needs `m TO`, can't have a qualified name, and can't be inside another table. Only filler may follow such a table, since COBOL moves whatever does.

A layout from a copybook has to keep to the rules for a typed one, and to these:
- Each name that it uses has to belong to just one item of its record, even if it reads only one of two that share the name. Likewise, the name after `FROM` has to belong to just one record.
- A `CODE` or a `MARK` has to be on a field that's read, and a field can have only one of them. A code has to be the same size as its field.
- A `USE` has to name a redefinition or an item in one, and two of them can't compete for the same bytes.
- A table's counter has to be an earlier whole number that's shown, outside any table.
- No two fields that it reads can share a name, wherever they are.
- A table that it reads can't share its name with a table or a field that the report shows beside it. Plain groups aren't shown, so they don't keep names apart, but tables do. For example, a table `E` in `G` and a table `E` in `H` are refused if `G` and `H` are plain groups, and accepted if either is a table.

## The report
| Line | Meaning |
|-|-|
| `RECORD n layout fields` | Shows the nth record. |
| `BAD n why` | The nth record couldn't be read. Any batch that it's in is rejected, and the report goes on. |
| `BATCH n CONFIRMED …` | Its count and sum match its trailer. Its `SUBTOTAL` lines and its `TOTAL` follow. |
| `BATCH n REJECTED why …` | The reason is `mismatch`, `unreadable` or `no-trailer`. It gets no subtotals. |
| `FILE CONFIRMED batches=B count=C sum=S` | The file is whole. `FINISH` writes one `FILE` line if the layouts have a file trailer, after every record's and batch's lines. |
| `FILE REJECTED why …` | The reason is the first that applies: `no-trailer` if no full-length record had a file trailer's code, `misplaced-trailer` if anything but `OTHER` records followed the first one, `unchecked` if a record was bad or a batch was rejected, or `mismatch`, with the file's figures and those that its trailer states. |
| `EXTRACT CONFIRMED …` | The file was confirmed, even if it has no batches. Or, if the layouts have no file trailer, there was at least one batch, all were confirmed, and no record was bad. Subtotals for the whole extract, marked `batch=all`, come just before it. |
| `EXTRACT REJECTED …` | The extract couldn't be confirmed. |
| `ERROR why` | A command was wrong, a limit was passed, or the conversation broke off. The connection closes. |

A report is complete only if it ends with an `EXTRACT` line.

## Limits
A record has up to 32,760 bytes, a number 31 digits (18 if it's binary), a sum 34 digits, a name 30 characters, a code 32 bytes, a category 64 bytes and a command 128 KB. Groups nest 7 deep. An extract has up to 1,000 layouts, 50,000 fields and groups in them, 50,000 copybook entries, 50,000 categories, 100 `PIN` lines, and any number of records. A client that neither sends nor reads for a minute is disconnected, which can take a second minute if part of its report is waiting. A very slow reader may be cut off too, even though it keeps reading, and its report then has no `EXTRACT` line.

A first line that looks like an HTTP request is turned away, even if it's a comment such as `# GL HTTP/1.1`, so that a web page can't use the server. The only reply is `ERROR the input ended before FINISH`.

A connection that's at every limit at once takes about 160 MB of memory, or 30 MB more if its `PIN` lines are as long as a command may be, and one is ended if it passes 256 MB. Connections aren't capped, beyond the server's own estimate of how many fit, so many large ones together can use up the machine's memory.

## What's proved
These hold for any layouts that are accepted and any bytes, however they're split, up to the point where a report ends in `ERROR`. src/storage.stet, src/contents.stet and src/ledger.stet state the rules that the code is held to.

- **Layouts.** Every field lies inside its record, and no two share a byte. Every amount and sum can be brought to the extract's decimal places without losing a digit. Each layout is checked at its `END`, so that every `CATEGORY` has an `AMOUNT` field that goes under it.
- **Copybooks.** Given a record's entries as they were read and nested, each field and table that a layout takes from it has the offset, size and picture that COBOL gives it, whichever redefinitions are used. None follows a `DEPENDING ON` table. What's proved of layouts holds for these too, so no byte is read as two fields.
- **Numbers.** A packed or zoned field decodes to exactly the number that its digits and sign spell, and a binary one to exactly the number that its bytes hold. Each is written out as exactly that. A zoned number without `S` is good exactly when all of its bytes are `F0` to `F9`, so no letter there is read as a digit.
- **Records.** Each one is counted, and gets a `RECORD` or `BAD` line with its number. It's bad exactly when it's cut short, its code is unknown, a number in use has a bad digit or sign or too many digits, or a counter doesn't fit its group. Reading one never overflows or goes outside its bytes.
- **Amounts.** Each amount in use in a good detail is added once, at its exact value, to its batch's sum and to its own category. A bad record adds nothing.
- **Batches.** A batch is reported as `CONFIRMED` exactly when all of its records are good, and it ends in a trailer that states the number of its details and the sum of their amounts. Where each batch begins and ends is proved too.
- **The file.** Where the layouts have a file trailer, the report gets a `FILE` line with the right verdict and reason, and the extract is confirmed exactly when its file is. A confirmed file has just one file trailer, with only `OTHER` records after it, and each figure that it states is right.
- **The extract.** The `EXTRACT` line has the right verdict and counts for the bytes that came in. If it says `CONFIRMED`, no record was bad, and the batch trailers' counts and sums add up to those of all the details. That doesn't rule out a lost or repeated batch, which is noticed only if it changes a figure that a file trailer states.
- **Subtotals.** A batch or an extract gets them exactly when it's confirmed, and they come from its own records, with every category there once. As printed, the rounded total is the nearest thousand, with a half going away from zero, the rounded subtotals add up to it, and each moves by less than one thousand.
- **Pins.** All of the above holds whatever is pinned. Every pinned subtotal is at its own nearest thousand if the unpinned ones can take up the rounding, each moving by less than one thousand. If they can't, a pin gives way only where keeping it would break another pin or one of the rules for subtotals.

## What's only tested
The proofs don't cover the following, so it rests on tests.

- **Reading layouts.** The proofs start from the layouts as they were read. Tests check that those are the ones that the commands describe, in each field's picture, place, size and role, and in which field is a category or a counter. They also check that a trailer has just one count and one sum, and that a file trailer states at least one figure and none twice.
- **Reading COBOL.** Tests check its columns, clauses and levels, and a group's usage. They check how many bytes a picture takes, since the claims share that with the code. They also check that a layout from a copybook reads all of the fields that it should, that `CODE`, `MARK`, `USE` and `DEPENDING ON` pick the right ones, and that the code's field isn't read again.
- **Refusals.** Tests check that valid layouts are accepted, that names repeat only where they may, and that a refusal names the right line, field and choices. They also check that only the limits above stop an extract with `ERROR`.
- **The connection.** Tests check that `DATA`, `HEX` and a byte order mark are read correctly, that a client of any pace is sent all of its report, and that clients don't affect each other.
- **Text.** The claims share the table of EBCDIC characters with the code, so only tests check it. They also check that different texts never look the same.
- **Subtotals.** The proofs cover when the `SUBTOTAL` and `TOTAL` lines are written and what they say. Tests check that those lines get into the report, with the right `batch=` label. They also check which of the unpinned subtotals get rounded up, and which pins give way when some must.
- **The rest of the report.** Tests check the order of its lines, and that it has none beyond those that are due. They check how a `RECORD` line is put together from its fields, the reason on a `BAD` line, what follows the verdict on a `BATCH` line, and the figures on a `FILE` line.
- **Reading pins.** Tests check which `PIN` lines are refused. They also check that any category from a `SUBTOTAL` line is accepted, and that it's the one that gets pinned.

test/model.py makes up 4,000 extracts, each with its own layouts and many with damaged, unknown, lost or cut-short records, and checks each whole report against separate Python code, without pins and then with some. Half have a file trailer in their layouts, and in some of those it's misplaced, or it or a batch is lost or repeated. test/copybooks.py does the same for 1,000 more, with most of their layouts written as copybooks, among redefinitions that aren't read, and with some tables unnamed. test/largest.py tries the limits, and test/readme.py runs the examples above that are in bash.

Outside the reading of a record, overflow and indexes are checked at run time, and so is the depth of the stack everywhere. A failure there would end only its own connection.
