# Reviews

## 2027-01-07, at fff6522
I found one small bug, a wrong refusal. I found no wrong figure or verdict, no panic and nothing slow.

### What I tried
I read all of the code, and ran these through the built server.
- **Pins.** 12,400 sets of subtotals, with halves, ties, negatives and odd category text, all matched a search of every possible rounding. In 580 of them a pin had to give way. I also tried `PIN` lines with tabs, CRLF and other spaces.
- **Copybooks.** Missing periods, odd pictures and literals, CRLF, `USE` inside a table and under `FILLER`, and repeated names.
- **Bytes.** All 256 EBCDIC characters against Python's table, malformed `DATA` and `HEX`, and a batch or a whole file sent twice.
- **Size.** A million batches took 5 s. 50,000 categories, 11,000 counters in one record, and 1,000 layouts from a record of 32,757 fillers each took about 2 s or less.
- **Clients.** 34 at once, some sending a byte every few seconds, some reading slowly, and some sending more after `FINISH`. A refusal still arrived with 40 MB sent behind it. I didn't try a restart, since nothing is saved.

### Bugs
**1. A record with two `FILLER` tables is refused.** This is minor, since it gets an `ERROR`, and naming one of the tables gets round it.

```text
LENGTH 5
COPYBOOK
       01 R.
          05 T PIC X.
          05 FILLER OCCURS 2.
             10 A PIC X.
          05 FILLER OCCURS 2.
             10 B PIC X.
END-COPYBOOK
LAYOUT p DETAIL FROM R
CODE D IN T
END
START
HEX C4 C1C2 C3C4
FINISH
```

- **Right answer:** `READY`, and then `RECORD 1 p FILLER=[{A="A"} {A="B"}] FILLER=[{B="C"} {B="D"}]`. NOTES.md says that such a table "is shown as `FILLER` if it holds something named". This is valid COBOL, where `FILLER` isn't a name and may repeat, and no two fields here share a name.
- **What it did:** the only reply was `ERROR line 12: the name FILLER is used twice`.

### For the owner to decide
README.md or NOTES.md already names the first five. I saw each happen, and each could hurt a user.
1. **Should the report say when a pin gives way?** With `PIN "CASH"` and `PIN "FEES"`, a batch of CASH 1450.00 and FEES 1400.00 gives CASH 2 thousand, with no warning. That's the figure that the ticket set out to stop correcting by hand. A lone pin can give way too: CASH 500.00 beside FEES -1000.00 gets 0. No rounding within SPEC.md's rules could keep these pins.
2. **Should a `PIN` that can never match be refused?** `PIN "CASH", "FEES"`, `PIN "CASH" # see "x"` and `PIN "CASH "` are accepted and pin nothing, so CASH in the ticket's first case is still 2.
3. **Should a `PIN` inside a copybook always be refused?** `PIN "N/A"` there passes for a COBOL comment, and `PIN 10` for a sequence number. Both are dropped with no warning.
4. **Is it still all right that batch numbers aren't checked?** With no `FILE-TRAILER` layout, a batch of 4150.00 that's sent twice is confirmed, with a total of 8300.00. So it is with a file trailer that states only `BATCHES`, if the repeat stands in for a lost batch.
5. **Is it still all right that another code page gets no warning?** Code page 273's `Ü` is shown as `!`, in a confirmed extract.
6. **Should a very slow reader be given longer?** README.md says that a client is disconnected if it "neither sends nor reads for a minute". With a report of 1.4 MB or more, clients that steadily read 500 bytes a second were reset after 128 KB, as were most that read 2 KB a second. All that read 8 KB a second or more got the whole report. This is the server library's time limit on writes, so I don't count it as a bug, and the missing `EXTRACT` line shows that the report is incomplete.
