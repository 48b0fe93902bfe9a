# Reviews

## 2027-01-07, at fff6522
I found one small bug, a wrong refusal. I found no wrong figure or verdict, no panic and nothing slow.

### What I tried
I read all of the code, and ran these through the built server.
- **Pins.** 12,400 sets of subtotals, with halves, ties, negatives and odd category text, all matched a search of every possible rounding. In 580 of them a pin had to give way. I also tried `PIN` lines with tabs, CRLF and other spaces.
- **Copybooks.** Missing periods, odd pictures and literals, CRLF, `USE` inside a table and under `FILLER`, and repeated names.
- **Bytes.** All 256 EBCDIC characters against Python's table, malformed `DATA` and `HEX`, and a batch or a whole file sent twice.
- **Size.** A million batches took 5 s. 50,000 categories, 11,000 counters in one record, and 1,000 layouts from a record of 32,757 fillers each took about 2 s or less.
- **Clients.** 34 at once, some sending a byte every few seconds, some reading slowly, and some sending more after `FINISH`. A refusal still arrived with 40 MB sent behind it. I didn't try a restart, since nothing is saved.

### Bugs
**1. A record with two `FILLER` tables is refused.** This is minor, since it gets an `ERROR`, and naming one of the tables gets round it.

```text
LENGTH 5
COPYBOOK
       01 R.
          05 T PIC X.
          05 FILLER OCCURS 2.
             10 A PIC X.
          05 FILLER OCCURS 2.
             10 B PIC X.
END-COPYBOOK
LAYOUT p DETAIL FROM R
CODE D IN T
END
START
HEX C4 C1C2 C3C4
FINISH
```

- **Right answer:** `READY`, and then `RECORD 1 p FILLER=[{A="A"} {A="B"}] FILLER=[{B="C"} {B="D"}]`. NOTES.md says that such a table "is shown as `FILLER` if it holds something named". This is valid COBOL, where `FILLER` isn't a name and may repeat, and no two fields here share a name.
- **What it did:** the only reply was `ERROR line 12: the name FILLER is used twice`.

### For the owner to decide
README.md or NOTES.md already names the first five. I saw each happen, and each could hurt a user.
1. **Should the report say when a pin gives way?** With `PIN "CASH"` and `PIN "FEES"`, a batch of CASH 1450.00 and FEES 1400.00 gives CASH 2 thousand, with no warning. That's the figure that the ticket set out to stop correcting by hand. A lone pin can give way too: CASH 500.00 beside FEES -1000.00 gets 0. No rounding within SPEC.md's rules could keep these pins.
2. **Should a `PIN` that can never match be refused?** `PIN "CASH", "FEES"`, `PIN "CASH" # see "x"` and `PIN "CASH "` are accepted and pin nothing, so CASH in the ticket's first case is still 2.
3. **Should a `PIN` inside a copybook always be refused?** `PIN "N/A"` there passes for a COBOL comment, and `PIN 10` for a sequence number. Both are dropped with no warning.
4. **Is it still all right that batch numbers aren't checked?** With no `FILE-TRAILER` layout, a batch of 4150.00 that's sent twice is confirmed, with a total of 8300.00. So it is with a file trailer that states only `BATCHES`, if the repeat stands in for a lost batch.
5. **Is it still all right that another code page gets no warning?** Code page 273's `Ü` is shown as `!`, in a confirmed extract.
6. **Should a very slow reader be given longer?** README.md says that a client is disconnected if it "neither sends nor reads for a minute". With a report of 1.4 MB or more, clients that steadily read 500 bytes a second were reset after 128 KB, as were most that read 2 KB a second. All that read 8 KB a second or more got the whole report. This is the server library's time limit on writes, so I don't count it as a bug, and the missing `EXTRACT` line shows that the report is incomplete.

## 2027-01-07, second review, at 6fd1f19
I found one very small bug, a missing refusal. I found no wrong figure or verdict, no panic and nothing slow. The code is the same as at the review above, so its bug and its questions still stand.

### What I tried
I read the program's code, and ran these through the built server, looking where the review above didn't.
- **Damage.** A file with a file trailer, cut at every byte, was never confirmed. With each byte changed to every other value, it was confirmed only where the report stayed the same or a category's text had changed. A conversation cut at every byte always ended in `ERROR`.
- **Slips in layouts.** 60,000 conversations with a few lines, words or characters changed all ended in `ERROR` or `EXTRACT`. I checked only that. By hand, I tried uneven levels, lost periods, counters of tables that aren't read, and 7 tables among 49 levels.
- **Files.** README.md's bash examples work as written, also through a link. A file that grew or shrank after it was measured got an `ERROR`. I also sent the server its own report, and a conversation as data.
- **Long runs.** One `DATA` of 4.5 GB took 3 s, and 30 million records took 10 s, both in 4 MB of memory. Two million `HEX` lines took 11 s. Three tries at the most memory, with the longest pins, peaked at about 170 MB.
- **Clients.** 200 at once, with half a million records each, were all confirmed. 3,000 resets left nothing open. Clients that spent up to 200 s reading before they sent `FINISH` weren't cut off.
- **A restart while busy.** After SIGTERM or SIGKILL, each of 16 clients had its whole report or an exact start of it, with at most the shutdown's `ERROR` added.

### Bugs
**1. A `COPY` statement just after `INDEXED BY` is accepted, and dropped.** This is very minor. It takes an unusual copybook, and if the copied text would change the record's size, the layout is still refused for its length.

```text
LENGTH 3
COPYBOOK
       01 R.
          05 T PIC X.
          05 A PIC X OCCURS 2 INDEXED BY I
          COPY MORE.
END-COPYBOOK
LAYOUT p DETAIL FROM R
CODE D IN T
END
START
HEX C4 C1C2
FINISH
```

- **Right answer:** `ERROR line 6: COPY isn't understood`, which is the reply without `INDEXED BY I`. README.md says that `COPY` is refused, and the server can't know what MORE holds.
- **What it did:** `READY`, and then `RECORD 1 p A=[{A="A"} {A="B"}]`.

### For the owner to decide
I saw each of these happen. The first two could put money under the wrong category in a confirmed extract.
1. **Should a letter at the end of an unsigned zoned number be bad?** NOTES.md takes the signs A, C and E as positive even without `S`. So with `FIELD kind 9(4) CATEGORY`, the text `123A` is read as 1231, and `100\` as 1000. A batch with 1000.00 under `123A` and 2000.00 under `1231` is confirmed, with `category=1231 exact=3000.00`. The trailer can't catch this, since the amounts are right. `123J` is reported as bad.
2. **Should a `CATEGORY` keep to its own COBOL group?** README.md says that an amount goes under the category "of its own group", but only a group with `OCCURS` counts. With `KIND` and `FEE-AMT` in the group `FEE`, and `TAX-AMT` in the group `TAX`, both amounts go under `KIND`, with no warning. Giving each group its own category is refused, unless one gets `OCCURS 1`. The copybook ticket's first case relies on a category reaching past its group, so it may be only README.md that needs to say so.
3. **Should two tables in different groups be able to share a name?** Two tables named `E`, whose fields have different names, get `the name E is used twice`. That's valid COBOL, and README.md lists only two *fields* of one name as refused. It's worth deciding along with the `FILLER` bug above.
4. **Is it all right that a first line that looks like an HTTP request is turned away?** A whole conversation that begins with the comment `# GL HTTP/1.1` gets only `ERROR the input ended before FINISH`. This is the server library's guard against browsers, so I don't count it as a bug.
