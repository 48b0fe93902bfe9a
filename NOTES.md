# Notes

## Rules that must always hold
1. An amount, or any other number, is shown and added exactly as the mainframe wrote it, to the last digit, or else it's reported as bad. That goes for binary numbers too.
2. A bad digit or sign is reported. It is never read as zero, or as any other number, and nor is a letter in a zoned number without `S`.
3. A batch is confirmed only when all of its records were read, and its count and sum match its trailer.
4. The rounded subtotals add up to the rounded total, and rounding moves each by less than one thousand.
5. No record goes missing from the report, however the bytes were split on the way.
6. A client that keeps sending isn't cut off for not reading, until it's 8 MB ahead.
7. Where the layouts have a file trailer, an extract is confirmed only if exactly one came, after every batch, and each figure that it states matches.
8. Every `CATEGORY` in an accepted layout has an `AMOUNT` field that goes under it.
9. Every field from a copybook is read from exactly the bytes that COBOL gives it, or its layout is refused. However they're redefined, no byte is read as two fields.
10. A pin changes no exact figure, no `TOTAL` line and no verdict.
11. Any category, copied from a `SUBTOTAL` line, is accepted by `PIN` and pins that category.

## Other rules
### Records
- The signs A, C, E and F are positive, and B and D are negative. A packed number without `S` may have any positive sign. Negative zero is shown as zero.
- Spaces and low values in a packed or zoned number are bad digits or signs. So is anything but 0 in the spare half byte of a packed number with an even count of digits.
- A `BAD` line names just one of its record's problems.
- Text is shown without its trailing spaces. A byte that can't be printed is shown as `\x` and its EBCDIC hex, and doesn't make the record bad.

### Batches and files
- A batch needs no header, and ends at its trailer. A header, a file trailer or the end of the extract rejects a batch that's still open.
- A record with an unknown code, or one that's cut short, may have been a detail. So it begins a batch if none is open, and after the file trailer it gets the file `misplaced-trailer`, even if it's an `OTHER` record that's cut short.
- A bad `OTHER` record or file trailer is in no batch, but rejects the extract.
- There may be several `FILE-TRAILER` layouts, and a file ends in one record of any of them.

### Sums and subtotals
- Amounts and sums may have different decimal places. They're compared and totalled at the finest, and layouts are refused if a field would then need more than 34 digits.
- A sum's limit of 34 digits includes its decimal places, and applies to each running subtotal and total: a batch's after each amount, and the extract's after each confirmed batch.
- Amounts with no `CATEGORY` go under the blank category, `""`. Categories are the same if they're shown the same, so the text `"12"` isn't the number `12`.
- Subtotals are listed in order of category as shown, by UTF-8 bytes. Those that aren't pinned are rounded down, and then those that lost the most are rounded up. In a tie among those, or among pins that might give way, the one listed first gets the higher rounding.
- The extract's subtotals are rounded from the exact amounts, so they may differ from the sum of the batches' rounded ones.
- A pin is compared with a category letter for letter, so `PIN -0`, `PIN "\xff"` (shown as `\xFF`) and `PIN "\xC1"` (shown as `A`) are accepted but never match. A number there is digits, with an optional `-` before them and an optional point between them.

### Copybooks
- Columns are counted in characters. A comma or semicolon before a space counts as a space.
- In a copybook, a `PIN` line is read as COBOL. So it's refused, unless it passes for a sequence number or a comment, as `PIN 10` does.
- After `INDEXED BY`, any word that could be a name is taken for an index, unless it begins a clause or statement that the program knows of. An item may still have a name such as `DATE` or `SKIP1`.
- A group holds every entry up to the next one whose level is no higher than its own, so its parts needn't all have one level.
- A `REDEFINES` may name an earlier description of the same bytes, as well as the item just before it at its level. A level 01 that redefines another is a record of its own, with its own size.
- Another description of the bytes that hold a `DEPENDING ON` table doesn't count as following it.
- An unnamed or `FILLER` table that holds nothing named is filler, and any counter that it has isn't checked against it.
- A `USE` picks every redefinition around its item, and competes with any other that would leave that item unread.
- The field that holds the type code can't be a counter.

### Limits
- A repeated `PIN` line counts toward the 100, a level 88 toward the 50,000 entries, and an unnamed or `FILLER` table that's shown toward the 50,000 fields and groups.
