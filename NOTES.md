# Notes

## Rules that must always hold
1. An amount is shown and added exactly as the mainframe wrote it, to the last digit.
2. A bad digit or sign is reported. It is never read as zero, or as any other number.
3. A batch is confirmed only when all of its records were read, and its count and sum match its trailer.
4. The rounded subtotals add up to the rounded total.
5. Rounding moves each subtotal by less than one thousand.
6. No record goes missing from the report, however the bytes were split on the way.
7. A client that keeps sending isn't cut off for not reading, until it's 8 MB ahead.
8. Where the layouts have a file trailer, an extract is confirmed only if exactly one came, after every batch, and each figure that it states matches.
9. Every `CATEGORY` in an accepted layout has an `AMOUNT` field that goes under it.
10. Every field from a copybook is read from exactly the bytes that COBOL gives it, or its layout is refused.
11. However a copybook redefines them, no byte is read as two fields.
12. A binary number is shown and added exactly, or reported as bad.
13. A pin changes no exact figure, no `TOTAL` line and no verdict.
14. A letter in a zoned number without `S` is never read as a digit.
15. Any category, copied from a `SUBTOTAL` line, is accepted by `PIN` and pins that category.

## Other rules
- A trailer counts its batch's detail records, and not its header, itself or the items of a repeated group.
- Batch numbers aren't checked. So if one batch is lost and another is there twice, the file is confirmed when that leaves the stated figures the same, as it always does if the file trailer has only `BATCHES`.
- Subtotals are given for each batch and for the extract, but only for what was confirmed.
- Text is in EBCDIC code page 037.
- An extract's records all have one length, so a repeated group takes up all of its room even when only some items are in use.
- A total that's halfway between two thousands goes away from zero.
- Even a comment has to be UTF-8.
- There's no cap on connections, beyond the listener's own estimate of how many fit.
- The signs A, C, E and F are positive, and B and D are negative. Without `S`, a packed number may have any positive sign, and a zoned one only F. Negative zero is shown as zero.
- Spaces and low values in a packed or zoned number are bad digits or signs. So is anything but 0 in the spare half byte of a packed number with an even count of digits.
- A binary number with more digits than its picture is bad. Low values are a true zero there, and without `S` the top bit is part of the value.
- A counter that is negative, below the m of `OCCURS m TO n`, or more than its group has room for, makes the record bad.
- A `BAD` line names one problem, and none of that record's amounts is added.
- Text is shown without its trailing spaces. A byte that can't be printed is shown as `\x` and its EBCDIC hex, and doesn't make the record bad.
- A batch needs no header, and ends at its trailer. A header, a file trailer or the end of the extract rejects a batch that's still open.
- A record with an unknown code, or one that's cut short, rejects the batch that it's in, and begins one if none is open. If one follows the file trailer, the file gets `misplaced-trailer`, even for an `OTHER` record that's cut short. A bad `OTHER` record or file trailer is in no batch, but rejects the extract.
- There may be several `FILE-TRAILER` layouts, and a file ends in one record of any of them.
- Amounts and sums may have different decimal places. They're compared and totalled at the finest, and layouts are refused if a field would then need more than 34 digits.
- A sum's limit of 34 digits includes its decimal places, and applies to each running subtotal and total: a batch's after each amount, and the extract's after each confirmed batch.
- Amounts with no `CATEGORY` go under the blank category, `""`. Categories are the same if they're shown the same, so the text `"12"` isn't the number `12`.
- Subtotals are listed in order of category as shown, by UTF-8 bytes. Those that aren't pinned are rounded down, and then those that lost the most are rounded up. In a tie, the one listed first goes up.
- A pinned subtotal is rounded to its own nearest thousand, with a half going away from zero, in each batch and in the extract, unless that would break rule 4 or 5. Then as few pins as possible give way, starting with those nearest to halfway, and in a tie the one listed first gets the higher rounding.
- The report adds no line for a pin that gave way. It shows only in that the `SUBTOTAL` line's `thousands` isn't the nearest to its `exact`.
- A pin is compared with a category letter for letter, so `PIN -0`, `PIN "\xff"` (shown as `\xFF`) and `PIN "\xC1"` (shown as `A`) are accepted but never match. A number there is digits, with an optional `-` before them and an optional point between them.
- A repeated `PIN` line counts toward the 100.
- The extract's subtotals are rounded from the exact amounts, so they may differ from the sum of the batches' rounded ones.
- A copybook's columns are counted in characters. A tab is refused unless it's in a comment's text or past column 72. A comma or semicolon before a space counts as a space.
- In a copybook, a `PIN` line is read as COBOL. So it's refused, unless it passes for a sequence number or a comment, as `PIN 10` does.
- After `INDEXED BY`, any word that could be a name is taken for an index, unless it begins a clause or statement that the program knows of. An item may still have a name such as `DATE` or `SKIP1`.
- Level 88 entries count toward the 50,000, though they're otherwise ignored.
- A name is ambiguous if the record has it twice, even if the layout reads only one, as in COBOL. So if two redefinitions each have an `AMT`, either may be read, but one has to be renamed before `MARK` can name it.
- A group holds every entry up to the next one whose level is no higher than its own, so its parts needn't all have one level.
- A `REDEFINES` names the item just before it at its level, or an earlier description of the same bytes. A level 01 that redefines another is a record of its own, with its own size.
- Only filler may follow a `DEPENDING ON` table, even one that no layout reads. Another description of the bytes that hold the table doesn't count as following it.
- An unnamed or `FILLER` table that's shown counts toward the 50,000 fields and groups. One that holds nothing named is filler, and any counter that it has isn't checked against it.
- In a typed layout, `FILLER` is a name like any other.
- A `USE` picks every redefinition around its item, and competes with any other that would leave that item unread.
- The field that holds the type code can't also have a role or be a counter.
