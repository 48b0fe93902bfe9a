# Notes

## Open questions
SPEC.md is silent on these, so each has a working answer for the owner to confirm.
- **What does a trailer count?** The batch's detail records, and not its header, its trailer or the items of a repeated group.
- **Is a subtotal for a batch or for the extract?** Both are given, but only for what was confirmed.
- **Which character set is the text in?** EBCDIC code page 037. Text in another is shown wrongly with no warning, so code page 273's `Ü` comes out as `!`.
- **Do an extract's records all have the same length?** Yes, so a repeated group takes up all of its room even when only some items are in use.
- **Which way does a total go that is halfway between two thousands?** Away from zero.

## Rules that must always hold
1. An amount is shown and added exactly as the mainframe wrote it, to the last digit.
2. A bad digit or sign is reported. It is never read as zero, or as any other number.
3. A batch is confirmed only when all of its records were read, and its count and sum match its trailer.
4. The rounded subtotals add up to the rounded total.
5. Rounding moves each subtotal by less than one thousand.
6. No record goes missing from the report, however the bytes were split on the way.
7. A client that keeps sending isn't cut off for not reading, until it's 8 MB ahead.
8. Where the layouts have a file trailer, an extract is confirmed only if exactly one came, after every batch, and each figure that it states matches.
9. Every `CATEGORY` in an accepted layout has an `AMOUNT` field that goes under it.

## Other rules
- The signs A, C, E and F are positive, and B and D are negative. A negative sign is bad in a picture without `S`. Negative zero is shown as zero.
- Spaces and low values in a number are bad digits or signs. So is anything but 0 in the spare half byte of a packed number with an even count of digits.
- A `USING` counter that is negative, or more than its group has room for, makes the record bad.
- A `BAD` line names one problem, and none of that record's amounts is added.
- Text is shown without its trailing spaces. A byte that can't be printed is shown as `\x` and its EBCDIC hex, and doesn't make the record bad.
- A batch needs no header, and ends at its trailer. A header, a file trailer or the end of the extract rejects a batch that's still open.
- A record with an unknown code, or one that's cut short, rejects the batch that it's in, and begins one if none is open. After a file trailer, it makes that `misplaced-trailer`, even if it has an `OTHER` layout's code. A bad `OTHER` record or file trailer is in no batch, but rejects the extract.
- There may be several `FILE-TRAILER` layouts, and a file ends in one record of any of them.
- Amounts and sums may have different decimal places. They're compared and totalled at the finest, and layouts are refused if a field would then need more than 34 digits.
- A sum's limit of 34 digits includes its decimal places, and applies to each running subtotal and total: a batch's after each amount, and the extract's after each confirmed batch.
- Amounts with no `CATEGORY` go under the blank category, `""`. Categories are the same if they're shown the same, so the text `"12"` isn't the number `12`.
- Subtotals are listed in order of category as shown, by UTF-8 bytes. All are rounded down, and then those that lost the most are rounded up. In a tie, the one listed first goes up.
- The extract's subtotals are rounded from the exact amounts, so they may differ from the sum of the batches' rounded ones.
