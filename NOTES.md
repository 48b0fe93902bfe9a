# Notes

## Open questions
SPEC.md is silent on these, so each has a working answer for the owner to confirm.
- **What does a trailer count?** The batch's detail records, and not its header, its trailer or the items of a repeated group.
- **Is a subtotal for a batch or for the extract?** Both are given, but only for what was confirmed.
- **Which character set is the text in?** EBCDIC code page 037.
- **Do an extract's records all have the same length?** Yes, so a repeated group takes up all of its room even when only some items are in use.
- **Which way does a total go that is halfway between two thousands?** Away from zero.

## Rules that must always hold
1. An amount is shown and added exactly as the mainframe wrote it, to the last digit.
2. A bad digit or sign is reported. It is never read as zero, or as any other number.
3. A batch is confirmed only when all of its records were read, and its count and sum match its trailer.
4. The rounded subtotals add up to the rounded total.
5. Rounding moves each subtotal by less than one thousand.
6. No record goes missing from the report, however the bytes were split on the way.
