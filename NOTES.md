# Notes

## Open questions about the spec

- **Does a bare volume include its supplements?** The spec shows a volume bare only when "every issue
  published in it is held", and a supplement is an issue, so yes. `v.8` means the supplements too, and
  a volume that lacks only a supplement is written `v.8 no.1-12`. If the catalog's old statements
  leave supplements out of a bare volume, they will be read as owning too much.
- **Is `9/10` in the spec's example a number or a volume?** It's read as the combined number 9/10 of
  volume 8, since a bare number carries on from what's before it. Combined volumes (`v.9/10`) and
  magazines that have no volumes aren't supported.
- **Are issues before the first one held, or after the last, missing?** Yes. Everything in the
  history that isn't on the shelf is missing.

## Rules that must always hold

1. A statement that the library writes expands to exactly the issues that were on the shelf list.
2. A volume is shown without issue numbers only when every issue published in it is held.
3. A number that was never published is never reported as missing, not even inside a range.
4. Every published issue that isn't held is reported as missing, and no issue that's held is.
5. A cardholder is told that the library has an issue exactly when the statement covers it.
6. What can't be read, or doesn't fit the history, is refused with the reason. Nothing is skipped.
