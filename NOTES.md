# Notes

## Rules that must always hold

1. A statement that the library writes, joined or not, and with or without dates, expands to exactly the
   issues that were on the shelf list.
2. A volume is shown without issue numbers only when every issue published in it is held.
3. A number that was never published is never reported as missing, not even inside a range. That goes for
   one that the history lists as unpublished in its volume. And a number that a combined issue replaces,
   in any volume that it spans, is never reported as a missing issue of its own.
4. Every published issue that isn't held is reported as missing, and no issue that's held is. The sentence
   and the missing issues are the same for every form of the statement.
5. When a lookup finds an issue, by date or under whichever volume, it says that the library has it exactly
   when the statement covers it. A lookup by date finds exactly the published issues whose dates overlap it.
6. What can't be read, or doesn't fit the history, is refused with the reason. Nothing is ignored, so a
   history that lists a number as unpublished is refused unless its periods give that volume the number.
7. A statement written while a volume was listed as still coming out, joined or not, expands to the same
   issues after that volume gains any supplement, or any number above its lowest that its periods didn't
   give it. So does one with dates, so long as each issue that had a date still has one that overlaps it.
   This leaves out growth that changes what a combined issue spans, which no statement could outlast.
8. A date never changes which issues an accepted statement covers, and a dated statement that the library
   writes is the undated one with dates added.

## Other rules that a user would notice

- A bare volume includes its supplements, so one that lacks only a supplement is written `v.8 no.1-12`.
- `9/10` is a combined number. Combined volumes (`v.9/10`), an issue such as `v.8 no.12/v.9 no.1`, and
  magazines that have no volumes aren't supported.
- Everything in the history that isn't on the shelf is missing, even before the first issue that's
  held, or after the last.
- A comma always separates, so `no.1,234` is two numbers.
- The memory limit is for each call.
- Both ends of a range have to be in the history, and in order, or the whole statement is refused.
- A range that begins at a supplement has to end at a supplement of the same volume. Any other, even
  an open one, makes a bad statement, whether or not its ends were published.
- A statement may name a combined issue in full or by any one of its numbers, but not by a part,
  such as `1/2` of `1/3`. A shelf list has to give it in full, since no statement could expand to
  half of it.
- Order is by issue, so `no.10-9` isn't backwards if both numbers are the one issue `9/10`.
- `7/8/9` is read as the combined issue `7/9`, which is how it's written.
- `v.8, no.3` and `v.3-7, suppl.1` are refused. The comma may or may not end a whole volume, and a
  guess could claim issues that the library doesn't own.
- Case, spaces, and the period after a caption don't matter. `vol.`, `vols.`, `nos.`, `supp.`,
  `suppls.`, `v.8:no.3`, an en dash, a semicolon for a comma, and a final period are all read.
  A space that isn't ASCII, such as a no-break one, is refused.
- Anything in parentheses but a date is refused, and not skipped, since a note may say "lacks no.3".
- A supplement always has a number, so a volume's only one is `suppl.1`.
- A blank statement means that nothing is held, and an empty shelf gives a blank statement.
- An issue that isn't in the history yet counts as not published. A history that has a volume in
  progress gives just the numbers that are out, and a bare volume means just those.
- A history is refused if it lists a volume as still coming out, and has no issue of it. Any issue
  will do, even a supplement. Any volume may be listed, v.0 too, and a repeat is harmless.
- A history is refused if two issues of one volume share a number, or a special issue has a number
  that's listed as unpublished in its volume. A special issue may lie outside the periods, as a pilot
  no.0 does.
- A history is refused if it lists as unpublished a number that the periods don't give that volume,
  and the error names the volume and the run. One run may take in several periods of its volume.
- A combined issue that spans volumes belongs to the one that the history gives it, so with
  `v.2 no.24/25`, a statement or a shelf list can't name `v.3 no.25`. It replaces only the periods'
  numbers, so a `v.3 no.25` that's given as a special issue still counts, and can be missing.
- It spans no other volume that has no period. Beyond its first neighbor, whether the numbering runs on
  goes by the two neighbors' periods, even if its own volume has none.
- A lookup finds such an issue by any of its numbers, under any volume that it spans, unless that
  volume has its own issue with the number, or lists it as unpublished. If two such issues have the
  number, it finds the one in the earlier volume.
- A history is refused if any volume or number in it is negative, or any run in it is backwards.
- Two periods may share a volume, unless both would bring out the same number as a single issue.
- A history is refused if a period or a special issue is dated by a year alone, or a period has steps
  and no date. So is one that dates an issue which isn't, in full, one of its special issues, or gives
  one two different dates. Even a skipped number's date has to be in the years 1000 to 9999.
- A special issue with no date of its own takes in the dates of its numbers in each volume that it
  spans, even a number that the other volume lists as unpublished. A supplement replaces no number.
- The ends of a span needn't be in one unit, so an issue that replaces a monthly number and a weekly
  one is dated `1997:Dec./1998:Jan.5`. A span is backwards only if it ends before it begins.
- What a date leaves out comes from the date just before it, in the same parentheses. A day alone has
  to follow a day, and a month with no year has to follow a month or a day. A year is never shortened.
- Either date around a hyphen may be a span, as in `v.1-2(2000/2001-2001/2002)`. They're backwards if
  the second ends before the first begins. Dates in separate parentheses aren't compared with each
  other, since issues needn't be shelved in the order that they came out.
- One date after a range is its last end's, so `v.3-7(1996)` dates v.7. An open range is dated as in
  `v.3(1992)-`, and `v.3-(1992-)` is refused.
- A combined issue that's named by one of its numbers is compared by the whole issue's date.
- If a change to the history moves an issue's date, a statement whose date no longer overlaps it is
  refused, even if the change is only a volume's growth.
- A joined range may end at a number of a volume that's still coming out, but never runs past its last
  one. So it doesn't run into that volume's supplements, even if the volume has no numbers yet.
- A listed volume's lowest number counts those that its periods give it, even if they were skipped or
  replaced. So if v.12's period is just a skipped no.1, no joined range runs into its extra no.13.
- A joined range inside one volume begins as its first range began, as in `v.5 no.1, 3-suppl.1`.
- A lookup by date reports a bad history or statement ahead of an impossible date.
- The catalog refuses a `SpecialDates` entry with no `Issue`, and a period, an issue or a skip of `null`,
  since those leave out the fields that it needs. It accepts `"History": {}`, which has no issues.
