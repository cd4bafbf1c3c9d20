# Notes

## Rules that must always hold

1. A statement that the library writes, joined or not, and with or without dates, expands to exactly the
   issues that were on the shelf list.
2. A volume is shown without issue numbers only when every issue published in it is held.
3. A number that was never published is never reported as missing, not even inside a range. That goes for
   one that the history lists as unpublished in its volume. And a number that a combined issue replaces,
   in any volume that it spans, is never reported as a missing issue of its own.
4. Every published issue that isn't held is reported as missing, and no issue that's held is. The sentence
   and the missing issues are the same for every form of the statement.
5. When a lookup finds an issue, by date or under whichever volume, it says that the library has it exactly
   when the statement covers it. A lookup by date finds exactly the published issues whose dates overlap it.
6. What can't be read, or doesn't fit the history, is refused with the reason. Nothing is ignored, so a
   history that lists a number as unpublished is refused unless its periods give that volume the number.
7. A statement written while a volume was listed as still coming out, joined or not, expands to the same
   issues after that volume gains any supplement, or any number above its lowest that its periods didn't
   give it. So does one with dates, so long as each issue that had a date still has one that overlaps it.
   This leaves out growth that changes what a combined issue spans, which no statement could outlast.
8. A date never changes which issues an accepted statement covers, and a dated statement that the library
   writes is the undated one with dates added.

## Other rules that a user would notice

Reading a statement:
- Case, spaces, and the period after a caption or a month don't matter. `vol.`, `vols.`, `nos.`, `supp.`,
  `suppls.`, `v.8:no.3`, an en dash, a semicolon for a comma, and a final period are all read. A space that
  isn't ASCII, such as a no-break one, is refused.
- A blank statement means that nothing is held, and an empty shelf gives a blank statement.
- Both ends of a range have to be in the history, and in order, or the whole statement is refused. Order is
  by issue, so `no.10-9` isn't backwards if both numbers are the one issue `9/10`.
- A range that begins at a supplement and doesn't end at one of the same volume, even an open range, makes a
  bad statement, whether or not its ends were published.
- A statement may name a combined issue in full or by any one of its numbers, but not by a part, such as
  `1/2` of `1/3`. A shelf list has to give it in full. `7/8/9` is read as `7/9`, which is how it's written.
- `v.8, no.3` and `v.3-7, suppl.1` are refused. The comma may or may not end a whole volume, and a guess
  could claim issues that the library doesn't own.
- A supplement always has a number, so a volume's only one is `suppl.1`.
- An issue that isn't in the history yet counts as not published.

Dates in a statement:
- A month is written in full, in three letters, or as `Sept`. An impossible or backwards date makes a bad
  statement. So does a month on a bare volume, as in `v.8(1997:Jan.)`, which might mean only part of it.
- What a date leaves out comes from the date just before it, in the same parentheses. A day alone has to
  follow a day, and a month with no year has to follow a month or a day.
- The ends of a span needn't be in one unit, as in `1997:Dec./1998:Jan.5`. A span is backwards only if it
  ends before it begins.
- Either date around a hyphen may be a span, as in `v.1-2(2000/2001-2001/2002)`. They're backwards if the
  second ends before the first begins. Dates in separate parentheses aren't compared with each other, since
  issues needn't be shelved in the order that they came out.
- One date after a range is its last end's, so `v.3-7(1996)` dates v.7. An open range is dated as in
  `v.3(1992)-`, and `v.3-(1992-)` is refused.
- A date that doesn't overlap the history's is refused as not published, and the error gives both. A combined
  issue that's named by one of its numbers is compared by the whole issue's date.
- A lookup by date reports a bad history or statement ahead of an impossible date.

Writing a statement:
- Ranges are joined from the left, and each end that's left keeps its date. A number or a volume that was
  never published doesn't keep two ranges apart.
- A joined range that crosses volumes gives its volume at both ends, as in `v.2 no.1, v.2 no.3-v.4`. One
  inside a volume begins as its first range began, as in `v.5 no.1, 3-suppl.1`.
- In a listed volume, a number or a supplement may yet come out if no issue of the volume carries it, the
  periods don't give it, and the volume has a lower one. So a range still runs across a skipped number.
- That lower number may be one of the periods' that was skipped or replaced. So if v.12's period is just a
  skipped no.1, no joined range runs into its extra no.13.
- A joined range may end at a listed volume's number, as `v.1-v.12 no.3` does. It never runs into that
  volume's supplements, even if the volume has no numbers yet.
- Listing a volume changes neither what's missing nor how a statement is read.

A history is refused if:
- Any volume or number in it is negative, or any run in it is backwards.
- Two issues of one volume share a number, or a special issue has a number that's listed as unpublished in
  its volume. Two periods may share a volume, unless both would bring out the same number as a single issue.
- It skips a run that the periods don't all give that volume. One run may take in several periods, and the
  error names the volume and the run.
- Two combined issues have the same first and last numbers, and either spans the other's volume. The error
  names both.
- It lists a volume as still coming out, and has no issue of it. Any issue will do, even a supplement. Any
  volume may be listed, v.0 too, and a repeat is harmless.
- Any date that it gives or works out is impossible, even a skipped number's, or a span is backwards.
- A period or a special issue is dated by a year alone, or a period has steps and no date, a date and no
  steps, or a step under 1.
- It dates an issue which isn't, in full, one of its special issues, or gives one two different dates.

A combined issue that spans volumes:
- It replaces only the periods' numbers. So beside `v.2 no.24/25`, a `v.3 no.25` that's given as a special
  issue still counts, and can be missing.
- Beyond its first neighbor, whether the numbering runs on goes by the two neighbors' periods, even if its
  own volume has none.
- A lookup finds it by any of its numbers, under any volume that it spans, unless that volume has its own
  issue with the number, or lists it as unpublished. If two such issues have the number, it finds the one in
  the earlier volume.
- If it has no date of its own, it takes in the dates of its numbers in each volume that it spans, even a
  number that the other volume lists as unpublished. A supplement replaces no number, so it takes no date.

The catalog's files:
- A file is refused if it's `null`, has more after its value, or has a field that's unknown or repeated.
- It's refused, with the field's name, if it leaves out one of these or gives it as `null`: a record's
  `Statement` or `History`; a period's `FirstVolume`, `LastVolume` or `NumbersPerVolume`; an issue's or a
  skip's `Volume`, `First` or `Last`; or the `Issue` of an entry in `SpecialDates`. A period, an issue or a
  skip of `null` leaves its fields out.
- Other fields are optional. So `"History": {}` has no issues, and a `null` in `StillComingOut` is v.0.
