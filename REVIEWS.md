# Reviews

## 2027-01-07, of f354147

Two bugs, both on unusual histories. Neither comes from joining.

**What I tried,** through a Go caller that isn't committed, and the catalog:
- 300,000 generated histories against a model of my own, with skips, combined issues across volume ends,
  supplements, dates and volumes still coming out. All four kinds of summary, `Expand` and both lookups
  agreed with it. It left out the two shapes of history below, and didn't check the sentence's words.
- About 50 odd statements, about 800,000 with one byte changed, the largest integers, and the years 1000
  and 9999. Nothing panicked. The catalog refused files that were cut short, doubled or swapped.
- 500 goroutines at once, some running out of memory, and the race detector. No answer changed, and
  memory didn't grow. Histories that were mistyped as huge stopped within a second.

### Bugs

**1. A stored statement claims a number that came out later, though its volume was listed.**
- Input: v.12 has 3 numbers so far, and an extra, `Number(12, 13)`, in `SpecialIssues`. It's listed in
  `StillComingOut`. Summarize a shelf of those four issues, and store the statement. Then no.4 comes out,
  so raise `NumbersPerVolume` to 4, and look up v.12 no.4 under the stored statement.
- Right answer: missing, since it was never on the shelf. go/holdings.go says of a listed volume that a
  statement "won't claim what comes out later", and that's what rule 7 in NOTES.md is for. The proof
  takes "later" to mean higher than every number so far, which no page told a user.
- What it did: it wrote `v.12 no.1-13`, joined or not, and then said "Yes, we have T, v.12 no.4."
  Likewise, a listed volume with suppl.1 and suppl.3 is written `suppl.1-3`, which claims a late suppl.2.

**2. A double issue's number is reported as missing, if the next volume's number was skipped.**
- Input: v.1-2 have 12 numbers each, running on from no.1. There's no v.3, and v.4 has 12, running on
  from no.25. `SpecialIssues` has `Combined(2, 24, 25)`. The shelf is complete: `v.1-2, v.4 no.26-36`.
- Right answer: `v.1-4`, with nothing missing, and a lookup of v.4 no.25 gives v.2 no.24/25, held. By
  NOTES.md, an issue that carries the last number of one volume and the first of the next replaces its
  numbers in both, and v.4 is the next here. With that volume called v.3, the program gets it right.
- What it did: "The library is missing number 25 of volume 4", an issue that never existed. A lookup of
  v.4 no.25 says that we don't have it, while one of v.2 no.25 says that we do. Filed under v.4, the
  issue leaves "number 24 of volume 2" missing in the same way.

### For the owner to decide

Each of these follows the rules as they're written, and could still mislead someone.
1. **Joining makes a late supplement riskier.** If v.3 isn't listed and later gains suppl.1, a stored
   `v.3 no.2-v.4 no.1` claims it, and the plain `v.3 no.2-4, v.4 no.1` doesn't. README.md says to
   summarize again after such a change, but nothing warns a caller who doesn't.
2. **A thousands comma gives a wrong answer with no error.** In a volume of 2,000 numbers,
   `v.1 no.1,001-1,005` expands to no.1 and no.5. A number such as `001` could be refused.
3. **`v.3-5 suppl.1` claims all of v.3 to v.5.** Its writer may have meant only a supplement to them.
   Similar guesses, such as `v.3-7, suppl.1`, are refused.
4. **A double issue counts only in its own volume.** With `v.2 no.24/25` held and no more of v.3, the
   sentence says that "all of volume 3" is missing, while a lookup of v.3 no.25 says held.
5. **A special issue under the wrong volume is accepted.** With v.2 running from no.13 to no.24, a
   mistyped `v.1 no.15/16` leaves "numbers 15 and 16 of volume 2" missing. Such a skip is refused.
6. **A partly dated issue or volume counts as fully dated.** If a monthly's period ends at no.3, in
   March, and it has no.3/4, a lookup of April finds nothing and counts nothing undated. If a volume's
   only dated issue is its last, in 1998, it's written `v.1(1998)`, and `v.1(1997)` is refused.
7. **A catalog record with no `Statement` field is read as holding nothing,** and a shelf file of `null`
   as an empty shelf, though other slips in those files are refused.
8. **README.md's times are for a simple history.** A lookup in 200 years of a daily took 1 ms, but 38 ms
   with 800 periods and weekly doubles, skips and supplements, and 380 ms with a period and a double
   issue for each week.

## 2027-01-07, a second review, of 9e62a12

One more bug, again with a double issue that spans two volumes. The code is the same as above, so that
review's two bugs are still open.

**What I tried,** where the last review didn't, through Go callers that aren't committed, and the catalog:
- Double issues at the end of a volume, with the periods around them written in several ways.
- The sentence's words. I read them back as issues for 113,000 generated histories, and always got just
  what was missing. The histories had periods that share a volume, v.0, no.0, combined supplements, spans
  from a day to a month, and the largest integers. All four kinds of statement expanded to the shelf.
- Every day of the years 1000 to 9999 against Go's calendar, 44 more odd statements, records with fields
  left out, and README.md's sample commands, which print what it shows.
- The library inside a Go process: 30,000 threads that end after one call, the profiler, child processes
  and a recovered nil pointer. Nothing crashed or leaked. Each of 3,000 memory limits gave the right
  answer or `ErrStopped`. 200 years of a daily took under 0.1 s as one volume, or with 36,500 gaps.

### Bugs

**1. A double issue's number is reported as missing, unless the periods have both of its numbers.**
- Input: v.1-2 have 12 numbers each, running on from no.1. v.3 has just opened with a double issue,
  `Combined(3, 24, 25)`, which is in `SpecialIssues`. That's its only issue, so it has no period yet, and
  it's listed in `StillComingOut`. The shelf is complete: no.1-23, and v.3 no.24/25.
- Right answer: `v.1-2, v.3 no.24/25`, with nothing missing, and a lookup of v.2 no.24 gives that issue,
  held. go/holdings.go says to give such an issue once, "and it replaces its numbers in the other too",
  and NOTES.md lets a special issue lie outside the periods. No single no.24 was ever published.
- What it did: "The library is missing number 24 of volume 2", and "No, we don't have T, v.2 no.24",
  while a lookup of v.3 no.24 says held. `v.1-3` expands to 25 issues, though only 24 came out.
- It's the same once v.3 has a period that begins at no.26, its first single number. The other way round,
  if v.2's period ends at no.23, v.3's begins at no.25 and the issue is `Combined(2, 24, 25)`, it's
  "number 25 of volume 3" that's missing. With periods that end at no.24 and begin at no.25, all is right.
- NOTES.md's rule speaks of "the periods' numbers", so it can be read as leaving these out. I count it
  because such a history is accepted with no warning, and then breaks the spec's rule that a number which
  was never published is never reported as missing. Unlike bug 2 above, no volume's number is skipped.
  README.md says that the replacing is proved for such volumes, and doesn't name this gap.

### For the owner to decide

1. **A volume that comes out late is claimed, and can't be listed to prevent it.** If v.4 is out before
   v.3, a full shelf is written `v.1-4`, which says that we hold v.3 once that's out. Listing v.3 as still
   coming out is refused, since it has no issue yet. README.md only says to summarize again.
2. **Two more slips with a double issue are accepted.** Given under both of its volumes, `no.24/25` counts
   as two issues, and a complete shelf is "missing number 24/25 of volume 3". Where the numbering runs on,
   12 to a volume, `Combined(1, 9, 100)` for 9/10 swallows v.2-8, and a lookup of v.5 no.50 says held.
3. **A volume whose only number is in another volume's double issue counts as never published.** For an
   annual that ends with `v.5 no.5/6`, the statement `v.1-6` is refused. So is listing a new v.3 as still
   coming out, while its only number is in `v.2 no.24/25`.
4. **A semicolon doesn't end a volume.** `v.3-7; 8 no.1-4; 11-12` is read with no.11-12 of v.8, and no
   error, though its writer may have meant v.11-12.
5. **The catalog takes a field that's left out as 0, or as empty.** A record with no `History` is summarized
   as "The library has every issue that was published." A period with no `FirstVolume` makes up a v.0. A
   special issue `{"Volume": 8, "Last": 10}` is no.0/10, so `v.8 no.10` then says that we hold no.3.
6. **A first date with `Day: 1` turns the steps into days.** A monthly from 1 January 1997 by `{1}` has all
   12 numbers in January, and a lookup of March finds nothing and counts nothing undated. That's as
   documented, but a database's date column always has a day.
7. **A caller that runs `go mod vendor` can't build,** since native/holdings.h isn't copied. The `replace`
   that README.md gives works without it.
