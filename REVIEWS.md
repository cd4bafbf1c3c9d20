# Reviews

## 2027-01-07, of f354147

Two bugs, both on unusual histories. Neither comes from joining.

**What I tried,** through a Go caller that isn't committed, and the catalog:
- 300,000 generated histories against a model of my own, with skips, combined issues across volume ends,
  supplements, dates and volumes still coming out. All four kinds of summary, `Expand` and both lookups
  agreed with it. It left out the two shapes of history below, and didn't check the sentence's words.
- About 50 odd statements, about 800,000 with one byte changed, the largest integers, and the years 1000
  and 9999. Nothing panicked. The catalog refused files that were cut short, doubled or swapped.
- 500 goroutines at once, some running out of memory, and the race detector. No answer changed, and
  memory didn't grow. Histories that were mistyped as huge stopped within a second.

### Bugs

**1. A stored statement claims a number that came out later, though its volume was listed.**
- Input: v.12 has 3 numbers so far, and an extra, `Number(12, 13)`, in `SpecialIssues`. It's listed in
  `StillComingOut`. Summarize a shelf of those four issues, and store the statement. Then no.4 comes out,
  so raise `NumbersPerVolume` to 4, and look up v.12 no.4 under the stored statement.
- Right answer: missing, since it was never on the shelf. go/holdings.go says of a listed volume that a
  statement "won't claim what comes out later", and that's what rule 7 in NOTES.md is for. The proof
  takes "later" to mean higher than every number so far, which no page told a user.
- What it did: it wrote `v.12 no.1-13`, joined or not, and then said "Yes, we have T, v.12 no.4."
  Likewise, a listed volume with suppl.1 and suppl.3 is written `suppl.1-3`, which claims a late suppl.2.

**2. A double issue's number is reported as missing, if the next volume's number was skipped.**
- Input: v.1-2 have 12 numbers each, running on from no.1. There's no v.3, and v.4 has 12, running on
  from no.25. `SpecialIssues` has `Combined(2, 24, 25)`. The shelf is complete: `v.1-2, v.4 no.26-36`.
- Right answer: `v.1-4`, with nothing missing, and a lookup of v.4 no.25 gives v.2 no.24/25, held. By
  NOTES.md, an issue that carries the last number of one volume and the first of the next replaces its
  numbers in both, and v.4 is the next here. With that volume called v.3, the program gets it right.
- What it did: "The library is missing number 25 of volume 4", an issue that never existed. A lookup of
  v.4 no.25 says that we don't have it, while one of v.2 no.25 says that we do. Filed under v.4, the
  issue leaves "number 24 of volume 2" missing in the same way.

### For the owner to decide

Each of these follows the rules as they're written, and could still mislead someone.
1. **Joining makes a late supplement riskier.** If v.3 isn't listed and later gains suppl.1, a stored
   `v.3 no.2-v.4 no.1` claims it, and the plain `v.3 no.2-4, v.4 no.1` doesn't. README.md says to
   summarize again after such a change, but nothing warns a caller who doesn't.
2. **A thousands comma gives a wrong answer with no error.** In a volume of 2,000 numbers,
   `v.1 no.1,001-1,005` expands to no.1 and no.5. A number such as `001` could be refused.
3. **`v.3-5 suppl.1` claims all of v.3 to v.5.** Its writer may have meant only a supplement to them.
   Similar guesses, such as `v.3-7, suppl.1`, are refused.
4. **A double issue counts only in its own volume.** With `v.2 no.24/25` held and no more of v.3, the
   sentence says that "all of volume 3" is missing, while a lookup of v.3 no.25 says held.
5. **A special issue under the wrong volume is accepted.** With v.2 running from no.13 to no.24, a
   mistyped `v.1 no.15/16` leaves "numbers 15 and 16 of volume 2" missing. Such a skip is refused.
6. **A partly dated issue or volume counts as fully dated.** If a monthly's period ends at no.3, in
   March, and it has no.3/4, a lookup of April finds nothing and counts nothing undated. If a volume's
   only dated issue is its last, in 1998, it's written `v.1(1998)`, and `v.1(1997)` is refused.
7. **A catalog record with no `Statement` field is read as holding nothing,** and a shelf file of `null`
   as an empty shelf, though other slips in those files are refused.
8. **README.md's times are for a simple history.** A lookup in 200 years of a daily took 1 ms, but 38 ms
   with 800 periods and weekly doubles, skips and supplements, and 380 ms with a period and a double
   issue for each week.
