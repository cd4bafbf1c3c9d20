# Magazine holdings statements

A library for Go that reads statements such as `v.3-7, v.8 no.1-4, 9/10`, and writes them from shelf
lists. The caller keeps the database, and passes the magazine's numbering history with each call.

| Call | What it returns |
|-|-|
| `LookUp(statement, history, query)` | Whether one issue is held, is missing, or wasn't published |
| `LookUpDate(statement, history, date)` | The issues of a year, a month or a day, and whether each is held |
| `Expand(statement, history)` | Every issue that the statement stands for |
| `Summarize(shelf, history)` | A compact statement, a sentence about what's missing, and the missing issues |
| `SummarizeWithDates(shelf, history)` | The same, with dates in the statement |
| `SummarizeJoined(shelf, history)` | A summary whose statement joins ranges that have no gap between them |
| `SummarizeJoinedWithDates(shelf, history)` | The same, with dates in the statement |

## Build it and try it

It needs Stet, Go 1.22 or later, and a C compiler for cgo, on a 64-bit machine. go/cmd/catalog is a
small caller, with a JSON file for a database.

```sh
stet release holdings.stet --lib c -o go/native
cd go
go run ./cmd/catalog samples/gazette.json has 8 10
go run ./cmd/catalog samples/gazette.json summarize samples/shelf.json
```
```text
Yes, we have The Allotment Gazette, v.8 no.9/10.
v.7, v.8 no.1-2, 9/10
The library is missing all of volumes 1 to 6; and numbers 3 to 5, 7, 8, 11 and 12 of volume 8.
```

The catalog refuses a shelf of `null`. It also refuses a file that leaves out one of these, or gives it as
`null`, and names the file and the field. Other fields are optional.
- A record's `Statement` or `History`
- A period's `FirstVolume`, `LastVolume` or `NumbersPerVolume`
- Any issue's or skip's `Volume`, `First` or `Last`

## Call it from Go

Add `require holdings v0.0.0` and `replace holdings => PATH/go` to your go.mod, where PATH is this
folder. go/holdings.go documents each type.

```go
package main

import (
	"fmt"
	"log"

	"holdings"
)

func main() {
	// A quarterly that went monthly in v.8, where it skipped no.6 and combined no.9 with no.10.
	history := holdings.History{
		Periods: []holdings.Period{
			{FirstVolume: 1, LastVolume: 7, NumbersPerVolume: 4},
			{FirstVolume: 8, LastVolume: 8, NumbersPerVolume: 12},
		},
		SpecialIssues: []holdings.Issue{holdings.Combined(8, 9, 10), holdings.Supplement(5, 1)},
		Unpublished:   []holdings.Numbers{{Volume: 8, First: 6, Last: 6}},
	}

	shelf, err := holdings.Expand("v.3-7, v.8 no.1-4, 9/10", history)
	if err != nil {
		log.Fatal(err)
	}

	summary, err := holdings.Summarize(append(shelf, holdings.Number(8, 11)), history)
	if err != nil {
		log.Fatal(err)
	}
	fmt.Println(summary.Statement) // v.3-7, v.8 no.1-4, 9/10-11
}
```

Where the numbering runs on, a combined issue may span the end of a volume. If v.2 ends at no.24 and
the history has `v.2 no.24/25`, a lookup of v.3 no.25 gives that issue. Statements and shelf lists
have to name it under v.2. [Issues that span volumes](#issues-that-span-volumes) has the rule.

An error wraps `ErrBadHistory`, `ErrBadStatement`, `ErrNotPublished`, `ErrBadDate` or `ErrStopped`, and
says what's wrong. Goroutines may call at the same time. A lookup takes about 0.1 ms for 200 years of a
monthly, and 2 ms for a daily. If it's by date, or the statement has dates, that's 0.3 ms and 25 ms.

## Statements

| Written | Means |
|-|-|
| `v.3-7` | All that was published in volumes 3 to 7, supplements included |
| `v.8 no.1-4, 9/10` | Numbers 1 to 4 of volume 8, and its combined number 9/10 |
| `v.5 no.4, suppl.1-2` | Number 4 of volume 5, and two of its supplements |
| `v.3 no.2-v.7 no.1` | All that's shelved from one to the other. A volume's supplements follow its numbers |
| `v.3-` | From volume 3 to the latest issue in the history |

The last form is read, but never written, and the one before it is written only in a joined statement.
A statement's range runs across numbers that were never published, so `no.5-7` is how no.5 and no.7 are
written if there was no no.6, unless it may yet come out. The sentence's ranges never do. NOTES.md has
the finer points.

A range that begins at a supplement has to end at a supplement of the same volume, so `v.5 suppl.1-`
and `v.5 suppl.1-v.7 suppl.1` are refused with `ErrBadStatement`.

## Issues that span volumes

A combined issue is given once, under the volume that it's shelved with. It replaces its numbers there,
and in each other volume that it spans:
- A volume's neighbors are the nearest volumes before and after it that have a period.
- Where the numbering runs on, the issue spans the earlier neighbor if it carries that one's last number
  and a higher one. It spans the later if it carries that one's first number and a lower one. It may
  reach further neighbors likewise.
- The numbering runs on if the later volume's periods begin above the earlier one's end. If the issue's
  volume has no period, it runs on if the neighbor's period with that number is continuous.
- No.1 may be a fresh start, so an issue that carries it reaches back only if it also carries the first
  number of its own volume's periods.

A history is refused if two combined issues have the same first and last numbers, and either spans the
other's volume. The error names both.

A history can't always say whether the numbering ran on, so this rule can be wrong either way. If a
continuous v.2 ends at no.4, and v.3 started again but has only `v.3 no.4/5` and no period, then v.2's
real no.4 is taken to be replaced. If v.1's period isn't marked continuous, and v.2 has only
`v.2 no.12/13`, then v.1 no.12 is reported as missing. So is v.1 no.1, if it only came out in
`v.2 no.1/2` and v.2's period begins at no.3. To settle any of these, give the issue's volume a period
that begins at its true first number, even one that's in the combined issue.

## Dates

A period may give its first number's month or day, and a list of steps in that unit. The list repeats
to the period's end, across volumes, and each number takes one step, even if it was skipped. In months,
a number is dated all the months of its step. In days, it's dated the step's first day. So `{3}` months
is a quarterly, and `{7}` days a weekly.

A special issue may have a month, a day or a span in `SpecialDates`. Otherwise it runs from the earliest
to the latest date of the numbers that it replaces, and is undated if none has one. A volume's years
run from the earliest to the latest of its dated issues, leaving out supplements.

```go
history := holdings.History{
	Periods: []holdings.Period{{
		FirstVolume: 1, LastVolume: 7, NumbersPerVolume: 4,
		Dates: &holdings.Schedule{First: holdings.Date{Year: 1990, Month: 1}, Steps: []int{3}},
	}},
	SpecialIssues: []holdings.Issue{holdings.Supplement(5, 1)},
	SpecialDates: []holdings.DatedIssue{{
		Issue: holdings.Supplement(5, 1),
		Date:  holdings.DateSpan{First: holdings.Date{Year: 1995, Month: 2}},
	}},
}

answer, err := holdings.LookUpDate("v.3(1992)-v.5(1994)", history, holdings.Date{Year: 1995, Month: 2})
// answer.Found has v.5 suppl.1, which is held, and v.6 no.1, which isn't. answer.Undated is 0.
```

`LookUpDate` gives every published issue whose date overlaps the year, month or day, in shelf order. It
also counts the history's undated issues, and unless that's 0, finding none doesn't mean that nothing
came out. An impossible date is refused with `ErrBadDate`.

| In a statement | Dates |
|-|-|
| `v.8(1997)`, `v.8 no.3(1997:Mar.)`, `v.8 no.10(1997:Mar.10)` | A volume or an issue |
| `(1997/1998)`, `(1997:Sep./Oct.)`, `(1997:Mar.10/17)`, `(1997:Dec./1998:Jan.)` | A span, which may leave out what repeats |
| `v.3(1992)-v.7(1996)`, `v.3(1992)-` | Either end of a range |
| `v.3-7(1992-1996)`, `v.8 no.1-4(1997:Jan.-Apr.)` | Both ends of a range |

Months are English, in full, in three letters, or `Sept`. Case, spaces and a month's period don't
matter. A date never changes which issues are covered, but it has to overlap the history's date for
that issue, or that volume's years. If it doesn't, the statement is refused with `ErrNotPublished`, and
the error gives both dates. Where the history has no date to compare, it's accepted.

`SummarizeWithDates` follows each issue that the statement names with its date, and each bare volume
with its years, if it has any. The sentence and the missing issues are the same as `Summarize` gives.

A catalog record has the same fields, as go/samples/gazette-dated.json shows. From go/:

```sh
go run ./cmd/catalog samples/gazette-dated.json dated 1992-02
go run ./cmd/catalog samples/gazette-dated.json summarize samples/shelf.json with-dates
```
```text
No, we don't have The Allotment Gazette, v.2 suppl.1 (14 February 1992).
Yes, we have The Allotment Gazette, v.3 no.1 (January 1992 to March 1992).
1 issue has no date, and may be from then.
v.7(1996), v.8 no.1(1997:Jan.)-2(1997:Feb.), 9/10(1997:Sep./Oct.)
The library is missing all of volumes 1 to 6; and numbers 3 to 5, 7, 8, 11 and 12 of volume 8.
```

## Joined statements

Other libraries read each comma as a gap. So `SummarizeJoined` takes the ranges that `Summarize` writes,
from the left, and makes two into one wherever no missing issue is shelved between them. The sentence
and the missing issues stay the same. In `SummarizeJoinedWithDates`, each end that's left keeps its date.

| Plain | Joined | Why |
|-|-|-|
| `v.3 no.2-4, v.4-7, v.8 no.1-4` | `v.3 no.2-v.8 no.4` | Nothing is missing in between |
| `v.2 no.1, 3-4, v.3-4` | `v.2 no.1, v.2 no.3-v.4` | A range that crosses volumes gives its volume at both ends |
| `v.5 no.3-4, suppl.1` | `v.5 no.3-suppl.1` | Supplements follow their volume's numbers |
| `v.4, v.5 no.1-4, v.6` | `v.4-v.5 no.4, v.6` | v.5 suppl.1 is missing |
| `v.5 suppl.1, v.6, v.7 no.1` | `v.5 suppl.1, v.6-v.7 no.1` | A range that begins at a supplement takes in nothing more |

A number or a volume that was never published doesn't keep two ranges apart. But a comma stays wherever
a volume that's still coming out could gain an issue, as the next section says. From go/:

```sh
go run ./cmd/catalog samples/gazette.json summarize samples/shelf.json joined
go run ./cmd/catalog samples/gazette-dated.json summarize samples/shelf.json joined with-dates
```
```text
v.7-v.8 no.2, 9/10
The library is missing all of volumes 1 to 6; and numbers 3 to 5, 7, 8, 11 and 12 of volume 8.
v.7(1996)-v.8 no.2(1997:Feb.), 9/10(1997:Sep./Oct.)
The library is missing all of volumes 1 to 6; and numbers 3 to 5, 7, 8, 11 and 12 of volume 8.
```

## Volumes that are still coming out

A statement means what it does under the history that's passed with it, so a bare volume takes in any
issue that's added to it later. To prevent that, list the volume in the history's `StillComingOut`.
It's then always written with its numbers, and never inside a run of whole volumes.

```go
history := holdings.History{
	Periods: []holdings.Period{
		{FirstVolume: 1, LastVolume: 11, NumbersPerVolume: 12},
		{FirstVolume: 12, LastVolume: 12, NumbersPerVolume: 3},
	},
	StillComingOut: []int{12},
}
// A full shelf is written "v.1-11, v.12 no.1-3", and not "v.1-12".
```

A catalog record says `"StillComingOut": [12]` in its history. This sample lists its v.2, and is
run from go/:

```sh
go run ./cmd/catalog samples/bulletin.json summarize samples/bulletin-shelf.json
```
```text
v.1, v.2 no.1-2
The library has every issue that was published.
```

In a listed volume, no range runs across a number or a supplement that may yet come out. That's one which
no issue of the volume carries, and its periods don't give it. So no.1-3 and an extra no.13 are written
`v.12 no.1-3, 13`, and suppl.1 and suppl.3 are `suppl.1, 3`. A range still runs across skipped numbers.
A number below the volume's lowest isn't foreseen, so a joined `v.11-v.12 no.3` would claim a late no.0.

A joined range may end at one of that volume's numbers, as `v.1-v.12 no.3` does, but never runs past the
last of them. So `v.12 no.1-3, suppl.1` keeps its comma, since `v.12 no.1-suppl.1` would claim no.4 once
that came out.

The list doesn't change what's missing, or how a statement is read: `v.12` and `v.12-` still mean all
that's out so far. So call `Summarize` again, with what's really on the shelf, for a statement that
was stored before its volume was listed. Do the same after any change to a history, unless a listed
volume just gains supplements, or numbers above its lowest that its periods didn't give it. A combined
issue that replaces a number which the history already had, in that volume or a neighbor, counts as such
a change. So does a new or longer period that changes which numbers a combined issue replaces elsewhere.

A statement with dates outlasts that growth too, unless it moves the dates of issues that were already
out. Raising `NumbersPerVolume` in a period of several volumes moves those of all but the first, and the
statement may then be refused. So give a volume that's still coming out a period of its own.

## Limits

- A bare volume includes its supplements. An old statement that meant just its numbers claims too much.
- `9/10` is a combined number. Combined volumes, such as `v.9/10`, aren't supported. Nor is an issue
  such as `v.8 no.12/v.9 no.1`, so a history has to list one half of it as unpublished.
- Everything in the history that isn't on the shelf is missing, even from before the library subscribed.
- A comma always separates, so `no.1,234` is no.1 and no.234. Write `no.1234`.
- Dates are Gregorian, in the years 1000 to 9999. A history is refused if any date that it gives or works
  out isn't one of those, or a span is backwards, or a dated period has no steps or a step under 1.
- Seasons aren't read, nor are months in other languages, short years such as `(92)` or `(1997/98)`, or
  notes. They make a bad statement, as an impossible or backwards date does. So does a month on a bare
  volume, as in `v.8(1997:Jan.)`, which might mean only part of it.
- A number in days is dated just its own day, so a weekly isn't found on the other six. Steps are a fixed
  count of months or days, so "the 1st and 15th of each month" needs a list of the days between them.
- In Go, a `Date` whose `Month` is 0 is the whole year, and one whose `Day` is 0 is the whole month.
- Each call may use `MemoryLimit` bytes, which is 1 GiB unless you change it. The limit is for each
  call, so six calls at once may use six times that.

## What's proved, and what isn't

The rules below are proved for every history, statement and shelf list, unless memory runs out. Two
things go for all of them:
- The proofs begin once a statement's text has been read as ranges and dates. Reading it is only tested.
- A combined issue that spans two volumes counts as an issue of just the one that the history gives it.
  So the other can be written as whole, or be called all missing, whether or not that issue is held.

What was published:
- The issues that count as published are exactly those that the history describes. A special issue is
  taken as it's given, even if it lies outside the periods.
- A combined issue replaces its numbers in each volume that it spans, by the rule above. Such a number is
  never reported as a missing issue of its own, unless the history gives it as another special issue.
- A number that the history lists as unpublished is never reported as missing in that volume.
- Each issue's date, and each volume's years, follow the rules under Dates. Two dates overlap exactly
  when they share a day.

What's refused:
- A history is refused exactly when it's malformed, contradicts itself, has a bad date or bad steps,
  gives a combined issue again in a volume that it spans, skips a number that its periods don't give
  that volume, or lists a volume with no issue as still coming out.
- With a good history, a statement is refused exactly when it can't be read, or a range runs backwards,
  or an end of one wasn't published, or a date doesn't overlap the history's. A shelf list is refused
  exactly when it has an issue that wasn't published.
- With a good history and statement, `LookUpDate` is refused exactly when the date is impossible.
- The kind of refusal, such as a bad history, always names a fault that's really there.
- Every call ends, and none panics, except for the check below.

Expanding and looking up:
- `Expand` gives exactly the published issues that a statement's ranges cover. Dates, in the statement or
  the history, can get a statement refused, but never change what its ranges cover.
- A range that begins at a supplement covers only supplements of that volume.
- `LookUp` finds the volume's own issue with that number. Failing that, it finds a combined issue that has
  the number and spans the volume, unless the number is listed as unpublished there.
- `LookUpDate` gives exactly the published issues whose dates overlap the one asked for, once each and in
  shelf order, and counts exactly the undated issues.
- Both lookups call an issue held exactly when the statement's ranges cover it.

Summaries:
- A written statement, joined or not, covers exactly the issues supplied. It shows a volume without issue
  numbers only when every issue published in it is held, and it isn't listed as still coming out. None
  of its ranges runs across a supplement that may yet come out in a listed volume, or such a number above
  that volume's lowest.
- A plain statement is compact. It shows every such volume without numbers, and no two of its ranges
  could be one run of those volumes, or one run of a volume's numbers or supplements, without taking in
  something that's missing or may yet come out.
- A joined statement's ranges begin and end where plain ones do. It keeps a comma only for a missing
  issue, after a range that begins at a supplement, or where a volume that's still coming out could gain
  an issue.
- With dates, the ranges are the same, and each end has the history's date for it, if there is one.
  Dates are written only on request.
- Neither joining nor dates change the sentence or the missing issues.
- `Missing` has exactly the published issues that aren't on the shelf, once each and in shelf order.
- The sentence's gaps take in every missing issue, and no number or volume that's held or was never
  published. It follows the wording in src/wording.stet, and says that the library has every issue
  exactly when it does.
- A stored statement, joined or not, is still accepted and means the same issues after listed volumes
  gain any supplements, or any numbers above their lowest that their periods didn't give them, so long as
  no other issue comes or goes. For a statement with dates, each issue that had a date has to still have
  one that overlaps it.

Checked on every call: the text of a written statement reads back as those ranges and dates. If it
didn't, the call would end with `ErrStopped`. So any statement that you get expands to exactly your
shelf list, under the same history. That this check never fails is only tested.

Only tested:
- Which texts can be read, and as which ranges, even that `v.5 suppl.1-2` is accepted. The table of
  captions, such as `supp` for a supplement, is proved, but the code that uses the table isn't.
  tests/grammar.tests compares the reader with a plain grammar, in the spellings that NOTES.md lists.
- Which dates can be read, and as what, and that adding them to a text leaves its ranges the same.
  tests/parentheses.tests compares them with a plain grammar.
- That months and days are counted as on a calendar, up to the end of 9999, since the claims share that
  counting with the code. Also how a date is spelled, that a dated statement's other text is the plain
  one's, and that a volume with its own period keeps its dates as it grows. tests/calendar.tests compares
  them with a plain model.
- That a person would read the sentence's wording as those gaps, that the sentence is short, and
  that a statement is in shelf order and leaves out the captions that it can, except that a range which
  crosses volumes gives its volume at both ends. tests/model.tests compares them with a plain model, on
  generated magazines.
- Which issue a lookup finds, if two from other volumes both span the volume and have the number.
- The words of each error.
- All of the Go code, including `MemoryLimit`. Its tests make calls at the same time, and run
  histories of a million numbers, with and without dates.
