# Magazine holdings statements

A library's catalog says which issues of a magazine it owns in a terse statement, such as
`v.3-7, v.8 no.1-4, 9/10`. This Go package reads such statements, so that a catalog can tell a cardholder
whether it has an issue. It also turns a shelf list into a compact statement, and a plain sentence about
what's missing.

The package stores nothing. With each call, you pass the magazine's numbering history, which says how many
numbers each volume had, which were combined or skipped, and what supplements came out. The rules are
written in Stet, and most of them are proved.

## Try it

You need Stet, Go 1.22 or later, and a C compiler, on a 64-bit machine. These commands build the package
and run a small catalog, whose database is a JSON file. They ask for v.8 no.10, and then summarize a shelf.

```sh
stet release holdings.stet --lib c -o go/native
cd go
go run ./cmd/catalog samples/gazette.json has 8 10
go run ./cmd/catalog samples/gazette.json summarize samples/shelf.json
```

After the build's report, they print:

```text
Yes, we have The Allotment Gazette, v.8 no.9/10.
v.7, v.8 no.1-2, 9/10
The library is missing all of volumes 1 to 6; and numbers 3 to 5, 7, 8, 11 and 12 of volume 8.
```

## Call it from Go

Add `require holdings v0.0.0` and `replace holdings => PATH/go` to your go.mod, where PATH is this folder.

```go
package main

import (
	"fmt"
	"log"

	"holdings"
)

func main() {
	// A quarterly that went monthly in v.8, where it skipped no.6 and combined no.9 with no.10.
	history := holdings.History{
		Periods: []holdings.Period{
			{FirstVolume: 1, LastVolume: 7, NumbersPerVolume: 4},
			{FirstVolume: 8, LastVolume: 8, NumbersPerVolume: 12},
		},
		SpecialIssues: []holdings.Issue{holdings.Combined(8, 9, 10), holdings.Supplement(5, 1)},
		Unpublished:   []holdings.Numbers{{Volume: 8, First: 6, Last: 6}},
	}

	shelf, err := holdings.Expand("v.3-7, v.8 no.1-4, 9/10", history)
	if err != nil {
		log.Fatal(err)
	}

	summary, err := holdings.Summarize(append(shelf, holdings.Number(8, 11)), history)
	if err != nil {
		log.Fatal(err)
	}
	fmt.Println(summary.Statement) // v.3-7, v.8 no.1-4, 9/10-11
}
```

| Call | What it returns |
|-|-|
| `LookUp(statement, history, query)` | Whether one issue is held, is missing, or wasn't published |
| `LookUpDate(statement, history, date)` | The issues of a year, a month or a day, and whether each is held |
| `Expand(statement, history)` | Every issue that the statement stands for |
| `Summarize(shelf, history)` | A compact statement, a sentence about what's missing, and the missing issues |

`SummarizeWithDates`, `SummarizeJoined` and `SummarizeJoinedWithDates` write the statement in other forms.
Goroutines may call at the same time. go/holdings.go documents each type and each kind of error.

## What's proved

These rules hold for every history, statement and shelf list, unless memory runs out. The proofs begin once
a statement's text has been read as ranges and dates.

- The issues that count as published, and their dates, are exactly those that the history describes.
- `Expand` gives exactly the published issues that a statement's ranges cover. A date can get a statement
  refused, but never changes what its ranges cover.
- `LookUp` finds the volume's own issue with that number, or else a combined issue that replaces it,
  unless the volume skipped it. `LookUpDate` finds exactly the issues whose dates overlap the one asked for,
  and counts the undated ones. Both call an issue held exactly when the statement covers it.
- A written statement covers exactly the issues on the shelf list. It shows a volume without numbers only
  when all of that volume is held, and it isn't listed as still coming out.
- A plain statement shows every such volume without numbers, and no two of its ranges could be one run of
  volumes, numbers or supplements without taking in what's missing or may yet come out. A joined one keeps
  a comma only for the reasons given below.
- Dates are written only on request, and are the history's. They leave the ranges as they are, and neither
  they nor joining change the sentence or the missing issues.
- The missing issues are exactly those that were published and aren't on the shelf. The sentence's gaps
  take in all of them, and no number or volume that's held or was never published.
- A stored statement still means the same issues after a listed volume grows in the ways given below.
- A call is refused exactly when the history isn't valid, the statement can't be read or doesn't fit the
  history, the shelf list has an issue that wasn't published, or the date asked for is impossible. The kind
  of error names a fault that's really there.
- Every call ends, and none panics, except for the check that follows.

One rule is checked on every call: the text of a written statement reads back as the ranges and dates that
were meant. If it didn't, the call would end with `ErrStopped`. So any statement that you get expands to
exactly your shelf list, under the same history.

## What's only tested

- The tests show that this check never fails, and which texts are read as which ranges and dates. They
  compare the reader with a plain grammar.
- They compare the counting of months and days, and the spelling of dates, with a plain calendar. That also
  shows that a dated statement's other text is the undated one's, and that a volume with its own period
  keeps its dates as it grows.
- They read each sentence back as a person would, on generated magazines. There they also check that a
  statement is in shelf order, and leaves out the captions that it can.
- They cover the words of the errors, that the sentence is short, and which issue a lookup finds if two
  combined issues replace one number.
- None of the Go code is proved. Its tests make calls at the same time, run out of memory, and use
  histories of a million numbers.

To check it all, run `stet prove --thorough`, and then `stet test --thorough --scripts`.

## Finer points

NOTES.md has the rules that must always hold, and the details that this page leaves out.

### Statements

| Written | Means |
|-|-|
| `v.3-7` | All that was published in volumes 3 to 7, supplements included |
| `v.8 no.1-4, 9/10` | Numbers 1 to 4 of volume 8, and its combined number 9/10 |
| `v.5 no.4, suppl.1-2` | Number 4 of volume 5, and two of its supplements |
| `v.3 no.2-v.7 no.1` | All that's shelved from one to the other. A volume's supplements follow its numbers |
| `v.3-` | From volume 3 to the latest issue in the history. This is read, but never written |
| `v.8(1997)`, `v.8 no.10(1997:Mar.10)` | A volume or an issue, with its date |
| `v.8 no.9/10(1997:Sep./Oct.)` | An issue with a span of dates, which may leave out what repeats |
| `v.3(1992)-7(1996)`, `v.3-7(1992-1996)` | A range with a date for each end |

A written range runs across numbers that were never published, so no.5 and no.7 are `no.5-7` if there was
no no.6. A range that begins at a supplement has to end at a supplement of the same volume.

### Joined statements

Other libraries read each comma as a gap. So `SummarizeJoined` writes `v.3 no.2-4, v.4-7, v.8 no.1-4` as
`v.3 no.2-v.8 no.4`. It keeps a comma only for a missing issue, after a range that begins at a supplement,
or where a listed volume could gain an issue.

### Dates

A period may give its first number's month or day, and a list of steps in that unit, so `{3}` months is a
quarterly and `{7}` days is a weekly. The list repeats to the period's end, and each number takes one step,
even if it was skipped. In months, a number is dated all the months of its step.

A special issue may have a date of its own. Otherwise it runs from the earliest to the latest date of the
numbers that it replaces, and is undated if none has one. A volume's years are those of its dated issues,
leaving out supplements. `SummarizeWithDates` follows each issue or bare volume with its date, if it has one.

A date in a statement has to overlap the history's date for that issue or volume, if it has one. Unless a
lookup by date counts no undated issues, finding none doesn't mean that nothing came out. From go/:

```sh
go run ./cmd/catalog samples/gazette-dated.json dated 1992-02
go run ./cmd/catalog samples/gazette-dated.json summarize samples/shelf.json joined with-dates
```
```text
No, we don't have The Allotment Gazette, v.2 suppl.1 (14 February 1992).
Yes, we have The Allotment Gazette, v.3 no.1 (January 1992 to March 1992).
1 issue has no date, and may be from then.
v.7(1996)-v.8 no.2(1997:Feb.), 9/10(1997:Sep./Oct.)
The library is missing all of volumes 1 to 6; and numbers 3 to 5, 7, 8, 11 and 12 of volume 8.
```

### Volumes that are still coming out

A statement means what it does under the history that's passed with it, so `v.12` takes in any issue that
v.12 gains later. To prevent that, list the volume in `StillComingOut`, as go/samples/bulletin.json does.
A listed volume is always written with its numbers, and no range runs past its last number or supplement,
or across one that may yet come out. So a full shelf may be `v.1-11, v.12 no.1-3, 13, suppl.1, 3`.

That statement outlasts any new supplement of the volume, and any new number above its lowest that its
periods didn't give it, so long as no other issue comes or goes. One with dates also needs each dated issue
to keep a date that overlaps its old one. So give a listed volume a period of its own, since lengthening
the volumes of a shared period moves their dates.

After any other change to a history, summarize the real shelf again. That includes listing a volume, a new
combined issue that replaces a number which was already out, and a new or longer period that changes what
a combined issue spans.

### Issues that span volumes

Where the numbering runs on, a combined issue may span the end of a volume. Give it once, under the volume
that it's shelved with, and name it under that volume in statements and shelf lists. If v.2 ends at no.24
and has `v.2 no.24/25`, that replaces no.25 in v.3 too, and a lookup of v.3 no.25 finds it.

- A volume's neighbors are the nearest volumes before and after it that have a period.
- Where the numbering runs on, the issue spans the earlier neighbor if it carries that one's last number
  and a higher one. It spans the later if it carries that one's first number and a lower one. It may reach
  further neighbors likewise.
- The numbering runs on if the later volume's periods begin above the earlier one's end. If the issue's
  volume has no period, it runs on if the neighbor's period with that number is continuous.
- No.1 may be a fresh start, so an issue that carries it reaches back only if it also carries the first
  number of its own volume's periods.

A history can't always say whether the numbering ran on, so this rule can be wrong either way. If v.1's 12
numbers aren't marked continuous, and v.2 has only `v.2 no.12/13`, then v.1 no.12 is reported as missing.
To settle such a case, give the issue's volume a period that begins at its true first number.

## Limits

A statement can claim more or less than its writer meant:
- A bare volume includes its supplements, so an old statement that meant just its numbers claims too much.
- `v.3-5 suppl.1` takes in all three volumes.
- A semicolon doesn't end a volume, so `v.3-7; 8 no.1-4; 11-12` ends with v.8 no.11 and no.12.
- A comma always separates, so `no.1,234` is no.1 and no.234.
- A joined range claims a late supplement of an unlisted volume. `v.3 no.2-v.4 no.1` claims a new
  v.3 suppl.1, which `v.3 no.2-4, v.4 no.1` doesn't. It also claims a late number below a listed volume's
  lowest, such as a no.0.
- `v.1-4` claims a v.3 that comes out after v.4, and a volume can't be listed until it has an issue.

A history is taken at its word:
- Everything in it that isn't on the shelf is missing, even from before the library subscribed.
- A special issue under the wrong volume, or with a mistyped number, is taken as it's given. So is one that
  lies outside the periods.
- A combined issue that spans two volumes counts as an issue of just its own. So the other can be written as
  whole, or be called all missing, whether or not that issue is held.
- A volume whose only number is in another volume's combined issue counts as never published.
- Combined volumes (`v.9/10`) and magazines without volumes aren't supported. Nor is an issue such as
  `v.8 no.12/v.9 no.1`, so a history has to list one half of it as unpublished.

Dates are simple:
- They're Gregorian, in the years 1000 to 9999. Seasons, months that aren't English, short years such as
  `(1997/98)`, and notes in parentheses all make a bad statement.
- A partly dated issue or volume counts as fully dated. If a monthly's period ends in March at no.3, then
  no.3/4 is dated March, and a lookup of April finds nothing and counts nothing undated.
- A first date with a day makes the steps days. So a monthly has to begin in "January 1997", and not on
  "1 January 1997", which would put all 12 numbers in January.
- A number in days is dated just its own day, so a weekly isn't found on the other six. Steps are fixed
  counts, so "the 1st and 15th of each month" needs a list of the days between them.

Time, memory and building:
- With a simple history, a lookup takes about 0.1 ms for 200 years of a monthly, and 2 to 3 ms for a daily.
  With dates, that's 0.3 ms and up to 25 ms. Many periods and combined issues together are much slower. A
  lookup in 200 years of a daily with weekly doubles took about 35 ms with 800 periods, and 400 ms with
  10,400.
- Each call may use `MemoryLimit` bytes, which is 1 GiB unless you change it. So six calls at once may use
  six times that.
- A caller that runs `go mod vendor` can't build, since that doesn't copy go/native/holdings.h.
