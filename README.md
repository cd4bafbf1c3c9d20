# Magazine holdings statements

A library for Go that reads statements such as `v.3-7, v.8 no.1-4, 9/10`, and writes them from shelf
lists. The caller keeps the database, and passes the magazine's numbering history with each call.

| Call | What it returns |
|-|-|
| `LookUp(statement, history, query)` | Whether one issue is held, is missing, or wasn't published |
| `Expand(statement, history)` | Every issue that the statement stands for |
| `Summarize(shelf, history)` | A compact statement, a sentence about what's missing, and the missing issues |

## Build it and try it

It needs Stet, Go 1.22 or later, and a C compiler for cgo, on a 64-bit machine. go/cmd/catalog is a
small caller, with a JSON file for a database.

```sh
stet release holdings.stet --lib c -o go/native
cd go
go run ./cmd/catalog samples/gazette.json has 8 10
go run ./cmd/catalog samples/gazette.json summarize samples/shelf.json
```
```text
Yes, we have The Allotment Gazette, v.8 no.9/10.
v.7, v.8 no.1-2, 9/10
The library is missing all of volumes 1 to 6; and numbers 3 to 5, 7, 8, 11 and 12 of volume 8.
```

## Call it from Go

Add `require holdings v0.0.0` and `replace holdings => PATH/go` to your go.mod, where PATH is this
folder. go/holdings.go documents each type.

```go
package main

import (
	"fmt"
	"log"

	"holdings"
)

func main() {
	// A quarterly that went monthly in v.8, where it skipped no.6 and combined no.9 with no.10.
	history := holdings.History{
		Periods: []holdings.Period{
			{FirstVolume: 1, LastVolume: 7, NumbersPerVolume: 4},
			{FirstVolume: 8, LastVolume: 8, NumbersPerVolume: 12},
		},
		SpecialIssues: []holdings.Issue{holdings.Combined(8, 9, 10), holdings.Supplement(5, 1)},
		Unpublished:   []holdings.Numbers{{Volume: 8, First: 6, Last: 6}},
	}

	shelf, err := holdings.Expand("v.3-7, v.8 no.1-4, 9/10", history)
	if err != nil {
		log.Fatal(err)
	}

	summary, err := holdings.Summarize(append(shelf, holdings.Number(8, 11)), history)
	if err != nil {
		log.Fatal(err)
	}
	fmt.Println(summary.Statement) // v.3-7, v.8 no.1-4, 9/10-11
}
```

Where the numbering runs on, a combined issue may span the end of a volume. If v.2 ends at no.24 and
the history has `v.2 no.24/25`, a lookup of v.3 no.25 gives that issue. Statements and shelf lists
have to name it under v.2.

An error wraps `ErrBadHistory`, `ErrBadStatement`, `ErrNotPublished` or `ErrStopped`, and says what's
wrong. Goroutines may call at the same time. A lookup takes about 0.1 ms for 200 years of a monthly,
and 2 ms for a daily.

## Statements

| Written | Means |
|-|-|
| `v.3-7` | All that was published in volumes 3 to 7, supplements included |
| `v.8 no.1-4, 9/10` | Numbers 1 to 4 of volume 8, and its combined number 9/10 |
| `v.5 no.4, suppl.1-2` | Number 4 of volume 5, and two of its supplements |
| `v.3 no.2-v.7 no.1` | All that's shelved from one to the other. A volume's supplements follow its numbers |
| `v.3-` | From volume 3 to the latest issue in the history |

The last two forms are read, but never written. A statement's range runs across numbers that were
never published, so `no.5-7` is how no.5 and no.7 are written if there was no no.6. The sentence's
ranges never do. NOTES.md has the finer points.

A range that begins at a supplement has to end at a supplement of the same volume, so `v.5 suppl.1-`
and `v.5 suppl.1-v.7 suppl.1` are refused with `ErrBadStatement`.

## Volumes that are still coming out

A statement means what it does under the history that's passed with it, so a bare volume takes in any
issue that's added to it later. To prevent that, list the volume in the history's `StillComingOut`.
It's then always written with its numbers, and never inside a run of whole volumes.

```go
history := holdings.History{
	Periods: []holdings.Period{
		{FirstVolume: 1, LastVolume: 11, NumbersPerVolume: 12},
		{FirstVolume: 12, LastVolume: 12, NumbersPerVolume: 3},
	},
	StillComingOut: []int{12},
}
// A full shelf is written "v.1-11, v.12 no.1-3", and not "v.1-12".
```

A catalog record says `"StillComingOut": [12]` in its history. This sample lists its v.2, and is
run from go/:

```sh
go run ./cmd/catalog samples/bulletin.json summarize samples/bulletin-shelf.json
```
```text
v.1, v.2 no.1-2
The library has every issue that was published.
```

The list doesn't change what's missing, or how a statement is read: `v.12` and `v.12-` still mean all
that's out so far. So call `Summarize` again, with what's really on the shelf, for a statement that
was stored before its volume was listed. Do the same after any change to a history other than a
listed volume's later numbers or supplements. A combined issue that replaces a number which the history
already had, in that volume or the next, counts as such a change.

## Limits

- A bare volume includes its supplements. An old statement that meant just its numbers claims too much.
- `9/10` is a combined number. Combined volumes, such as `v.9/10`, aren't supported. Nor is an issue
  such as `v.8 no.12/v.9 no.1`, so a history has to list one half of it as unpublished.
- Everything in the history that isn't on the shelf is missing, even from before the library subscribed.
- A comma always separates, so `no.1,234` is no.1 and no.234. Write `no.1234`.
- Each call may use `MemoryLimit` bytes, which is 1 GiB unless you change it. The limit is for each
  call, so six calls at once may use six times that.

## What's proved, and what isn't

Proved, for every history, statement and shelf list, unless memory runs out:
- The issues that count as published are exactly those that the history describes. A special issue is
  taken as it's given, even if it lies outside the periods.
- Each number that an accepted history lists as unpublished is one that its periods give that volume,
  and is never reported as missing there.
- A history is refused exactly when it's malformed, contradicts itself, skips a number that its periods
  don't give that volume, or lists a volume with no issue as still coming out. With any other, a
  statement is refused exactly when the reader refuses it, or a range runs backwards, or an end of one
  wasn't published. A shelf list is refused exactly when it has an issue that wasn't published.
- Which of the three kinds of refusal you get always names a fault that's really there.
- `Expand` gives exactly the published issues that a statement's ranges cover.
- In a statement that's accepted, a range that begins at a supplement covers only supplements of that
  volume.
- `LookUp` finds the volume's own issue with that number. If there's none, and the number isn't listed
  as unpublished there, it finds one that has the number and spans the volume, if any does. It says
  that the issue is held exactly when the statement's ranges cover it.
- The ranges of a written statement cover exactly the issues supplied, and have a volume without
  issue numbers exactly when every issue published in it is held, and it isn't listed as still coming
  out. No two of them could be one run of such volumes, or one run inside a volume's numbers or
  supplements.
- A written statement is still accepted, and expands to the same issues, under any valid history that
  differs only in having later numbers or later supplements of the volumes that were listed.
- `Missing` has exactly the published issues that aren't on the shelf, once each and in shelf order.
- The sentence is the wording, in src/wording.stet, of gaps that take in every missing issue. Every
  number and volume inside those gaps was published, and none is on the shelf. It says that the
  library has every issue exactly when it does.
- Every call ends, and none panics, except for the check below.

Checked on every call: the text of a written statement reads back as those ranges. If it didn't, the
call would end with `ErrStopped`. So any statement that you get expands to exactly your shelf list,
under the same history. That this check never fails is only tested.

Only tested:
- Which texts can be read, and as which ranges. The proofs take the reader's word for that, so it's
  only tested that `v.5 suppl.1-2` is accepted. Its table of captions, such as `supp` for a supplement,
  is proved, but the code that uses the table isn't.
  tests/grammar.tests compares the reader with a plain grammar, in the spellings that NOTES.md lists.
- That a person would read the sentence's wording as those gaps, that the sentence is short, and
  that a statement is in shelf order and leaves out the captions that it can. tests/model.tests
  compares them with a plain model, on generated magazines.
- Which issue a lookup finds, if two from other volumes both span the volume and have the number.
- The words of each error.
- All of the Go code, including `MemoryLimit`. Its tests make calls at the same time, and run
  histories of a million numbers.
