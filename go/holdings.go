// Package holdings reads and writes a library's statements of which issues of a magazine it owns,
// such as "v.3-7, v.8 no.1-4, 9/10".
//
// It keeps nothing between calls, and any number of goroutines may call it at once.
package holdings

import (
	"errors"
	"fmt"
	"time"
)

// History says which issues a magazine has published so far.
type History struct {
	// A change of frequency begins a new period, and so does a volume that's still coming out.
	// A volume that's in no period, and has no special issue, was never published.
	Periods []Period
	// Combined issues, supplements and extras. Each replaces any numbers of a period that it carries.
	// Where the numbering runs on, a combined issue may span the end of a volume. Give it once, in the
	// volume that it's shelved with, and it replaces its numbers in the other too. Giving it in both
	// makes a bad history. README.md says when the numbering is taken to run on.
	SpecialIssues []Issue
	// Numbers that were skipped. Each has to be one that the periods give that volume, so a run that
	// crosses the end of a volume is listed in two parts.
	Unpublished []Numbers
	// Volumes that may gain more issues. A statement always gives their numbers, so that it won't claim
	// a supplement that comes out later, or a number above the volume's lowest. Each has to have a
	// published issue.
	StillComingOut []int
	// The special issues that have dates of their own. Each has to be in SpecialIssues too. Any other
	// runs from the earliest to the latest date of the numbers that it replaces.
	SpecialDates []DatedIssue `json:",omitempty"`
}

// Period is a run of volumes that came out at one frequency.
type Period struct {
	FirstVolume, LastVolume int
	NumbersPerVolume        int
	// If the numbering runs on from one volume to the next, this is the period's first number.
	// If it's 0, each volume begins at no.1.
	ContinuousFrom int
	// When its numbers came out, or nil if that isn't known.
	Dates *Schedule `json:",omitempty"`
}

// Schedule dates the numbers of a period.
type Schedule struct {
	// The first number's month or day.
	First Date
	// The steps, in months if First is a month, and in days if it's a day. They repeat to the period's
	// end, across volumes, and each number takes one, even if it was skipped. In months, it's dated all
	// the months of its step, and in days, the step's first day. So {3} months is a quarterly.
	Steps []int
}

// Date is a day, or a whole month if Day is 0, or a whole year if Month is 0 too. It's Gregorian, in
// the years 1000 to 9999.
type Date struct {
	Year, Month, Day int
}

// String returns "1997", "March 1997" or "10 March 1997".
func (date Date) String() string {
	switch {
	case date.Day != 0:
		return fmt.Sprintf("%d %s %d", date.Day, time.Month(date.Month), date.Year)
	case date.Month != 0:
		return fmt.Sprintf("%s %d", time.Month(date.Month), date.Year)
	}
	return fmt.Sprint(date.Year)
}

// DateSpan is all the time from the start of First to the end of Last. For a single date, the two are
// equal, and a history may leave Last out.
type DateSpan struct {
	First, Last Date
}

// String returns "March 1997", or "September 1997 to October 1997".
func (span DateSpan) String() string {
	if span.Last == span.First || span.Last == (Date{}) {
		return span.First.String()
	}
	return fmt.Sprintf("%s to %s", span.First, span.Last)
}

// DatedIssue gives a special issue a month, a day, or a span of either.
type DatedIssue struct {
	Issue Issue
	Date  DateSpan
}

// Numbers is the regular numbers of one volume from First to Last.
type Numbers struct {
	Volume, First, Last int
}

// Issue is one issue. A combined one carries all the numbers from First to Last, and in any other
// the two are equal.
type Issue struct {
	Volume, First, Last int
	IsSupplement        bool
}

// Number returns an ordinary issue, such as v.8 no.3.
func Number(volume, number int) Issue {
	return Issue{Volume: volume, First: number, Last: number}
}

// Combined returns an issue that carries several numbers, such as v.8 no.9/10.
func Combined(volume, first, last int) Issue {
	return Issue{Volume: volume, First: first, Last: last}
}

// Supplement returns a supplement, such as v.8 suppl.1.
func Supplement(volume, number int) Issue {
	return Issue{Volume: volume, First: number, Last: number, IsSupplement: true}
}

// String names the issue as a statement would.
func (issue Issue) String() string {
	caption := "no."
	if issue.IsSupplement {
		caption = "suppl."
	}
	if issue.First == issue.Last {
		return fmt.Sprintf("v.%d %s%d", issue.Volume, caption, issue.First)
	}
	return fmt.Sprintf("v.%d %s%d/%d", issue.Volume, caption, issue.First, issue.Last)
}

// Every error from this package wraps one of these, for errors.Is, and its text has the details.
var (
	// ErrBadHistory means that the history is malformed, or contradicts itself.
	ErrBadHistory = errors.New("bad history")
	// ErrBadStatement means that the statement can't be read, or has a range or a date that isn't allowed.
	ErrBadStatement = errors.New("bad statement")
	// ErrNotPublished means that a statement or a shelf list names what the history doesn't have,
	// or that a statement's date doesn't overlap the history's.
	ErrNotPublished = errors.New("not published")
	// ErrBadDate means that a lookup asks for an impossible date.
	ErrBadDate = errors.New("bad date")
	// ErrStopped means that the call ran out of memory, or met a bug. Later calls aren't affected.
	ErrStopped = errors.New("call stopped")
)

// MemoryLimit is how many bytes one call may use, or 0 for no limit. It keeps a mistyped history,
// with billions of volumes, from taking down the catalog. Only change it while no call is running.
var MemoryLimit uint64 = 1 << 30

// Expand returns the issues that a statement stands for, once each and in shelf order.
func Expand(statement string, history History) ([]Issue, error) {
	return expand(statement, history)
}

// Query is the issue that a cardholder asks for.
type Query struct {
	Volume, Number int
	IsSupplement   bool
}

// Status says whether the library has an issue.
type Status int

const (
	// NotPublished means that the history has no such issue. It was skipped, or isn't out yet.
	NotPublished Status = iota
	// Missing means that the issue was published, and the library doesn't have it.
	Missing
	// Held means that the library has the issue.
	Held
)

// Answer is the reply to a Query.
type Answer struct {
	Status Status
	// The issue that carries the number, which may be a combined one. It's zero for NotPublished.
	Issue Issue
}

// LookUp says whether the library has one issue. A combined issue is found by any of its numbers,
// under any volume that it spans, and is given as the history has it.
func LookUp(statement string, history History, query Query) (Answer, error) {
	return lookUp(statement, history, query)
}

// Found is an issue that came out at the time that was asked about.
type Found struct {
	Issue  Issue
	Date   DateSpan
	IsHeld bool
}

// DateAnswer is the reply to a lookup by date.
type DateAnswer struct {
	// Every published issue whose date overlaps the one that was asked for, in shelf order.
	Found []Found
	// How many of the history's issues have no date. Unless it's 0, one of those may have come out
	// then too, so an empty Found doesn't mean that nothing did.
	Undated int
}

// LookUpDate says which issues came out in a year, in a month or on a day, and whether the library
// has each.
func LookUpDate(statement string, history History, date Date) (DateAnswer, error) {
	return lookUpDate(statement, history, date)
}

// Summary describes a shelf list.
type Summary struct {
	// The compact statement, which expands to exactly the shelf's issues. It's empty if the shelf is.
	Statement string
	// One plain sentence about what's missing.
	Sentence string
	// The issues that were published and aren't on the shelf, in shelf order.
	Missing []Issue
}

// Summarize describes a shelf list, which may be in any order, and may have several copies of an
// issue. Each has to be just as it was published, so no.9 is refused if it came out as no.9/10.
func Summarize(shelf []Issue, history History) (Summary, error) {
	return summarize(shelf, history, false, false)
}

// SummarizeWithDates is like Summarize, but in the statement, each issue is followed by its date and
// each bare volume by its years, where the history gives them.
func SummarizeWithDates(shelf []Issue, history History) (Summary, error) {
	return summarize(shelf, history, true, false)
}

// SummarizeJoined is like Summarize, but ranges with no missing issue between them are written as
// one, such as "v.3 no.2-v.8 no.4". A range that begins at a supplement takes in nothing more, and
// none runs across a number or a supplement that a volume which is still coming out may yet gain.
func SummarizeJoined(shelf []Issue, history History) (Summary, error) {
	return summarize(shelf, history, false, true)
}

// SummarizeJoinedWithDates is like SummarizeJoined, but each end of a range has its date, as in
// SummarizeWithDates.
func SummarizeJoinedWithDates(shelf []Issue, history History) (Summary, error) {
	return summarize(shelf, history, true, true)
}
