package holdings

// This file only carries values to and from the Stet library, where all the decisions are made.

// #cgo LDFLAGS: ${SRCDIR}/native/libholdings.a
// #include <stdlib.h>
// #include "native/holdings.h"
import "C"

import (
	_ "embed"
	"fmt"
	"runtime"
	"unicode/utf8"
	"unsafe"
)

// Go's cache doesn't look at an archive in LDFLAGS, so this makes it notice each new build.
//
//go:embed native/libholdings.a
var _ string

func expand(statement string, history History) ([]Issue, error) {
	text, err := statementToC(statement)
	if err != nil {
		return nil, err
	}

	call := begin()
	defer call.end()

	var result C.holdings_IssueListOrProblem
	status := C.holdings_try_expand(call.heap, text, call.historyToC(history), &result)
	issues, err := outcome[C.holdings_IssueList](
		status, result.kind == C.holdings_IssueListOrProblem_ok, unsafe.Pointer(&result.anon0))
	if err != nil {
		return nil, err
	}
	return issuesFromC(*issues), nil
}

func lookUp(statement string, history History, query Query) (Answer, error) {
	text, err := statementToC(statement)
	if err != nil {
		return Answer{}, err
	}

	call := begin()
	defer call.end()

	var result C.holdings_AnswerOrProblem
	status := C.holdings_try_look_up(call.heap, text, call.historyToC(history), queryToC(query), &result)
	answer, err := outcome[C.holdings_Answer](
		status, result.kind == C.holdings_AnswerOrProblem_ok, unsafe.Pointer(&result.anon0))
	if err != nil {
		return Answer{}, err
	}
	return answerFromC(answer), nil
}

func lookUpDate(statement string, history History, date Date) (DateAnswer, error) {
	text, err := statementToC(statement)
	if err != nil {
		return DateAnswer{}, err
	}

	call := begin()
	defer call.end()

	asked := dateToC(date)
	var result C.holdings_DateAnswerOrProblem
	status := C.holdings_try_look_up_date(call.heap, text, call.historyToC(history), &asked, &result)
	answer, err := outcome[C.holdings_DateAnswer](
		status, result.kind == C.holdings_DateAnswerOrProblem_ok, unsafe.Pointer(&result.anon0))
	if err != nil {
		return DateAnswer{}, err
	}
	return DateAnswer{Found: foundFromC(answer.found), Undated: int(answer.undated)}, nil
}

func summarize(shelf []Issue, history History, withDates, isJoined bool) (Summary, error) {
	call := begin()
	defer call.end()

	var issues C.holdings_IssueSlice
	issues.data, issues.size = lend(call, shelf, issueToC)

	var result C.holdings_SummaryOrProblem
	status := C.holdings_try_summarize(
		call.heap, issues, call.historyToC(history), C.bool(withDates), C.bool(isJoined), &result)
	summary, err := outcome[C.holdings_Summary](
		status, result.kind == C.holdings_SummaryOrProblem_ok, unsafe.Pointer(&result.anon0))
	if err != nil {
		return Summary{}, err
	}
	return Summary{
		Statement: textFromC(summary.statement),
		Sentence:  textFromC(summary.sentence),
		Missing:   issuesFromC(summary.missing),
	}, nil
}

// A call owns the memory of one call into the library. Its result has to be copied before it ends.
type call struct {
	heap   *C.holdings_Heap
	pinner runtime.Pinner
}

func begin() *call {
	// The reason that a call stopped is kept by its thread.
	runtime.LockOSThread()

	// The library keeps pointers to its heap, so that can't be in Go's memory.
	heap := (*C.holdings_Heap)(C.malloc(C.sizeof_holdings_Heap))
	*heap = C.holdings_Heap{limit: C.size_t(MemoryLimit)}
	return &call{heap: heap}
}

func (c *call) end() {
	C.holdings_free_heap(c.heap)
	C.free(unsafe.Pointer(c.heap))
	c.pinner.Unpin()
	runtime.UnlockOSThread()
}

var errorsByReason = map[C.holdings_Reason]error{
	C.holdings_Reason_bad_history:   ErrBadHistory,
	C.holdings_Reason_bad_statement: ErrBadStatement,
	C.holdings_Reason_not_published: ErrNotPublished,
	C.holdings_Reason_bad_date:      ErrBadDate,
}

// outcome reads a result's union, which holds either a T or a Problem.
func outcome[T any](status C.holdings_TryStatus, isOK bool, union unsafe.Pointer) (*T, error) {
	switch {
	case status == C.holdings_OUT_OF_MEMORY:
		return nil, fmt.Errorf("%w: out of memory (MemoryLimit is %d bytes)", ErrStopped, MemoryLimit)
	case status != C.holdings_RETURNED:
		return nil, fmt.Errorf("%w: %s", ErrStopped, C.GoString(C.holdings_stopped()))
	case !isOK:
		problem := (*C.holdings_Problem)(union)
		return nil, fmt.Errorf("%w: %s", errorsByReason[problem.reason], textFromC(problem.message))
	}
	return (*T)(union), nil
}

func statementToC(statement string) (C.holdings_Str, error) {
	if !utf8.ValidString(statement) {
		return C.holdings_Str{}, fmt.Errorf("%w: the statement isn't UTF-8", ErrBadStatement)
	}
	data := (*C.char)(unsafe.Pointer(unsafe.StringData(statement)))
	return C.holdings_Str{data: data, size: C.size_t(len(statement))}, nil
}

func (c *call) historyToC(history History) *C.holdings_History {
	var out C.holdings_History
	out.periods.data, out.periods.size = lend(c, history.Periods, c.periodToC)
	out.special_issues.data, out.special_issues.size = lend(c, history.SpecialIssues, issueToC)
	out.unpublished.data, out.unpublished.size = lend(c, history.Unpublished, numbersToC)
	out.still_coming_out.data, out.still_coming_out.size = lend(c, history.StillComingOut, intToC)
	out.special_dates.data, out.special_dates.size = lend(c, history.SpecialDates, datedIssueToC)
	return &out
}

// lend converts the items into an array that the library may read until the call ends.
func lend[From, To any](c *call, items []From, convert func(From) To) (*To, C.size_t) {
	if len(items) == 0 {
		return nil, 0
	}
	converted := make([]To, len(items))
	for i, item := range items {
		converted[i] = convert(item)
	}
	c.pinner.Pin(&converted[0])
	return &converted[0], C.size_t(len(items))
}

func (c *call) periodToC(period Period) C.holdings_Period {
	out := C.holdings_Period{
		first_volume:       C.int64_t(period.FirstVolume),
		last_volume:        C.int64_t(period.LastVolume),
		numbers_per_volume: C.int64_t(period.NumbersPerVolume),
		continuous_from:    unlessZero(period.ContinuousFrom),
	}
	if period.Dates != nil {
		out.dates.is_some = true
		out.dates.value.first = dateToC(period.Dates.First)
		out.dates.value.steps.data, out.dates.value.steps.size = lend(c, period.Dates.Steps, intToC)
	}
	return out
}

func dateToC(date Date) C.holdings_Date {
	return C.holdings_Date{year: C.int64_t(date.Year), month: unlessZero(date.Month), day: unlessZero(date.Day)}
}

func datedIssueToC(dated DatedIssue) C.holdings_DatedIssue {
	span := dated.Date
	if span.Last == (Date{}) {
		span.Last = span.First
	}
	return C.holdings_DatedIssue{
		issue: issueToC(dated.Issue),
		date:  C.holdings_DateSpan{first: dateToC(span.First), last: dateToC(span.Last)},
	}
}

func numbersToC(numbers Numbers) C.holdings_Numbers {
	return C.holdings_Numbers{
		volume: C.int64_t(numbers.Volume),
		first:  C.int64_t(numbers.First),
		last:   C.int64_t(numbers.Last),
	}
}

func intToC(value int) C.int64_t {
	return C.int64_t(value)
}

func unlessZero(value int) C.holdings_IntOrNone {
	return C.holdings_IntOrNone{is_some: value != 0, value: C.int64_t(value)}
}

func issueToC(issue Issue) C.holdings_Issue {
	return C.holdings_Issue{
		volume: C.int64_t(issue.Volume),
		series: seriesToC(issue.IsSupplement),
		first:  C.int64_t(issue.First),
		last:   C.int64_t(issue.Last),
	}
}

func queryToC(query Query) *C.holdings_Query {
	return &C.holdings_Query{
		volume: C.int64_t(query.Volume),
		series: seriesToC(query.IsSupplement),
		number: C.int64_t(query.Number),
	}
}

func seriesToC(isSupplement bool) C.holdings_Series {
	if isSupplement {
		return C.holdings_Series_supplement
	}
	return C.holdings_Series_regular
}

func issueFromC(issue C.holdings_Issue) Issue {
	return Issue{
		Volume:       int(issue.volume),
		First:        int(issue.first),
		Last:         int(issue.last),
		IsSupplement: issue.series == C.holdings_Series_supplement,
	}
}

func issuesFromC(list C.holdings_IssueList) []Issue {
	issues := make([]Issue, list.size)
	for i, issue := range unsafe.Slice(list.data, list.size) {
		issues[i] = issueFromC(issue)
	}
	return issues
}

func answerFromC(answer *C.holdings_Answer) Answer {
	issue := (*C.holdings_Issue)(unsafe.Pointer(&answer.anon0))
	switch answer.kind {
	case C.holdings_Answer_held:
		return Answer{Status: Held, Issue: issueFromC(*issue)}
	case C.holdings_Answer_missing:
		return Answer{Status: Missing, Issue: issueFromC(*issue)}
	}
	return Answer{Status: NotPublished}
}

func foundFromC(list C.holdings_FoundList) []Found {
	found := make([]Found, list.size)
	for i, one := range unsafe.Slice(list.data, list.size) {
		found[i] = Found{
			Issue:  issueFromC(one.issue),
			Date:   DateSpan{First: dateFromC(one.date.first), Last: dateFromC(one.date.last)},
			IsHeld: bool(one.is_held),
		}
	}
	return found
}

func dateFromC(date C.holdings_Date) Date {
	return Date{Year: int(date.year), Month: zeroIfNone(date.month), Day: zeroIfNone(date.day)}
}

func zeroIfNone(optional C.holdings_IntOrNone) int {
	if !optional.is_some {
		return 0
	}
	return int(optional.value)
}

func textFromC(text C.holdings_Text) string {
	return string(unsafe.Slice((*byte)(unsafe.Pointer(text.data)), text.size))
}
