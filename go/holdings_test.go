package holdings

import (
	"errors"
	"fmt"
	"math"
	"reflect"
	"testing"
)

// A quarterly that went monthly in v.8, and whose numbers run on from v.10.
var gazette = History{
	Periods: []Period{
		{FirstVolume: 1, LastVolume: 7, NumbersPerVolume: 4},
		{FirstVolume: 8, LastVolume: 9, NumbersPerVolume: 12},
		{FirstVolume: 10, LastVolume: 11, NumbersPerVolume: 2, ContinuousFrom: 53},
	},
	SpecialIssues: []Issue{Combined(8, 9, 10), Supplement(5, 1)},
	Unpublished:   []Numbers{{Volume: 9, First: 6, Last: 7}},
}

func wantError(t *testing.T, err, kind error, text string) {
	t.Helper()
	if !errors.Is(err, kind) || err.Error() != text {
		t.Errorf("got %v, want %s", err, text)
	}
}

func TestExpand(t *testing.T) {
	for statement, want := range map[string]string{
		"":                 "[]",
		"v.5":              "[v.5 no.1 v.5 no.2 v.5 no.3 v.5 no.4 v.5 suppl.1]",
		"v.8 no.1-2, 9/10": "[v.8 no.1 v.8 no.2 v.8 no.9/10]",
		"v.9 no.5–8":       "[v.9 no.5 v.9 no.8]",
		"v.11-":            "[v.11 no.55 v.11 no.56]",
	} {
		issues, err := Expand(statement, gazette)
		if got := fmt.Sprint(issues); err != nil || got != want {
			t.Errorf("%q: got %s, %v, want %s", statement, got, err, want)
		}
	}
}

func TestLookUp(t *testing.T) {
	for query, want := range map[Query]Answer{
		{Volume: 8, Number: 10}:                    {Held, Combined(8, 9, 10)},
		{Volume: 5, Number: 1, IsSupplement: true}: {Held, Supplement(5, 1)},
		{Volume: 8, Number: 5}:                     {Missing, Number(8, 5)},
		{Volume: 9, Number: 7}:                     {Status: NotPublished},
	} {
		got, err := LookUp("v.3-7, v.8 no.1-4, 9/10", gazette, query)
		if err != nil || got != want {
			t.Errorf("%v: got %v, %v, want %v", query, got, err, want)
		}
	}

	_, err := LookUp("v.3-", History{}, Query{Volume: 3, Number: 1})
	wantError(t, err, ErrNotPublished, "not published: the statement has v.3, but the history doesn't")
}

func TestSummarize(t *testing.T) {
	shelf, err := Expand("v.1-v.5 no.4, v.6-v.9 no.4, v.9 no.9-", gazette)
	if err != nil {
		t.Fatal(err)
	}

	got, err := Summarize(shelf, gazette)
	want := Summary{
		Statement: "v.1-4, v.5 no.1-4, v.6-8, v.9 no.1-4, 9-12, v.10-11",
		Sentence:  "The library is missing supplement 1 of volume 5; and numbers 5 and 8 of volume 9.",
		Missing:   []Issue{Supplement(5, 1), Number(9, 5), Number(9, 8)},
	}
	if err != nil || !reflect.DeepEqual(got, want) {
		t.Errorf("got %v, %v, want %v", got, err, want)
	}

	got, err = Summarize(nil, gazette)
	if err != nil || got.Statement != "" || got.Sentence != "The library is missing all of volumes 1 to 11." {
		t.Errorf("got %v, %v", got, err)
	}

	_, err = Summarize([]Issue{Number(8, 9)}, gazette)
	wantError(t, err, ErrNotPublished,
		"not published: the shelf list has v.8 no.9, but the history doesn't (it has v.8 no.9/10)")
}

func TestVolumesThatAreStillComingOut(t *testing.T) {
	history := History{Periods: []Period{{FirstVolume: 0, LastVolume: 3, NumbersPerVolume: 2}}}
	shelf, err := Expand("v.0-", history)
	if err != nil {
		t.Fatal(err)
	}

	history.StillComingOut = []int{3, 0, 3}
	summary, err := Summarize(shelf, history)
	if err != nil || summary.Statement != "v.0 no.1-2, v.1-2, v.3 no.1-2" {
		t.Errorf("got %v, %v", summary, err)
	}

	history.StillComingOut = []int{1 << 40}
	_, err = Expand("v.1", history)
	wantError(t, err, ErrBadHistory,
		"bad history: the history lists v.1099511627776 as still coming out, but has no issue of it")
}

// Each field has its own value, too large for 32 bits, so a swap or a narrow conversion would show.
func TestLargeNumbersCrossUnchanged(t *testing.T) {
	const volume, start = 1 << 40, 1 << 50
	supplement := Issue{Volume: volume + 1, First: start + 7, Last: start + 9, IsSupplement: true}
	history := History{
		Periods:       []Period{{FirstVolume: volume, LastVolume: volume + 1, NumbersPerVolume: 3, ContinuousFrom: start}},
		SpecialIssues: []Issue{supplement},
		Unpublished:   []Numbers{{Volume: volume, First: start + 1, Last: start + 2}},
	}

	summary, err := Summarize([]Issue{supplement, Number(volume+1, start+4)}, history)
	want := []Issue{Number(volume, start), Number(volume+1, start+3), Number(volume+1, start+5)}
	if err != nil || !reflect.DeepEqual(summary.Missing, want) {
		t.Errorf("got %v, %v, want %v", summary.Missing, err, want)
	}

	query := Query{Volume: volume + 1, Number: start + 8, IsSupplement: true}
	answer, err := LookUp(supplement.String(), history, query)
	if err != nil || answer != (Answer{Held, supplement}) {
		t.Errorf("got %v, %v, want %v", answer, err, supplement)
	}
}

func TestEachKindOfRefusal(t *testing.T) {
	_, err := Expand("v.3-x", gazette)
	wantError(t, err, ErrBadStatement,
		`bad statement: the statement needs "v.", "no." or "suppl." at character 5`)

	_, err = Expand("v.3\xff", gazette)
	wantError(t, err, ErrBadStatement, "bad statement: the statement isn't UTF-8")

	_, err = Expand("v.1", History{})
	wantError(t, err, ErrNotPublished, "not published: the statement has v.1, but the history doesn't")

	_, err = Expand("v.1", History{Periods: []Period{{FirstVolume: 1, LastVolume: 2}}})
	wantError(t, err, ErrBadHistory,
		"bad history: the history has a period v.1-2 that needs at least one number per volume")
}

func TestAHugeHistoryStopsOnlyItsOwnCall(t *testing.T) {
	defer func(limit uint64) { MemoryLimit = limit }(MemoryLimit)
	MemoryLimit = 1 << 20

	for _, period := range []Period{
		{FirstVolume: 1, LastVolume: math.MaxInt, NumbersPerVolume: 12},
		{FirstVolume: 1, LastVolume: 1, NumbersPerVolume: 1 << 40},
		{FirstVolume: 1, LastVolume: 1, NumbersPerVolume: math.MaxInt},
	} {
		_, err := Expand("v.1", History{Periods: []Period{period}})
		wantError(t, err, ErrStopped, "call stopped: out of memory (MemoryLimit is 1048576 bytes)")
	}

	if issues, err := Expand("v.1", gazette); len(issues) != 4 || err != nil {
		t.Errorf("got %v, %v", issues, err)
	}
}

func TestAMistypedHistoryIsStoppedByDefault(t *testing.T) {
	// With no limit, the calls below would fill this machine's memory.
	if MemoryLimit != 1<<30 {
		t.Fatalf("MemoryLimit starts at %d, and README.md says 1 GiB", MemoryLimit)
	}

	mistyped := History{Periods: []Period{{FirstVolume: 1, LastVolume: 20_260_101_000, NumbersPerVolume: 12}}}
	const stopped = "call stopped: out of memory (MemoryLimit is 1073741824 bytes)"

	_, err := Expand("v.1", mistyped)
	wantError(t, err, ErrStopped, stopped)
	_, err = LookUp("v.1", mistyped, Query{Volume: 1, Number: 1})
	wantError(t, err, ErrStopped, stopped)
	_, err = Summarize(nil, mistyped)
	wantError(t, err, ErrStopped, stopped)
}

func TestTheMemoryLimitCanBeRaisedOrTurnedOff(t *testing.T) {
	defer func(limit uint64) { MemoryLimit = limit }(MemoryLimit)
	daily := History{Periods: []Period{{FirstVolume: 1, LastVolume: 200, NumbersPerVolume: 360}}}

	MemoryLimit = 1 << 20
	_, err := Expand("v.1", daily)
	wantError(t, err, ErrStopped, "call stopped: out of memory (MemoryLimit is 1048576 bytes)")

	for _, MemoryLimit = range []uint64{0, 1<<32 + 1} {
		if issues, err := Expand("v.1", daily); len(issues) != 360 || err != nil {
			t.Errorf("limit %d: got %d issues, %v", MemoryLimit, len(issues), err)
		}
	}
}
