package holdings

import (
	"errors"
	"fmt"
	"slices"
	"strings"
	"sync"
	"testing"
)

// checkRoundTrip holds every issue but each nth, and checks the summary of that shelf.
func checkRoundTrip(t testing.TB, history History, published []Issue, n int) {
	var shelf, missing []Issue
	for i, issue := range published {
		if i%n == 0 {
			missing = append(missing, issue)
		} else {
			shelf = append(shelf, issue)
		}
	}

	summary, err := Summarize(shelf, history)
	if err != nil || !slices.Equal(summary.Missing, missing) {
		t.Errorf("n = %d: %d are missing, want %d: %v", n, len(summary.Missing), len(missing), err)
	}
	expanded, err := Expand(summary.Statement, history)
	if err != nil || !slices.Equal(expanded, shelf) {
		t.Errorf("n = %d: %d are held, want %d: %v", n, len(expanded), len(shelf), err)
	}
}

// regularRun returns a history, and its issues. Each twelve numbers have a double issue and a skip.
func regularRun(volumes, numbers int) (History, []Issue) {
	history := History{Periods: []Period{{FirstVolume: 1, LastVolume: volumes, NumbersPerVolume: numbers}}}
	var published []Issue
	for volume := 1; volume <= volumes; volume++ {
		for number := 1; number <= numbers; number++ {
			switch number % 12 {
			case 3:
				history.Unpublished = append(history.Unpublished, Numbers{volume, number, number})
			case 7:
				history.SpecialIssues = append(history.SpecialIssues, Combined(volume, number, number+1))
				published = append(published, Combined(volume, number, number+1))
				number++
			default:
				published = append(published, Number(volume, number))
			}
		}
	}
	return history, published
}

func TestAMillionNumbers(t *testing.T) {
	for _, shape := range [][2]int{{2_800, 360}, {84_000, 12}, {10, 100_008}} {
		t.Run(fmt.Sprint(shape), func(t *testing.T) {
			history, published := regularRun(shape[0], shape[1])
			checkRoundTrip(t, history, published, 2)
			checkRoundTrip(t, history, published, 1_000)
		})
	}
}

// Checking each skip against each period, or each listed volume against each issue, would crawl here.
func TestAPeriodASkipAndAListingForEachVolume(t *testing.T) {
	const volumes = 84_000
	var history History
	var published []Issue
	for volume := 1; volume <= volumes; volume++ {
		history.Periods = append(history.Periods, Period{FirstVolume: volume, LastVolume: volume, NumbersPerVolume: 3})
		history.Unpublished = append(history.Unpublished, Numbers{volume, 2, 2})
		history.StillComingOut = append(history.StillComingOut, volume)
		published = append(published, Number(volume, 1), Number(volume, 3))
	}
	slices.Reverse(history.Periods)
	checkRoundTrip(t, history, published, 1_000)
}

func TestALongStatementThatRepeatsItself(t *testing.T) {
	history, published := regularRun(200, 360)
	issues, err := Expand(strings.Repeat("v.1-200, ", 100_000)+"v.1", history)
	if err != nil || !slices.Equal(issues, published) {
		t.Errorf("got %d issues, want %d: %v", len(issues), len(published), err)
	}
}

func TestCallsAtTheSameTime(t *testing.T) {
	history, published := regularRun(20, 12)
	tooLarge := History{Periods: []Period{{FirstVolume: 1, LastVolume: 1, NumbersPerVolume: 1 << 40}}}

	var group sync.WaitGroup
	for n := 1; n <= 16; n++ {
		group.Add(1)
		go func() {
			defer group.Done()
			for range 100 {
				checkRoundTrip(t, history, published, n)
				if _, err := Expand("v.1", tooLarge); !errors.Is(err, ErrStopped) {
					t.Errorf("got %v, want ErrStopped", err)
				}
			}
		}()
	}
	group.Wait()
}

func BenchmarkLookUp(b *testing.B) {
	for name, numbers := range map[string]int{"monthly": 12, "daily": 360} {
		history, _ := regularRun(200, numbers)
		b.Run(name, func(b *testing.B) {
			for range b.N {
				if _, err := LookUp("v.3-7, v.8 no.1-4, 7/8", history, Query{Volume: 8, Number: 7}); err != nil {
					b.Fatal(err)
				}
			}
		})
	}
}
