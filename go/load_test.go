package holdings

import (
	"errors"
	"fmt"
	"slices"
	"strings"
	"sync"
	"testing"
)

// checkRoundTrip holds every issue but each nth, and checks the plain and joined summaries of that shelf.
func checkRoundTrip(t testing.TB, history History, published []Issue, n int) {
	var shelf, missing []Issue
	for i, issue := range published {
		if i%n == 0 {
			missing = append(missing, issue)
		} else {
			shelf = append(shelf, issue)
		}
	}

	for _, summarize := range []func([]Issue, History) (Summary, error){Summarize, SummarizeJoined} {
		summary, err := summarize(shelf, history)
		if err != nil || !slices.Equal(summary.Missing, missing) {
			t.Errorf("n = %d: %d are missing, want %d: %v", n, len(summary.Missing), len(missing), err)
		}
		expanded, err := Expand(summary.Statement, history)
		if err != nil || !slices.Equal(expanded, shelf) {
			t.Errorf("n = %d: %d are held, want %d: %v", n, len(expanded), len(shelf), err)
		}
	}
}

// regularRun returns a history, and its issues. Each twelve numbers have a double issue and a skip.
func regularRun(volumes, numbers int) (History, []Issue) {
	history := History{Periods: []Period{{FirstVolume: 1, LastVolume: volumes, NumbersPerVolume: numbers}}}
	var published []Issue
	for volume := 1; volume <= volumes; volume++ {
		for number := 1; number <= numbers; number++ {
			switch number % 12 {
			case 3:
				history.Unpublished = append(history.Unpublished, Numbers{volume, number, number})
			case 7:
				history.SpecialIssues = append(history.SpecialIssues, Combined(volume, number, number+1))
				published = append(published, Combined(volume, number, number+1))
				number++
			default:
				published = append(published, Number(volume, number))
			}
		}
	}
	return history, published
}

func TestAMillionNumbers(t *testing.T) {
	for _, shape := range [][2]int{{2_800, 360}, {84_000, 12}, {10, 100_008}} {
		t.Run(fmt.Sprint(shape), func(t *testing.T) {
			history, published := regularRun(shape[0], shape[1])
			checkRoundTrip(t, history, published, 2)
			checkRoundTrip(t, history, published, 1_000)
		})
	}
}

// Checking each skip against each period, or each listed volume against each issue, would crawl here.
func TestAPeriodASkipAndAListingForEachVolume(t *testing.T) {
	const volumes = 84_000
	var history History
	var published []Issue
	for volume := 1; volume <= volumes; volume++ {
		history.Periods = append(history.Periods, Period{FirstVolume: volume, LastVolume: volume, NumbersPerVolume: 3})
		history.Unpublished = append(history.Unpublished, Numbers{volume, 2, 2})
		history.StillComingOut = append(history.StillComingOut, volume)
		published = append(published, Number(volume, 1), Number(volume, 3))
	}
	slices.Reverse(history.Periods)
	checkRoundTrip(t, history, published, 1_000)
}

// So would going through a listed volume's periods at each number that may yet come out.
func TestAListedVolumeWithAHoleAfterEachPeriod(t *testing.T) {
	history := History{StillComingOut: []int{1}}
	var published []Issue
	for i := range 300_000 {
		history.Periods = append(history.Periods,
			Period{FirstVolume: 1, LastVolume: 1, NumbersPerVolume: 1, ContinuousFrom: 2*i + 1})
		published = append(published, Number(1, 2*i+1))
	}
	checkRoundTrip(t, history, published, 1_000)
}

// Each volume ends with a double issue that spans the next, and every other volume was skipped.
func TestAMillionNumbersWithSpanningIssues(t *testing.T) {
	const volumes = 2_800
	var history History
	var published []Issue
	for i := range volumes {
		volume, first := 2*i+1, 360*i+1
		history.Periods = append(history.Periods,
			Period{FirstVolume: volume, LastVolume: volume, NumbersPerVolume: 359, ContinuousFrom: first})
		double := Combined(volume, first+359, first+360)
		history.SpecialIssues = append(history.SpecialIssues, double)
		for number := first + min(i, 1); number < double.First; number++ {
			published = append(published, Number(volume, number))
		}
		published = append(published, double)
	}
	checkRoundTrip(t, history, published, 1_000)
}

// checkDatedRoundTrip holds every other issue, and checks the dated statement of that shelf.
func checkDatedRoundTrip(t *testing.T, history History, published []Issue, year int, inYear []Issue) {
	var shelf []Issue
	for i := 0; i < len(published); i += 2 {
		shelf = append(shelf, published[i])
	}

	summary, err := SummarizeWithDates(shelf, history)
	if dates := strings.Count(summary.Statement, "("); err != nil || dates != len(shelf) {
		t.Errorf("got %d dates, want %d: %v", dates, len(shelf), err)
	}
	expanded, err := Expand(summary.Statement, history)
	if err != nil || !slices.Equal(expanded, shelf) {
		t.Errorf("%d are held, want %d: %v", len(expanded), len(shelf), err)
	}

	answer, err := LookUpDate(summary.Statement, history, Date{Year: year})
	isRight := func(found Found, want Issue) bool {
		return found.Issue == want && found.IsHeld == slices.Contains(shelf, want)
	}
	if err != nil || answer.Undated != 0 || !slices.EqualFunc(answer.Found, inYear, isRight) {
		t.Errorf("got %v, %v, want %v", answer, err, inYear)
	}
}

func TestAMillionDatedNumbers(t *testing.T) {
	for _, shape := range [][2]int{{2_800, 360}, {10, 100_008}} {
		t.Run(fmt.Sprint(shape), func(t *testing.T) {
			history, published := regularRun(shape[0], shape[1])
			history.Periods[0].Dates = &Schedule{Date{1000, 1, 1}, []int{1}}

			// Each twelve days have ten issues, and the year's last five days have four.
			checkDatedRoundTrip(t, history, published, 1000, published[:30*10+4])
		})
	}
}

// Each volume lacks one number, so each range runs from one volume into the next.
func TestAMillionDatedNumbersJoined(t *testing.T) {
	const volumes = 84_000
	history, published := regularRun(volumes, 12)
	history.Periods[0].Dates = &Schedule{Date{1000, 1, 1}, []int{1}}
	shelf := slices.DeleteFunc(published, func(issue Issue) bool { return issue.First == 5 })

	summary, err := SummarizeJoinedWithDates(shelf, history)
	if commas := strings.Count(summary.Statement, ","); err != nil || commas != volumes {
		t.Errorf("got %d commas, want %d: %v", commas, volumes, err)
	}
	expanded, err := Expand(summary.Statement, history)
	if err != nil || !slices.Equal(expanded, shelf) {
		t.Errorf("%d are held, want %d: %v", len(expanded), len(shelf), err)
	}
}

// Looking through the periods for each issue's date would crawl here.
func TestADatedPeriodForEachTwoNumbers(t *testing.T) {
	var history History
	var published []Issue
	for i := range 54_000 {
		history.Periods = append(history.Periods, Period{
			FirstVolume: 1, LastVolume: 1, NumbersPerVolume: 2, ContinuousFrom: 2*i + 1,
			Dates: &Schedule{Date{1000 + i/6, 2*(i%6) + 1, 0}, []int{1}},
		})
		published = append(published, Number(1, 2*i+1), Number(1, 2*i+2))
	}
	slices.Reverse(history.Periods)
	checkDatedRoundTrip(t, history, published, 9999, published[len(published)-12:])
}

// So would working out a volume's years each time that it's named.
func TestALongStatementThatRepeatsADate(t *testing.T) {
	history, published := regularRun(1, 36_000)
	history.Periods[0].Dates = &Schedule{Date{1900, 1, 1}, []int{1}}
	issues, err := Expand(strings.Repeat("v.1(1950), ", 100_000)+"v.1", history)
	if err != nil || !slices.Equal(issues, published) {
		t.Errorf("got %d issues, want %d: %v", len(issues), len(published), err)
	}
}

func TestALongStatementThatRepeatsItself(t *testing.T) {
	history, published := regularRun(200, 360)
	issues, err := Expand(strings.Repeat("v.1-200, ", 100_000)+"v.1", history)
	if err != nil || !slices.Equal(issues, published) {
		t.Errorf("got %d issues, want %d: %v", len(issues), len(published), err)
	}
}

func TestCallsAtTheSameTime(t *testing.T) {
	history, published := regularRun(20, 12)
	history.Periods[0].Dates = &Schedule{Date{1990, 1, 0}, []int{1}}
	tooLarge := History{Periods: []Period{{FirstVolume: 1, LastVolume: 1, NumbersPerVolume: 1 << 40}}}

	var group sync.WaitGroup
	for n := 1; n <= 16; n++ {
		group.Add(1)
		go func() {
			defer group.Done()
			for range 100 {
				checkRoundTrip(t, history, published, n)
				checkDatedRoundTrip(t, history, published, 1990+n, published[10*n:10*n+10])
				if _, err := Expand("v.1", tooLarge); !errors.Is(err, ErrStopped) {
					t.Errorf("got %v, want ErrStopped", err)
				}
			}
		}()
	}
	group.Wait()
}

func BenchmarkLookUp(b *testing.B) {
	for name, numbers := range map[string]int{"monthly": 12, "daily": 360} {
		history, _ := regularRun(200, numbers)
		b.Run(name, func(b *testing.B) {
			for range b.N {
				if _, err := LookUp("v.3-7, v.8 no.1-4, 7/8", history, Query{Volume: 8, Number: 7}); err != nil {
					b.Fatal(err)
				}
			}
		})
	}
}

func BenchmarkLookUpDate(b *testing.B) {
	for name, numbers := range map[string]int{"monthly": 12, "daily": 360} {
		history, _ := regularRun(200, numbers)
		history.Periods[0].Dates = &Schedule{Date{1800, 1, 0}, []int{1}}
		if name == "daily" {
			history.Periods[0].Dates.First.Day = 1
		}
		b.Run(name, func(b *testing.B) {
			for range b.N {
				if _, err := LookUpDate("v.3-7, v.8 no.1-4, 7/8", history, Date{1807, 7, 0}); err != nil {
					b.Fatal(err)
				}
			}
		})
	}
}
