package holdings

import (
	"encoding/json"
	"reflect"
	"testing"
	"time"
)

// A quarterly from 1990 that went weekly in v.8. Its v.5 has two supplements, and one is undated.
var datedGazette = History{
	Periods: []Period{
		{FirstVolume: 1, LastVolume: 7, NumbersPerVolume: 4, Dates: &Schedule{Date{1990, 1, 0}, []int{3}}},
		{FirstVolume: 8, LastVolume: 8, NumbersPerVolume: 12, Dates: &Schedule{Date{1997, 1, 6}, []int{7}}},
	},
	SpecialIssues: []Issue{Combined(8, 9, 10), Supplement(5, 1), Supplement(5, 2), Number(1, 0)},
	SpecialDates: []DatedIssue{
		{Supplement(5, 1), DateSpan{First: Date{1995, 2, 0}}},
		{Number(1, 0), DateSpan{Date{1989, 11, 20}, Date{1989, 12, 4}}},
	},
}

func TestLookUpDate(t *testing.T) {
	for date, want := range map[Date][]Found{
		{1989, 0, 0}: {{Number(1, 0), DateSpan{Date{1989, 11, 20}, Date{1989, 12, 4}}, false}},
		{1995, 2, 0}: {
			{Supplement(5, 1), DateSpan{Date{1995, 2, 0}, Date{1995, 2, 0}}, true},
			{Number(6, 1), DateSpan{Date{1995, 1, 0}, Date{1995, 3, 0}}, false},
		},
		{1997, 3, 5}:  {{Combined(8, 9, 10), DateSpan{Date{1997, 3, 3}, Date{1997, 3, 10}}, true}},
		{1997, 3, 11}: {},
	} {
		got, err := LookUpDate("v.3-5(1992-1994), v.8 no.9/10(1997:Mar.)", datedGazette, date)
		if err != nil || !reflect.DeepEqual(got, DateAnswer{Found: want, Undated: 1}) {
			t.Errorf("%v: got %v, %v, want %v", date, got, err, want)
		}
	}
}

func TestSummarizeWithDates(t *testing.T) {
	const plain = "v.1-2, v.5 suppl.1-2, v.8 no.1-9/10"
	shelf, err := Expand(plain, datedGazette)
	if err != nil {
		t.Fatal(err)
	}
	want, err := Summarize(shelf, datedGazette)
	if err != nil || want.Statement != plain {
		t.Fatalf("got %v, %v", want, err)
	}

	want.Statement = "v.1(1989/1990)-2(1991), v.5 suppl.1(1995:Feb.)-2, v.8 no.1(1997:Jan.6)-9/10(1997:Mar.3/10)"
	if got, err := SummarizeWithDates(shelf, datedGazette); err != nil || !reflect.DeepEqual(got, want) {
		t.Errorf("got %v, %v, want %v", got, err, want)
	}
}

func TestSummarizeJoined(t *testing.T) {
	const plain = "v.3-7, v.8 no.1-4, 9/10"
	shelf, err := Expand(plain, datedGazette)
	if err != nil {
		t.Fatal(err)
	}
	want, err := Summarize(shelf, datedGazette)
	if err != nil || want.Statement != plain {
		t.Fatalf("got %v, %v", want, err)
	}

	want.Statement = "v.3-v.8 no.4, 9/10"
	if got, err := SummarizeJoined(shelf, datedGazette); err != nil || !reflect.DeepEqual(got, want) {
		t.Errorf("got %v, %v, want %v", got, err, want)
	}

	want.Statement = "v.3(1992)-v.8 no.4(1997:Jan.27), 9/10(1997:Mar.3/10)"
	if got, err := SummarizeJoinedWithDates(shelf, datedGazette); err != nil || !reflect.DeepEqual(got, want) {
		t.Errorf("got %v, %v, want %v", got, err, want)
	}
}

func TestEachRefusalOfADate(t *testing.T) {
	for date, words := range map[Date]string{
		{2000, 13, 0}:        "year 2000 month 13",
		{2000, 0, 5}:         "year 2000 day 5",
		{1<<32 + 2000, 0, 0}: "year 4294969296",
		{}:                   "year 0",
	} {
		_, err := LookUpDate("v.3", datedGazette, date)
		wantError(t, err, ErrBadDate, "bad date: the lookup asks for an impossible date, "+words)
	}

	_, err := LookUpDate("v.3(1993)", datedGazette, Date{Year: 1992})
	wantError(t, err, ErrNotPublished, "not published: the statement has v.3(1993), but the history dates that 1992")

	_, err = LookUpDate("v.3\xff", datedGazette, Date{Year: 1992})
	wantError(t, err, ErrBadStatement, "bad statement: the statement isn't UTF-8")

	for fault, dates := range map[string]Schedule{
		"has a date, but no steps":             {First: Date{1997, 1, 0}},
		"begins on an impossible date, year 0": {Steps: []int{1}},
		"runs past the year 9999":              {Date{1997, 1, 0}, []int{1, 1<<32 + 1}},
	} {
		_, err = Expand("", History{Periods: []Period{{FirstVolume: 1, LastVolume: 1, NumbersPerVolume: 2, Dates: &dates}}})
		wantError(t, err, ErrBadHistory, "bad history: the history has a period v.1-1 that "+fault)
	}
}

// The years are the first and the last, and the ends of two centuries, of which one has a leap day.
func TestADailyAgreesWithGosCalendar(t *testing.T) {
	for _, year := range []int{1000, 1900, 2000, 9999} {
		day := time.Date(year, 1, 1, 0, 0, 0, 0, time.UTC)
		days := day.AddDate(1, 0, -1).YearDay()
		dates := &Schedule{Date{year, 1, 1}, []int{1}}
		history := History{Periods: []Period{{FirstVolume: 1, LastVolume: 1, NumbersPerVolume: days, Dates: dates}}}

		answer, err := LookUpDate("", history, Date{Year: year})
		if err != nil || len(answer.Found) != days {
			t.Fatalf("%d: got %d issues, %v, want %d", year, len(answer.Found), err, days)
		}
		for i, found := range answer.Found {
			if got, want := found.Date.String(), day.AddDate(0, 0, i).Format("2 January 2006"); got != want {
				t.Errorf("%v: got %s, want %s", found.Issue, got, want)
			}
		}
	}
}

func TestAnUndatedHistoryIsStoredWithNoFieldsForDates(t *testing.T) {
	const want = `{"Periods":[{"FirstVolume":1,"LastVolume":7,"NumbersPerVolume":4,"ContinuousFrom":0}],` +
		`"SpecialIssues":null,"Unpublished":null,"StillComingOut":null}`
	if got, err := json.Marshal(History{Periods: gazette.Periods[:1]}); err != nil || string(got) != want {
		t.Errorf("got %s, %v", got, err)
	}
}
