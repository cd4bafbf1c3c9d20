package main

import (
	"encoding/json"
	"errors"
	"fmt"
	"io"
	"maps"
	"os"
	"path/filepath"
	"regexp"
	"strings"
	"testing"

	"holdings"
)

const (
	gazette      = "../../samples/gazette.json"
	datedGazette = "../../samples/gazette-dated.json"
)

func catalog(path, command string) (string, error) {
	var out strings.Builder
	err := run(append([]string{path}, strings.Fields(command)...), &out)
	return out.String(), err
}

// write saves the contents in a new file, and returns its path.
func write(t *testing.T, contents string) string {
	t.Helper()
	path := filepath.Join(t.TempDir(), "file.json")
	if err := os.WriteFile(path, []byte(contents), 0o600); err != nil {
		t.Fatal(err)
	}
	return path
}

func wantRefusal(t *testing.T, args []string, want string) {
	t.Helper()
	var out strings.Builder
	if err := run(args, &out); err == nil || err.Error() != want || out.Len() != 0 {
		t.Errorf("got %q, %v, want %s", out.String(), err, want)
	}
}

func TestCommands(t *testing.T) {
	for command, want := range map[string]string{
		"has 8 10":      "Yes, we have The Allotment Gazette, v.8 no.9/10.\n",
		"has 5 suppl 1": "Yes, we have The Allotment Gazette, v.5 suppl.1.\n",
		"has 8 5":       "No, we don't have The Allotment Gazette, v.8 no.5.\n",
		"has 8 6":       "The Allotment Gazette hasn't published that issue.\n",
		"summarize ../../samples/shelf.json": "v.7, v.8 no.1-2, 9/10\n" +
			"The library is missing all of volumes 1 to 6; and numbers 3 to 5, 7, 8, 11 and 12 of volume 8.\n",
	} {
		if got, err := catalog(gazette, command); got != want || err != nil {
			t.Errorf("%s: got %q, %v, want %q", command, got, err, want)
		}
	}
}

func TestARecordWithAVolumeThatIsStillComingOut(t *testing.T) {
	got, err := catalog("../../samples/bulletin.json", "summarize ../../samples/bulletin-shelf.json")
	if got != "v.1, v.2 no.1-2\nThe library has every issue that was published.\n" || err != nil {
		t.Errorf("got %q, %v", got, err)
	}
}

func TestARecordWithDates(t *testing.T) {
	const undated = "1 issue has no date, and may be from then.\n"
	const sentence = "The library is missing all of volumes 1 to 6; and numbers 3 to 5, 7, 8, 11 and 12 of volume 8.\n"
	for command, want := range map[string]string{
		"dated 1997-03":    "Yes, we have The Allotment Gazette, v.8 no.3 (March 1997).\n" + undated,
		"dated 1997-10-15": "Yes, we have The Allotment Gazette, v.8 no.9/10 (September 1997 to October 1997).\n" + undated,
		"dated 1992-2": "No, we don't have The Allotment Gazette, v.2 suppl.1 (14 February 1992).\n" +
			"Yes, we have The Allotment Gazette, v.3 no.1 (January 1992 to March 1992).\n" + undated,
		"dated 1997-06":                      "We know of no issue of The Allotment Gazette dated June 1997.\n" + undated,
		"dated 1950":                         "We know of no issue of The Allotment Gazette dated 1950.\n" + undated,
		"has 8 10":                           "Yes, we have The Allotment Gazette, v.8 no.9/10.\n",
		"summarize ../../samples/shelf.json": "v.7, v.8 no.1-2, 9/10\n" + sentence,
		"summarize ../../samples/shelf.json with-dates": "v.7(1996), v.8 no.1(1997:Jan.)-2(1997:Feb.), 9/10(1997:Sep./Oct.)\n" + sentence,
	} {
		if got, err := catalog(datedGazette, command); got != want || err != nil {
			t.Errorf("%s: got %q, %v, want %q", command, got, err, want)
		}
	}
}

func TestJoinedStatements(t *testing.T) {
	const sentence = "The library is missing all of volumes 1 to 6; and numbers 3 to 5, 7, 8, 11 and 12 of volume 8.\n"
	for options, want := range map[string]string{
		"joined":            "v.7-v.8 no.2, 9/10\n",
		"joined with-dates": "v.7(1996)-v.8 no.2(1997:Feb.), 9/10(1997:Sep./Oct.)\n",
		"with-dates joined": "v.7(1996)-v.8 no.2(1997:Feb.), 9/10(1997:Sep./Oct.)\n",
	} {
		got, err := catalog(datedGazette, "summarize ../../samples/shelf.json "+options)
		if got != want+sentence || err != nil {
			t.Errorf("%s: got %q, %v, want %q", options, got, err, want+sentence)
		}
	}
}

func TestAskingByDateOfARecordWithNone(t *testing.T) {
	const want = "We know of no issue of The Allotment Gazette dated March 1997.\n" +
		"39 issues have no date, and may be from then.\n"
	if got, err := catalog(gazette, "dated 1997-03"); got != want || err != nil {
		t.Errorf("got %q, %v", got, err)
	}
}

func TestImpossibleDates(t *testing.T) {
	for _, date := range []string{"97", "0", "1997-13", "1997-02-29", "1997-00", "1997-03-0", "1997-0-5"} {
		if got, err := catalog(datedGazette, "dated "+date); !errors.Is(err, holdings.ErrBadDate) || got != "" {
			t.Errorf("%s: got %q, %v", date, got, err)
		}
	}
}

func TestList(t *testing.T) {
	got, err := catalog(gazette, "list")
	lines := strings.Split(strings.TrimSuffix(got, "\n"), "\n")
	if err != nil || len(lines) != 26 || lines[0] != "v.3 no.1" || lines[25] != "v.8 no.9/10" {
		t.Errorf("got %q, %v", got, err)
	}
}

func TestUsage(t *testing.T) {
	for _, command := range []string{
		"", "has 8", "has 8 nine", "has 8 no 1", "list all", "lend",
		"dated", "dated March", "dated 1997-", "dated 1997-3-1-1", "summarize shelf.json dates",
		"summarize", "summarize shelf.json joined dates", "summarize shelf.json joined joined",
	} {
		if _, err := catalog(gazette, command); err != errUsage {
			t.Errorf("%q: got %v", command, err)
		}
	}
}

func TestBadRecords(t *testing.T) {
	_, err := catalog(write(t, `{"Statement": "v.1", "History": {}}`), "list")
	if !errors.Is(err, holdings.ErrNotPublished) {
		t.Errorf("got %v", err)
	}
	_, err = catalog(write(t, `{"History": {"Skipped": []}}`), "list")
	if err == nil || !strings.Contains(err.Error(), "Skipped") {
		t.Errorf("got %v", err)
	}
}

// If only the first list were read, the statement would leave out the issues in the second.
func TestTwoShelfListsInOneFile(t *testing.T) {
	path := write(t, `[{"Volume": 1, "First": 1, "Last": 1}] [{"Volume": 2, "First": 1, "Last": 1}]`)
	wantRefusal(t, []string{gazette, "summarize", path}, path+": there's more after the JSON value")
}

// If only the second list were read, no.2 would be reported as missing.
func TestTwoListsOfUnpublishedNumbers(t *testing.T) {
	path := write(t, `{"Statement": "v.1 no.1", "History": {
		"Periods": [{"FirstVolume": 1, "LastVolume": 2, "NumbersPerVolume": 4}],
		"Unpublished": [{"Volume": 1, "First": 2, "Last": 2}],
		"Unpublished": [{"Volume": 2, "First": 3, "Last": 3}]}}`)
	wantRefusal(t, []string{path, "has", "1", "2"}, path+`: field "Unpublished" is given twice`)
}

// Whichever field is repeated, and in whatever case, one of its values would be lost.
func TestNoFieldCanBeGivenTwice(t *testing.T) {
	const shelf = "../../samples/shelf.json"
	for _, sample := range []string{gazette, datedGazette, shelf} {
		data, err := os.ReadFile(sample)
		if err != nil {
			t.Fatal(err)
		}
		text := string(data)
		for _, field := range regexp.MustCompile(`"(\w+)":`).FindAllStringSubmatchIndex(text, -1) {
			name := text[field[2]:field[3]]
			escaped := fmt.Sprintf(`\u%04x%s`, name[0], name[1:])
			for _, spelling := range []string{name, strings.ToLower(name), strings.ToUpper(name), escaped} {
				path := write(t, text[:field[0]]+`"`+spelling+`": null, `+text[field[0]:])
				args := []string{path, "summarize", shelf}
				if sample == shelf {
					args = []string{gazette, "summarize", path}
				}
				wantRefusal(t, args, fmt.Sprintf("%s: field %q is given twice", path, name))
			}
		}
	}
}

// Of the fields that are left out, it's the first in the Go type, wherever it would be in the file.
func TestWhichOfSeveralFaultsIsReported(t *testing.T) {
	const halfFilled = `{"SpecialDates": [null], "Unpublished": [{"Last": null}, {}]}`
	for _, test := range []struct{ record, fault string }{
		{`{"Title": "", "Title": "", "Owner": ""} 0`, `json: unknown field "Owner"`},
		{`{"Title": "", "Title": ""} 0`, "there's more after the JSON value"},
		{`{"History": ` + halfFilled + `, "history": {}}`, `field "history" is given twice`},
		{`{"History": ` + halfFilled + `}`, `field "Statement" is left out or null`},
		{`{"Statement": "", "History": ` + halfFilled + `}`, `field "History.Unpublished[0].Volume" is left out or null`},
	} {
		path := write(t, test.record)
		wantRefusal(t, []string{path, "list"}, path+": "+test.fault)
	}
}

func TestHalfFilledRecords(t *testing.T) {
	const period = `{"LastVolume": 2, "NumbersPerVolume": 4}`
	const special = `{"Volume": 8, "Last": 10}`
	for _, test := range []struct{ record, field string }{
		{`null`, "Statement"},
		{`{"Statement": ""}`, "History"},
		{`{"Statement": null, "History": {}}`, "Statement"},
		{`{"Statement": "", "History": {"Periods": [` + period + `]}}`, "History.Periods[0].FirstVolume"},
		{`{"Statement": "", "History": {"SpecialIssues": [` + special + `]}}`, "History.SpecialIssues[0].First"},
		{`{"Statement": "", "History": {"Unpublished": [null]}}`, "History.Unpublished[0].Volume"},
	} {
		path := write(t, test.record)
		want := fmt.Sprintf("%s: field %q is left out or null", path, test.field)
		for _, command := range []string{"has 8 3", "dated 1997", "list", "summarize " + write(t, "[]")} {
			wantRefusal(t, append([]string{path}, strings.Fields(command)...), want)
		}
	}
}

func TestHalfFilledShelves(t *testing.T) {
	for shelf, want := range map[string]string{
		`null`:                      "the whole file is null",
		`[null]`:                    `field "[0].Volume" is left out or null`,
		`[{"First": 1, "Last": 1}]`: `field "[0].Volume" is left out or null`,
	} {
		path := write(t, shelf)
		wantRefusal(t, []string{gazette, "summarize", path}, path+": "+want)
	}
}

func TestEmptyAndZeroAreNotLeftOut(t *testing.T) {
	record := write(t, `{"Statement": "", "history": {
		"Periods": [{"FirstVolume": 0, "LASTVOLUME": 0, "NumbersPerVolume": 4}]}}`)
	got, err := catalog(record, "summarize "+write(t, "[]"))
	if got != "\nThe library is missing all of volume 0.\n" || err != nil {
		t.Errorf("got %q, %v", got, err)
	}
}

func TestAnEmptyHistoryHasNoIssues(t *testing.T) {
	record := write(t, `{"Title": "T", "Statement": "", "History": {}}`)
	for command, want := range map[string]string{
		"has 1 1":                     "T hasn't published that issue.\n",
		"summarize " + write(t, "[]"): "\nThe library has every issue that was published.\n",
	} {
		if got, err := catalog(record, command); got != want || err != nil {
			t.Errorf("%s: got %q, %v, want %q", command, got, err, want)
		}
	}
}

func TestANullThatIsStillComingOutIsVolumeZero(t *testing.T) {
	record := write(t, `{"Statement": "", "History": {
		"Periods": [{"FirstVolume": 1, "LastVolume": 2, "NumbersPerVolume": 4}],
		"StillComingOut": [null]}}`)
	wantRefusal(t, []string{record, "has", "1", "1"},
		"bad history: the history lists v.0 as still coming out, but has no issue of it")
}

// eachField calls visit with each field inside a JSON value, its path, and the object that has it.
func eachField(value any, path string, visit func(object map[string]any, name, path string)) {
	switch value := value.(type) {
	case []any:
		for i, item := range value {
			eachField(item, fmt.Sprintf("%s[%d]", path, i), visit)
		}
	case map[string]any:
		for name, field := range maps.Clone(value) {
			inner := strings.TrimPrefix(path+"."+name, ".")
			visit(value, name, inner)
			eachField(field, inner, visit)
		}
	}
}

// Wherever it is in a file, a field is either needed, and named if it isn't there, or optional.
func TestEachFieldLeftOutOrNull(t *testing.T) {
	const shelf = "../../samples/shelf.json"
	needed := regexp.MustCompile(
		`^(Statement|History)$|\.(FirstVolume|LastVolume|NumbersPerVolume|Issue)$|(\]|\.Issue)\.(Volume|First|Last)$`)

	for _, sample := range []string{gazette, datedGazette, "../../samples/bulletin.json", shelf} {
		data, err := os.ReadFile(sample)
		if err != nil {
			t.Fatal(err)
		}
		var file any
		if err := json.Unmarshal(data, &file); err != nil {
			t.Fatal(err)
		}

		check := func(field string) {
			changed, err := json.Marshal(file)
			if err != nil {
				t.Fatal(err)
			}
			path := write(t, string(changed))
			args := []string{path, "list"}
			if sample == shelf {
				args = []string{gazette, "summarize", path}
			}

			if needed.MatchString(field) {
				wantRefusal(t, args, fmt.Sprintf("%s: field %q is left out or null", path, field))
			} else if err := run(args, io.Discard); err != nil && strings.HasPrefix(err.Error(), path) {
				// The library may still refuse what's left, but the file itself is fine.
				t.Errorf("%s without %s: got %v", sample, field, err)
			}
		}

		eachField(file, "", func(object map[string]any, name, field string) {
			kept := object[name]
			object[name] = nil
			check(field)
			delete(object, name)
			check(field)
			object[name] = kept
		})
	}
}
