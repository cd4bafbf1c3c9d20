// Catalog is a small caller of the holdings package. A JSON file stands in for its database.
package main

import (
	"errors"
	"fmt"
	"io"
	"os"
	"slices"
	"strconv"
	"strings"

	"holdings"
)

var errUsage = errors.New(`usage: catalog RECORD.json has VOLUME [suppl] NUMBER
       catalog RECORD.json dated YEAR[-MONTH[-DAY]]
       catalog RECORD.json list
       catalog RECORD.json summarize SHELF.json [joined] [with-dates]`)

// record is what the catalog keeps about one magazine.
type record struct {
	Title     string
	Statement string
	History   holdings.History
}

func main() {
	if err := run(os.Args[1:], os.Stdout); err != nil {
		fmt.Fprintln(os.Stderr, err)
		os.Exit(1)
	}
}

func run(args []string, out io.Writer) error {
	if len(args) < 2 {
		return errUsage
	}
	magazine, err := load[record](args[0])
	if err != nil {
		return err
	}

	switch command, rest := args[1], args[2:]; {
	case command == "has" && len(rest) == 2:
		return magazine.has(rest[0], rest[1], false, out)
	case command == "has" && len(rest) == 3 && rest[1] == "suppl":
		return magazine.has(rest[0], rest[2], true, out)
	case command == "dated" && len(rest) == 1:
		return magazine.dated(rest[0], out)
	case command == "list" && len(rest) == 0:
		return magazine.list(out)
	case command == "summarize" && len(rest) >= 1:
		return magazine.summarize(rest[0], rest[1:], out)
	}
	return errUsage
}

func (r record) has(volumeArg, numberArg string, isSupplement bool, out io.Writer) error {
	volume, volumeErr := strconv.Atoi(volumeArg)
	number, numberErr := strconv.Atoi(numberArg)
	if volumeErr != nil || numberErr != nil {
		return errUsage
	}

	query := holdings.Query{Volume: volume, Number: number, IsSupplement: isSupplement}
	answer, err := holdings.LookUp(r.Statement, r.History, query)
	if err != nil {
		return err
	}

	switch answer.Status {
	case holdings.Held:
		_, err = fmt.Fprintf(out, "Yes, we have %s, %s.\n", r.Title, answer.Issue)
	case holdings.Missing:
		_, err = fmt.Fprintf(out, "No, we don't have %s, %s.\n", r.Title, answer.Issue)
	case holdings.NotPublished:
		_, err = fmt.Fprintf(out, "%s hasn't published that issue.\n", r.Title)
	}
	return err
}

func (r record) dated(dateArg string, out io.Writer) error {
	date, err := parseDate(dateArg)
	if err != nil {
		return err
	}
	answer, err := holdings.LookUpDate(r.Statement, r.History, date)
	if err != nil {
		return err
	}

	var reply strings.Builder
	for _, found := range answer.Found {
		verdict := "No, we don't have"
		if found.IsHeld {
			verdict = "Yes, we have"
		}
		fmt.Fprintf(&reply, "%s %s, %s (%s).\n", verdict, r.Title, found.Issue, found.Date)
	}
	if len(answer.Found) == 0 {
		fmt.Fprintf(&reply, "We know of no issue of %s dated %s.\n", r.Title, date)
	}
	if answer.Undated == 1 {
		reply.WriteString("1 issue has no date, and may be from then.\n")
	} else if answer.Undated > 1 {
		fmt.Fprintf(&reply, "%d issues have no date, and may be from then.\n", answer.Undated)
	}
	_, err = io.WriteString(out, reply.String())
	return err
}

// parseDate reads "1997", "1997-03" or "1997-03-10".
func parseDate(text string) (holdings.Date, error) {
	var numbers [3]int
	parts := strings.Split(text, "-")
	for i, part := range parts {
		number, err := strconv.Atoi(part)
		if err != nil || i >= len(numbers) {
			return holdings.Date{}, errUsage
		}
		numbers[i] = number
	}

	// The library would take a 0 to mean the whole year, or the whole month.
	if slices.Contains(numbers[1:len(parts)], 0) {
		return holdings.Date{}, fmt.Errorf("%w: %s has a month or a day of 0", holdings.ErrBadDate, text)
	}
	return holdings.Date{Year: numbers[0], Month: numbers[1], Day: numbers[2]}, nil
}

func (r record) list(out io.Writer) error {
	issues, err := holdings.Expand(r.Statement, r.History)
	if err != nil {
		return err
	}
	for _, issue := range issues {
		if _, err := fmt.Fprintln(out, issue); err != nil {
			return err
		}
	}
	return nil
}

type summarizer func([]holdings.Issue, holdings.History) (holdings.Summary, error)

// summarizerFor reads the words after the shelf's path, which may be in either order.
func summarizerFor(options []string) (summarizer, error) {
	isJoined, withDates := slices.Contains(options, "joined"), slices.Contains(options, "with-dates")
	switch {
	case len(options) == 0:
		return holdings.Summarize, nil
	case len(options) == 1 && withDates:
		return holdings.SummarizeWithDates, nil
	case len(options) == 1 && isJoined:
		return holdings.SummarizeJoined, nil
	case len(options) == 2 && isJoined && withDates:
		return holdings.SummarizeJoinedWithDates, nil
	}
	return nil, errUsage
}

func (r record) summarize(shelfPath string, options []string, out io.Writer) error {
	summarize, err := summarizerFor(options)
	if err != nil {
		return err
	}
	shelf, err := load[[]holdings.Issue](shelfPath)
	if err != nil {
		return err
	}
	summary, err := summarize(shelf, r.History)
	if err != nil {
		return err
	}
	_, err = fmt.Fprintf(out, "%s\n%s\n", summary.Statement, summary.Sentence)
	return err
}
