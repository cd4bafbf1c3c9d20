package main

import (
	"bytes"
	"encoding/json"
	"errors"
	"fmt"
	"io"
	"os"
	"reflect"
	"slices"
	"strings"

	"holdings"
)

// needed has the fields that a file has to give, wherever it has one of these types. Without one,
// encoding/json would make up a 0, an empty statement or an empty history.
var needed = map[reflect.Type][]string{
	reflect.TypeFor[record]():              {"Statement", "History"},
	reflect.TypeFor[holdings.Period]():     {"FirstVolume", "LastVolume", "NumbersPerVolume"},
	reflect.TypeFor[holdings.Issue]():      {"Volume", "First", "Last"},
	reflect.TypeFor[holdings.Numbers]():    {"Volume", "First", "Last"},
	reflect.TypeFor[holdings.DatedIssue](): {"Issue"},
}

// load reads a JSON file as a T. It refuses a field that's unknown, repeated, or needed and not
// given, since any of those would silently change the history or the shelf.
func load[T any](path string) (T, error) {
	var value T
	data, err := os.ReadFile(path)
	if err != nil {
		return value, err
	}
	if err := decode(data, &value); err != nil {
		return value, fmt.Errorf("%s: %w", path, err)
	}
	return value, nil
}

func decode[T any](data []byte, value *T) error {
	decoder := json.NewDecoder(bytes.NewReader(data))
	decoder.DisallowUnknownFields()
	if err := decoder.Decode(value); err != nil {
		return err
	}
	if _, err := decoder.Token(); err != io.EOF {
		return errors.New("there's more after the JSON value")
	}

	// The value doesn't show which fields were repeated or left out, so that takes a second reading.
	file, err := inspect(json.NewDecoder(bytes.NewReader(data)), reflect.TypeFor[T]())
	switch {
	case err != nil:
		return err
	case file.lacks != "":
		return fmt.Errorf("field %q is left out or null", strings.TrimPrefix(file.lacks, "."))
	case !file.isGiven:
		return errors.New("the whole file is null")
	}
	return nil
}

// A finding says how much of one value a file gives.
type finding struct {
	// Whether the value is there, and isn't null.
	isGiven bool
	// The path to the first needed field that it lacks, such as ".Periods[0].FirstVolume", if any.
	lacks string
}

// inspect reads one JSON value, which is known to decode as the target, and fails if an object in it
// has a field twice.
func inspect(decoder *json.Decoder, target reflect.Type) (finding, error) {
	if target.Kind() == reflect.Pointer {
		target = target.Elem()
	}
	opening, err := decoder.Token()
	if err != nil {
		return finding{}, err
	}

	var lacks string
	switch opening {
	case json.Delim('{'):
		lacks, err = inspectFields(decoder, target)
	case json.Delim('['):
		lacks, err = inspectItems(decoder, target.Elem())
	case nil:
		if names := needed[target]; len(names) > 0 {
			lacks = "." + names[0]
		}
	}
	return finding{isGiven: opening != nil, lacks: lacks}, err
}

// inspectItems reads the rest of a list, and returns what it lacks.
func inspectItems(decoder *json.Decoder, target reflect.Type) (lacks string, err error) {
	for i := 0; decoder.More(); i++ {
		item, err := inspect(decoder, target)
		if err != nil {
			return "", err
		}
		if lacks == "" && item.lacks != "" {
			lacks = fmt.Sprintf("[%d]%s", i, item.lacks)
		}
	}
	_, err = decoder.Token()
	return lacks, err
}

// inspectFields reads the rest of an object, and returns what it lacks.
func inspectFields(decoder *json.Decoder, target reflect.Type) (lacks string, err error) {
	isSeen := make([]bool, target.NumField())
	findings := make([]finding, target.NumField())
	for decoder.More() {
		key, err := decoder.Token()
		if err != nil {
			return "", err
		}
		field, err := fieldNamed(key.(string), target)
		if err != nil {
			return "", err
		}
		i := field.Index[0]
		if isSeen[i] {
			return "", fmt.Errorf("field %q is given twice", key)
		}
		isSeen[i] = true
		if findings[i], err = inspect(decoder, field.Type); err != nil {
			return "", err
		}
	}
	_, err = decoder.Token()
	return firstLack(findings, target), err
}

// fieldNamed ignores the case of the name, as encoding/json does.
func fieldNamed(name string, target reflect.Type) (reflect.StructField, error) {
	for i := range target.NumField() {
		if field := target.Field(i); strings.EqualFold(field.Name, name) {
			return field, nil
		}
	}
	return reflect.StructField{}, fmt.Errorf("field %q is unknown", name)
}

// firstLack takes a finding for each of the target's fields, and goes by their order, not the file's.
func firstLack(findings []finding, target reflect.Type) string {
	for i, found := range findings {
		switch {
		case !found.isGiven && slices.Contains(needed[target], target.Field(i).Name):
			return "." + target.Field(i).Name
		case found.lacks != "":
			return "." + target.Field(i).Name + found.lacks
		}
	}
	return ""
}
