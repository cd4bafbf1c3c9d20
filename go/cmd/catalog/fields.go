package main

import (
	"encoding/json"
	"errors"
	"fmt"
	"reflect"
	"strings"
)

// These types have a pointer for each field that a file has to give. Without one, encoding/json
// would make up a 0, an empty statement or an empty history.
type (
	recordFields struct {
		Statement *string
		History   *struct {
			Periods       []struct{ FirstVolume, LastVolume, NumbersPerVolume *int }
			SpecialIssues []numberFields
			Unpublished   []numberFields
			SpecialDates  []struct{ Issue *numberFields }
		}
	}
	shelfFields  *[]numberFields
	numberFields struct{ Volume, First, Last *int }
)

// checkFieldsGiven fails if the JSON leaves any of the pointers in Fields nil.
func checkFieldsGiven[Fields any](data []byte) error {
	var fields Fields
	if err := json.Unmarshal(data, &fields); err != nil {
		return err
	}
	if path, found := findNil(reflect.ValueOf(fields)); found {
		if path == "" {
			return errors.New("the whole file is null")
		}
		return fmt.Errorf("field %q is left out or null", strings.TrimPrefix(path, "."))
	}
	return nil
}

// findNil returns the path to the first nil pointer in a value, such as ".History.Periods[0].FirstVolume".
func findNil(value reflect.Value) (path string, found bool) {
	switch value.Kind() {
	case reflect.Pointer:
		if value.IsNil() {
			return "", true
		}
		return findNil(value.Elem())
	case reflect.Struct:
		for i := range value.NumField() {
			if rest, found := findNil(value.Field(i)); found {
				return "." + value.Type().Field(i).Name + rest, true
			}
		}
	case reflect.Slice:
		for i := range value.Len() {
			if rest, found := findNil(value.Index(i)); found {
				return fmt.Sprintf("[%d]%s", i, rest), true
			}
		}
	}
	return "", false
}
