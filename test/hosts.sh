#!/bin/sh
# Builds the library for Go, and runs the Go tests. It runs in the package's folder.
set -eu

stet build holdings.stet --lib c -o go/native
cd go
go vet ./...
GOEXPERIMENT=cgocheck2 go test -count=1 ./...
