#!/bin/sh
# Builds the library for Go, and runs the Go tests against it.
set -e

stet build curriculum.stet --lib c -o go/lib
cd go
go vet ./...
go test -count=1 ./...
