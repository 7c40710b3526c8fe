#!/bin/sh
# Builds the Go package, and runs its caller's tests.
set -e

stet build --lib go embargo.stet -o dist/go
cd hosts/go
go vet .
go test -count=1 .
go test -count=1 -race -short .
