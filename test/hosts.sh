#!/bin/sh
# Releases the Go package, and runs its caller's tests.
set -e

# A plain build would replace the release in dist/go with one that calls every claim not proved.
stet release --no-tests --lib go embargo.stet -o dist/go
cd hosts/go

docs=$(go doc -all stet/embargo)
echo "$docs" | grep 'Claims proved' >/dev/null
if echo "$docs" | grep -A 4 'not proved'; then exit 1; fi

go vet .
go test -count=1 .
go test -count=1 -race -short .
