#!/bin/sh
# Releases the Go package, and runs its caller's tests.
set -e

# A plain build would replace the release in dist/go with one that calls every claim not proved.
stet release --no-tests --lib go embargo.stet -o dist/go
cd hosts/go

docs=$(go doc -all stet/embargo)
echo "$docs" | grep 'Claims proved' >/dev/null

# The lines are joined, since the words can wrap. Stet's own remark on copying isn't about a claim.
prose=$(echo "$docs" | tr -s ' \t\n' ' ' | sed 's/to and from Go is tested, but not proved//')
if echo "$prose" | grep -o 'not proved.\{0,200\}'; then exit 1; fi

go vet .
go test -count=1 .
go test -count=1 -race -short .
