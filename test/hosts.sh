#!/bin/sh
# Releases the Go package, and runs its caller's tests and README.md's example.
set -e

# A plain build would replace the release in dist/go with one that calls every claim not proved.
stet release --no-tests --lib go embargo.stet -o dist/go
cd hosts/go

docs=$(go doc -all stet/embargo)
echo "$docs" | grep 'Claims proved' >/dev/null

# The lines are joined, since the words can wrap. Stet's own remark on copying isn't about a claim.
prose=$(echo "$docs" | tr -s ' \t\n' ' ' | sed 's/to and from Go is tested, but not proved//')
if echo "$prose" | grep -o 'not proved.\{0,200\}'; then exit 1; fi

# README.md shows the example, and what it prints.
readme_block() { sed -n "/^\`\`\`$1\$/,/^\`\`\`\$/p" ../../README.md | sed '1d;$d'; }
[ "$(readme_block go)" = "$(cat example/main.go)" ] || { echo "README.md's example differs"; exit 1; }
[ "$(readme_block text)" = "$(go run ./example)" ] || { echo "README.md's output differs"; exit 1; }

go vet ./...
go test -count=1 .
go test -count=1 -race -short .
