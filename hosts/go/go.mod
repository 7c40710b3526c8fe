module newsroom

go 1.24

require stet/embargo v0.0.0

replace stet/embargo => ../../dist/go
