package main

import (
	"fmt"
	"slices"
	"testing"
	"time"

	"stet/embargo"
)

// confirmAll polls at launch, and confirms every instruction.
func confirmAll(t *testing.T, s *embargo.Scheduler) []embargo.Instruction {
	instructions, err := s.Poll(launch)
	check(t, err)
	for _, instruction := range instructions {
		check(t, s.Confirm(instruction, launch))
	}
	return instructions
}

func TestATitleDropsOutOfThirtyThousandStoriesAndComesBack(t *testing.T) {
	if testing.Short() {
		t.Skip("too slow under the race detector")
	}

	s := newNewsroom(t).Scheduler
	var places []embargo.Place
	for index := range 30_000 {
		story := fmt.Sprint("story", index)
		reportPictured(t, s, story)
		places = append(places, edition(story, "travel"))
	}
	confirmAll(t, s)

	reportEach := func(limit time.Duration, report func(embargo.Place) error) time.Duration {
		t.Helper()
		start := time.Now()
		for done, place := range places {
			check(t, report(place))
			if time.Since(start) > limit {
				t.Fatalf("only %d reports were made in %v", done, limit)
			}
		}
		t.Logf("the reports took %v", time.Since(start))
		return time.Since(start)
	}
	expectEach := func(number int, action string) {
		t.Helper()
		if !slices.EqualFunc(confirmAll(t, s), places, func(given embargo.Instruction, place embargo.Place) bool {
			return given.Place == place && int(given.Number) == number && describe(given.Action) == action
		}) {
			t.Fatalf("the places weren't each told to %s, in order", action)
		}
	}

	// Changing their dates is the yardstick, so that this holds on a slow machine too.
	setDates := func(place embargo.Place) error { return s.Schedule(place, embargo.Window{}) }
	limit := 20*reportEach(year, setDates) + 2*time.Second

	reportEach(limit, s.Unschedule)
	expectEach(1, "withdraw")
	slices.Reverse(places)
	reportEach(limit, setDates)
	reportEach(limit, func(place embargo.Place) error { return s.Approve(place, "r1") })
	expectEach(2, "publish r1")
}
