package main

import (
	"slices"
	"testing"
	"time"

	"stet/embargo"
)

// confirmAll polls at launch, and confirms every instruction.
func confirmAll(t *testing.T, s *embargo.Scheduler) []embargo.Instruction {
	instructions, err := s.Poll(launch)
	check(t, err)
	for _, instruction := range instructions {
		check(t, s.Confirm(instruction, launch))
	}
	return instructions
}

func TestATitleDropsOutOfThirtyThousandStoriesAndComesBack(t *testing.T) {
	skipIfShort(t)

	s := newNewsroom(t).Scheduler
	var places []embargo.Place
	for index := range 30_000 {
		story := storyID(index)
		reportPictured(t, s, story)
		places = append(places, edition(story, "travel"))
	}
	confirmAll(t, s)

	reportEach := func(limit time.Duration, report func(embargo.Place) error) time.Duration {
		t.Helper()
		start := time.Now()
		for done, place := range places {
			check(t, report(place))
			if time.Since(start) > limit {
				t.Fatalf("only %d reports were made in %v", done, limit)
			}
		}
		t.Logf("the reports took %v", time.Since(start))
		return time.Since(start)
	}
	expectEach := func(number int, action string) {
		t.Helper()
		if !slices.EqualFunc(confirmAll(t, s), places, func(given embargo.Instruction, place embargo.Place) bool {
			return given.Place == place && int(given.Number) == number && describe(given.Action) == action
		}) {
			t.Fatalf("the places weren't each told to %s, in order", action)
		}
	}

	// Changing their dates is the yardstick, so that this holds on a slow machine too.
	setDates := func(place embargo.Place) error { return s.Schedule(place, embargo.Window{}) }
	limit := 20*reportEach(year, setDates) + 2*time.Second

	reportEach(limit, s.Unschedule)
	expectEach(1, "withdraw")
	slices.Reverse(places)
	reportEach(limit, setDates)
	reportEach(limit, func(place embargo.Place) error { return s.Approve(place, "r1") })
	expectEach(2, "publish r1")
}

func TestNoReportSlowsDownAsStoriesAreAdded(t *testing.T) {
	skipIfShort(t)

	const timed = 2000
	few, many := newNewsroom(t).Scheduler, newNewsroom(t).Scheduler
	reportFeatures(t, few, timed)
	reportFeatures(t, many, 30_000)

	for kind := range everyKindOfReport("") {
		timeIn := func(s *embargo.Scheduler) time.Duration {
			return fastest(1, func() {
				for index := range timed {
					check(t, everyKindOfReport(storyID(index))[kind](s))
				}
			})
		}
		if small, large := timeIn(few), timeIn(many); large > 5*small+time.Second {
			t.Errorf("report %d took %v among few stories, and %v among many", kind, small, large)
		}
	}
}

// everyKindOfReport gives reports that a feature accepts in this order.
func everyKindOfReport(story string) []Report {
	first, itsTeaser := edition(story, "ocean"), teaser(story, "ocean")
	return []Report{
		unschedule(itsTeaser),
		schedule(itsTeaser, embargo.Window{}),
		unschedule(first),
		schedule(first, embargo.Window{}),
		schedule(first, embargo.Window{Until: &launch}),
		schedule(edition(story, "food"), embargo.Window{}),
		schedule(teaser(story, "food"), embargo.Window{}),
		approve(first, "r7"),
		func(s *embargo.Scheduler) error { return s.RevokeApproval(first, "r7") },
		func(s *embargo.Scheduler) error { return s.AddStory(story + " sequel") },
		func(s *embargo.Scheduler) error { return s.AddRevision(story, embargo.Revision{ID: "r8"}) },
		func(s *embargo.Scheduler) error { return s.SetEmbargo(story, "court", launch) },
		func(s *embargo.Scheduler) error { return s.SetExclusive(story, nil) },
		func(s *embargo.Scheduler) error { return s.SetLicense("house.jpg", story, forEver) },
		func(s *embargo.Scheduler) error { return s.RevokeLicense("house.jpg", story) },
	}
}
