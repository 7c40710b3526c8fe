// The places, reports and timers that the tests share. newsroom_test.go has their fake site.

package main

import (
	"fmt"
	"testing"
	"time"

	"stet/embargo"
)

const year = 365 * day

var (
	twoTitles = []string{"ocean", "travel"}
	sixTitles = []string{"ocean", "travel", "weekend", "science", "family", "photo"}
)

// These are the places of the demo's feature in twoTitles.
var (
	ocean, travel = edition("reef", "ocean"), edition("reef", "travel")
	front         = teaser("reef", "ocean")
	featurePlaces = []embargo.Place{ocean, travel, front}
)

// These are what its editions show before and after the agency's picture lapses.
const (
	original = "publish r7 + reef-agency.jpg"
	fallback = "replace with r7 + reef-freelance.jpg"
)

// originalIn is original, for an edition of any story that reportFeature has reported.
func originalIn(place embargo.Place) string { return "publish r7 + " + place.Story + "-agency.jpg" }

func check(t *testing.T, err error) {
	t.Helper()
	if err != nil {
		t.Fatal(err)
	}
}

func schedule(place embargo.Place, window embargo.Window) Report {
	return func(s *embargo.Scheduler) error { return s.Schedule(place, window) }
}

func unschedule(place embargo.Place) Report {
	return func(s *embargo.Scheduler) error { return s.Unschedule(place) }
}

func approve(place embargo.Place, revision string) Report {
	return func(s *embargo.Scheduler) error { return s.Approve(place, revision) }
}

func revokeApproval(place embargo.Place, revision string) Report {
	return func(s *embargo.Scheduler) error { return s.RevokeApproval(place, revision) }
}

var forEver = embargo.License{Titles: sixTitles}

func licenseFor(titles []string, start, length time.Duration) embargo.License {
	from, until := launch.Add(start), launch.Add(start+length)
	return embargo.License{Titles: titles, Window: embargo.Window{From: &from, Until: &until}}
}

func storyID(index int) string { return fmt.Sprint("story", index) }

// reportFeatures reports the demo's feature in six titles, for each of this many stories.
func reportFeatures(t *testing.T, s *embargo.Scheduler, stories int) {
	t.Helper()
	for index := range stories {
		check(t, reportFeature(s, storyID(index), sixTitles))
	}
}

// reportPictured approves a story with these slots in six titles.
func reportPictured(t *testing.T, s *embargo.Scheduler, story string, slots ...embargo.Slot) {
	check(t, s.AddStory(story))
	check(t, s.AddRevision(story, embargo.Revision{ID: "r1", Slots: slots}))
	for _, title := range sixTitles {
		check(t, s.Schedule(edition(story, title), embargo.Window{}))
		check(t, s.Approve(edition(story, title), "r1"))
	}
}

// skipIfShort keeps a large test out of the run under the race detector, which passes -short.
func skipIfShort(t *testing.T) {
	t.Helper()
	if testing.Short() {
		t.Skip("too slow under the race detector")
	}
}

func fastest(tries int, work func()) time.Duration {
	best := year
	for range tries {
		start := time.Now()
		work()
		best = min(best, time.Since(start))
	}
	return best
}
