package main

import (
	"errors"
	"math"
	"slices"
	"testing"
	"time"

	"stet/embargo"
)

func TestBadArgumentsAreRefusedAndLoseNothing(t *testing.T) {
	n := newNewsroom(t)
	s := n.Scheduler
	check(t, reportFeature(s, "reef", twoTitles))
	earlier := launch.Add(-day)
	for name, err := range map[string]error{
		"empty id":         s.AddStory(""),
		"invalid UTF-8":    s.AddStory("\xff"),
		"no kind":          s.Schedule(embargo.Place{Story: "reef", Title: "ocean"}, embargo.Window{}),
		"backward window":  s.Schedule(ocean, embargo.Window{From: &launch, Until: &earlier}),
		"negative period":  s.SetExclusive("reef", &embargo.Exclusive{Title: "ocean", Period: -day}),
		"empty slot":       s.AddRevision("reef", embargo.Revision{ID: "r8", Slots: []embargo.Slot{{}}}),
		"overflowing time": s.SetEmbargo("reef", "forever", time.Unix(math.MaxInt64/2, 0)),
	} {
		if !errors.Is(err, embargo.ErrInvalidArgument) {
			t.Errorf("%s gave %v", name, err)
		}
	}
	n.syncAt(t, 0, nil)
	n.expectSite(t, site{ocean: original, front: "publish blurb"})
}

func TestAForecastRefusesBadArguments(t *testing.T) {
	n := newNewsroom(t)
	check(t, reportFeature(n.Scheduler, "reef", twoTitles))
	_, err := n.Scheduler.Forecast(launch.Add(5*time.Hour), launch.Add(4*time.Hour), nil, nil)
	if !errors.Is(err, embargo.ErrInvalidArgument) {
		t.Errorf("an end before the start gave %v", err)
	}

	story := "reed"
	var unknown embargo.ProblemUnknownStory
	if _, err := n.Scheduler.Forecast(launch, launch, &story, nil); !errors.As(err, &unknown) {
		t.Errorf("an unknown story gave %v", err)
	}

	n.syncAt(t, 0, nil)
	n.expectSite(t, site{ocean: original, front: "publish blurb"})
}

func TestProblemsAreGoErrors(t *testing.T) {
	err := newNewsroom(t).Scheduler.SetEmbargo("reed", "journal", launch)
	var unknown embargo.ProblemUnknownStory
	if !errors.As(err, &unknown) || err.Error() != "story reed hasn't been added" {
		t.Fatalf("got %v", err)
	}
}

func TestASnapshotWithAnyBitFlippedIsRefused(t *testing.T) {
	n := newNewsroom(t)
	check(t, reportFeature(n.Scheduler, "reef", twoTitles))
	n.syncAt(t, -day, nil)
	for bit := range 8 * len(n.snapshot) {
		damaged := slices.Clone(n.snapshot)
		damaged[bit/8] ^= 1 << (bit % 8)
		var unreadable embargo.ProblemUnreadableSnapshot
		if _, err := embargo.Restore(damaged); !errors.As(err, &unreadable) {
			t.Fatalf("with bit %d flipped, Restore gave %v", bit, err)
		}
	}
}

func TestASnapshotWithNoChecksumIsRefused(t *testing.T) {
	n := newNewsroom(t)
	check(t, reportFeature(n.Scheduler, "reef", twoTitles))
	n.syncAt(t, 0, nil)
	var unreadable embargo.ProblemUnreadableSnapshot
	if _, err := embargo.Restore(n.snapshot[8:]); !errors.As(err, &unreadable) {
		t.Fatalf("Restore gave %v", err)
	}
}

func TestAnEmbargoIsAnInstantWhateverItsZone(t *testing.T) {
	n := newNewsroom(t)
	check(t, reportFeature(n.Scheduler, "reef", twoTitles))
	newYork := time.FixedZone("EST", -5*60*60)
	check(t, n.Scheduler.SetEmbargo("reef", "court", time.Date(2027, time.March, 1, 9, 0, 0, 0, newYork)))
	n.syncAt(t, 5*time.Hour-time.Nanosecond, nil)
	n.expectSite(t, site{})
	n.syncAt(t, 5*time.Hour, nil)
	n.expectSite(t, site{ocean: original, front: "publish blurb"})
}
