package main

import (
	"errors"
	"maps"
	"math"
	"slices"
	"testing"
	"time"

	"stet/embargo"
)

func TestBadArgumentsAreRefusedAndLoseNothing(t *testing.T) {
	n := newNewsroom(t)
	s := n.Scheduler
	check(t, reportFeature(s, "reef", twoTitles))
	earlier := launch.Add(-day)
	for name, err := range map[string]error{
		"empty id":         s.AddStory(""),
		"invalid UTF-8":    s.AddStory("\xff"),
		"no kind":          s.Schedule(embargo.Place{Story: "reef", Title: "ocean"}, embargo.Window{}),
		"backward window":  s.Schedule(ocean, embargo.Window{From: &launch, Until: &earlier}),
		"negative period":  s.SetExclusive("reef", &embargo.Exclusive{Title: "ocean", Period: -day}),
		"empty slot":       s.AddRevision("reef", embargo.Revision{ID: "r8", Slots: []embargo.Slot{{}}}),
		"overflowing time": s.SetEmbargo("reef", "forever", time.Unix(math.MaxInt64/2, 0)),
	} {
		if !errors.Is(err, embargo.ErrInvalidArgument) {
			t.Errorf("%s gave %v", name, err)
		}
	}
	n.syncAt(t, 0, nil)
	n.expectSite(t, site{ocean: original, front: "publish blurb"})
}

func TestProblemsAreGoErrors(t *testing.T) {
	err := newNewsroom(t).Scheduler.SetEmbargo("reed", "journal", launch)
	var unknown embargo.ProblemUnknownStory
	if !errors.As(err, &unknown) || err.Error() != "story reed hasn't been added" {
		t.Fatalf("got %v", err)
	}
}

func TestASnapshotWithAnyBitFlippedIsRefused(t *testing.T) {
	n := newNewsroom(t)
	check(t, reportFeature(n.Scheduler, "reef", twoTitles))
	n.syncAt(t, -day, nil)
	for bit := range 8 * len(n.snapshot) {
		damaged := slices.Clone(n.snapshot)
		damaged[bit/8] ^= 1 << (bit % 8)
		var unreadable embargo.ProblemUnreadableSnapshot
		if _, err := embargo.Restore(damaged); !errors.As(err, &unreadable) {
			t.Fatalf("with bit %d flipped, Restore gave %v", bit, err)
		}
	}
}

func TestASnapshotWithNoChecksumIsRefused(t *testing.T) {
	n := newNewsroom(t)
	check(t, reportFeature(n.Scheduler, "reef", twoTitles))
	n.syncAt(t, 0, nil)
	var unreadable embargo.ProblemUnreadableSnapshot
	if _, err := embargo.Restore(n.snapshot[8:]); !errors.As(err, &unreadable) {
		t.Fatalf("Restore gave %v", err)
	}
}

func TestAnEmbargoIsAnInstantWhateverItsZone(t *testing.T) {
	n := newNewsroom(t)
	check(t, reportFeature(n.Scheduler, "reef", twoTitles))
	newYork := time.FixedZone("EST", -5*60*60)
	check(t, n.Scheduler.SetEmbargo("reef", "court", time.Date(2027, time.March, 1, 9, 0, 0, 0, newYork)))
	n.syncAt(t, 5*time.Hour-time.Nanosecond, nil)
	n.expectSite(t, site{})
	n.syncAt(t, 5*time.Hour, nil)
	n.expectSite(t, site{ocean: original, front: "publish blurb"})
}

func TestDesksReportWhileThePublisherSyncs(t *testing.T) {
	n := newNewsroom(t)
	n.syncWhileDesksWork(t, func(desk int) {
		for range 20 { // Every report can be repeated.
			if err := reportFeature(n.Scheduler, storyID(desk), sixTitles); err != nil {
				t.Error(err)
			}
		}
	})
	n.syncAt(t, 0, nil)

	want := site{}
	for desk := range desks {
		story := storyID(desk)
		want[edition(story, "ocean")] = "publish r7 + " + story + "-agency.jpg"
		want[teaser(story, "ocean")] = "publish blurb"
	}
	n.expectSite(t, want)
}

func TestDesksUnscheduleWhileThePublisherSyncs(t *testing.T) {
	n := newNewsroom(t)
	s := n.Scheduler
	reportFeatures(t, s, desks)
	n.syncAt(t, 0, nil)
	n.syncWhileDesksWork(t, func(desk int) {
		place := edition(storyID(desk), "ocean")
		for range 200 {
			err := errors.Join(s.Unschedule(place), s.Schedule(place, embargo.Window{}), s.Approve(place, "r7"))
			if err != nil {
				t.Error(err)
			}
		}
	})
	n.syncAt(t, 0, nil)

	want := site{}
	for desk := range desks {
		story := storyID(desk)
		want[edition(story, "ocean")] = "publish r7 + " + story + "-agency.jpg"
	}
	n.expectSite(t, want)
}

func TestTenThousandFeaturesInSixTitles(t *testing.T) {
	skipIfShort(t)

	const stories = 10_000
	n := newNewsroom(t)
	reportFeatures(t, n.Scheduler, stories)
	for _, stage := range []struct{ days, placesEach int }{{-1, 0}, {0, 2}, {2, 7}, {7, 7}, {30, 0}} {
		n.syncAt(t, time.Duration(stage.days)*day, nil)
		if len(n.site) != stories*stage.placesEach {
			t.Fatalf("%d places are live on day %d", len(n.site), stage.days)
		}

		start := time.Now()
		_, err := n.Scheduler.Poll(n.now)
		check(t, err)
		polled := time.Now()
		check(t, n.save())
		t.Logf("day %d: a poll took %v, and saving %d bytes took %v",
			stage.days, polled.Sub(start), len(n.snapshot), time.Since(polled))
	}

	restored, err := embargo.Restore(n.snapshot)
	check(t, err)
	check(t, restored.Close())
}

func TestATitleDropsOutOfTenThousandFeatures(t *testing.T) {
	skipIfShort(t)

	const stories = 10_000
	n := newNewsroom(t)
	reportFeatures(t, n.Scheduler, stories)
	n.syncAt(t, 0, nil)
	n.syncAt(t, 2*day, nil)
	want := maps.Clone(n.site)
	maps.DeleteFunc(want, func(place embargo.Place, _ string) bool { return place.Title == "ocean" })

	start := time.Now()
	for story := range stories {
		n.report(t, unschedule(edition(storyID(story), "ocean")))
	}
	t.Logf("each unscheduling took %v", time.Since(start)/stories)
	n.syncAt(t, 3*day, nil)
	n.expectSite(t, want)
}
