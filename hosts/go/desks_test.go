// Several goroutines call one Scheduler at once. test/hosts.sh runs these under the race detector too.

package main

import (
	"errors"
	"reflect"
	"testing"

	"stet/embargo"
)

func TestDesksReportWhileThePublisherSyncs(t *testing.T) {
	n := newNewsroom(t)
	n.syncWhileDesksWork(t, func(desk int) {
		for range 20 { // Every report can be repeated.
			if err := reportFeature(n.Scheduler, storyID(desk), sixTitles); err != nil {
				t.Error(err)
			}
		}
	})
	n.syncAt(t, 0, nil)

	want := site{}
	for desk := range desks {
		place := edition(storyID(desk), "ocean")
		want[place] = originalIn(place)
		want[teaser(place.Story, "ocean")] = "publish blurb"
	}
	n.expectSite(t, want)
}

func TestDesksUnscheduleWhileThePublisherSyncs(t *testing.T) {
	n := newNewsroom(t)
	s := n.Scheduler
	reportFeatures(t, s, desks)
	n.syncAt(t, 0, nil)
	n.syncWhileDesksWork(t, func(desk int) {
		place := edition(storyID(desk), "ocean")
		for range 200 {
			err := errors.Join(s.Unschedule(place), s.Schedule(place, embargo.Window{}), s.Approve(place, "r7"))
			if err != nil {
				t.Error(err)
			}
		}
	})
	n.syncAt(t, 0, nil)

	want := site{}
	for desk := range desks {
		place := edition(storyID(desk), "ocean")
		want[place] = originalIn(place)
	}
	n.expectSite(t, want)
}

func TestDesksForecastWhileThePublisherSyncs(t *testing.T) {
	n := newNewsroom(t)
	check(t, reportFeature(n.Scheduler, "reef", twoTitles))

	// However far the publisher has got with the launch, the sister's year is the same.
	sister := twoTitles[1]
	want, err := n.Scheduler.Forecast(launch, launch.Add(year), nil, &sister)
	check(t, err)
	if len(want.Changes) != 3 {
		t.Fatalf("got %v", want)
	}

	n.syncWhileDesksWork(t, func(int) {
		for range 50 {
			got, err := n.Scheduler.Forecast(launch, launch.Add(year), nil, &sister)
			if err != nil || !reflect.DeepEqual(got, want) {
				t.Errorf("got %v and %v, want %v", got, err, want)
			}
		}
	})
	n.expectSite(t, site{ocean: original, front: "publish blurb"})
}
