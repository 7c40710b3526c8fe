package main

import (
	"errors"
	"fmt"
	"reflect"
	"testing"
	"time"

	"stet/embargo"
)

func TestAForecastRefusesBadArguments(t *testing.T) {
	n := newNewsroom(t)
	check(t, reportFeature(n.Scheduler, "reef", twoTitles))
	_, err := n.Scheduler.Forecast(launch.Add(5*time.Hour), launch.Add(4*time.Hour), nil, nil)
	if !errors.Is(err, embargo.ErrInvalidArgument) {
		t.Errorf("an end before the start gave %v", err)
	}

	story := "reed"
	var unknown embargo.ProblemUnknownStory
	if _, err := n.Scheduler.Forecast(launch, launch, &story, nil); !errors.As(err, &unknown) {
		t.Errorf("an unknown story gave %v", err)
	}

	n.syncAt(t, 0, nil)
	n.expectSite(t, site{ocean: original, front: "publish blurb"})
}

func TestDesksForecastWhileThePublisherSyncs(t *testing.T) {
	n := newNewsroom(t)
	check(t, reportFeature(n.Scheduler, "reef", twoTitles))

	// However far the publisher has got with the launch, the sister's year is the same.
	sister := twoTitles[1]
	want, err := n.Scheduler.Forecast(launch, launch.Add(year), nil, &sister)
	check(t, err)
	if len(want.Changes) != 3 {
		t.Fatalf("got %v", want)
	}

	n.syncWhileDesksWork(t, func(int) {
		for range 50 {
			got, err := n.Scheduler.Forecast(launch, launch.Add(year), nil, &sister)
			if err != nil || !reflect.DeepEqual(got, want) {
				t.Errorf("got %v and %v, want %v", got, err, want)
			}
		}
	})
	n.expectSite(t, site{ocean: original, front: "publish blurb"})
}

func TestAYearOfTenThousandFeaturesInSixTitles(t *testing.T) {
	skipIfShort(t)

	// Each story's picture lapses at a time of its own, and they all fall back on the same one.
	const stories = 10_000
	s := newNewsroom(t).Scheduler
	reportFeatures(t, s, stories)
	for index := range stories {
		story := storyID(index)
		picture, lapse := story+"-agency.jpg", launch.Add(3*day+time.Duration(index)*50*time.Minute)
		check(t, s.SetLicense(picture, "contract-1", licenseUntil(lapse, sixTitles)))
		slots := []embargo.Slot{{Pictures: []string{picture, "house.jpg"}}}
		check(t, s.AddRevision(story, embargo.Revision{ID: "r8", Slots: slots}))
		for _, title := range sixTitles {
			check(t, s.Approve(edition(story, title), "r8"))
		}
	}

	// That one is renewed every day, which mustn't cost every story a poll.
	for days := range 366 {
		license := licenseFor(sixTitles, time.Duration(days)*day, day)
		check(t, s.SetLicense("house.jpg", fmt.Sprint("day", days), license))
	}

	// Seven places go up for each story, and six have their picture replaced.
	forecastYear := func(story *string, changes int) {
		forecast, err := s.Forecast(launch, launch.Add(year), story, nil)
		check(t, err)
		if len(forecast.Changes) != changes || len(forecast.Held) != 0 {
			t.Fatalf("%d changes, and %d places held", len(forecast.Changes), len(forecast.Held))
		}
	}

	story := storyID(5000)
	whole := fastest(1, func() { forecastYear(nil, 13*stories) })
	one := fastest(5, func() { forecastYear(&story, 13) })
	poll := fastest(5, func() {
		_, err := s.Poll(launch.Add(-day)) // The cheapest poll, since everything is embargoed.
		check(t, err)
	})
	t.Logf("the year took %v, one story's %v, and a poll %v", whole, one, poll)

	// A poll is the yardstick, so that this holds on a slow machine too.
	if whole > 1000*poll || one > poll {
		t.Error("the forecast is too slow")
	}
}
