// The library with tens of thousands of stories. shared_picture_test.go has many licenses.

package main

import (
	"fmt"
	"maps"
	"slices"
	"testing"
	"time"

	"stet/embargo"
)

func TestTenThousandFeaturesInSixTitles(t *testing.T) {
	skipIfShort(t)

	const stories = 10_000
	n := newNewsroom(t)
	reportFeatures(t, n.Scheduler, stories)
	for _, stage := range []struct{ days, placesEach int }{{-1, 0}, {0, 2}, {2, 7}, {7, 7}, {30, 0}} {
		n.syncAt(t, time.Duration(stage.days)*day, nil)
		if len(n.site) != stories*stage.placesEach {
			t.Fatalf("%d places are live on day %d", len(n.site), stage.days)
		}

		start := time.Now()
		_, err := n.Scheduler.Poll(n.now)
		check(t, err)
		polled := time.Now()
		check(t, n.save())
		t.Logf("day %d: a poll took %v, and saving %d bytes took %v",
			stage.days, polled.Sub(start), len(n.snapshot), time.Since(polled))
	}

	restored, err := embargo.Restore(n.snapshot)
	check(t, err)
	check(t, restored.Close())
}

func TestAYearOfTenThousandFeaturesInSixTitles(t *testing.T) {
	skipIfShort(t)

	// Each story's picture lapses at a time of its own, and they all fall back on the same one.
	const stories = 10_000
	s := newNewsroom(t).Scheduler
	reportFeatures(t, s, stories)
	for index := range stories {
		story := storyID(index)
		picture, lapse := story+"-agency.jpg", launch.Add(3*day+time.Duration(index)*50*time.Minute)
		check(t, s.SetLicense(picture, "contract-1", licenseUntil(lapse, sixTitles)))
		slots := []embargo.Slot{{Pictures: []string{picture, "house.jpg"}}}
		check(t, s.AddRevision(story, embargo.Revision{ID: "r8", Slots: slots}))
		for _, title := range sixTitles {
			check(t, s.Approve(edition(story, title), "r8"))
		}
	}

	// That one is renewed every day, which mustn't cost every story a poll.
	for days := range 366 {
		license := licenseFor(sixTitles, time.Duration(days)*day, day)
		check(t, s.SetLicense("house.jpg", fmt.Sprint("day", days), license))
	}

	// Seven places go up for each story, and six have their picture replaced.
	forecastYear := func(story *string, changes int) {
		forecast, err := s.Forecast(launch, launch.Add(year), story, nil)
		check(t, err)
		if len(forecast.Changes) != changes || len(forecast.Held) != 0 {
			t.Fatalf("%d changes, and %d places held", len(forecast.Changes), len(forecast.Held))
		}
	}

	story := storyID(5000)
	whole := fastest(1, func() { forecastYear(nil, 13*stories) })
	one := fastest(5, func() { forecastYear(&story, 13) })
	poll := fastest(5, func() {
		_, err := s.Poll(launch.Add(-day)) // The cheapest poll, since everything is embargoed.
		check(t, err)
	})
	t.Logf("the year took %v, one story's %v, and a poll %v", whole, one, poll)

	// A poll is the yardstick, so that this holds on a slow machine too.
	if whole > 1000*poll || one > poll {
		t.Error("the forecast is too slow")
	}
}

func TestATitleDropsOutOfThirtyThousandStoriesAndComesBack(t *testing.T) {
	skipIfShort(t)

	const stories = 30_000
	n := newNewsroom(t)
	s := n.Scheduler
	reportFeatures(t, s, stories)
	n.syncAt(t, 0, nil)
	n.syncAt(t, 2*day, nil)
	n.now = launch.Add(3 * day)

	setDates := func(place embargo.Place) error { return s.Schedule(place, embargo.Window{}) }
	approveR7 := func(place embargo.Place) error { return s.Approve(place, "r7") }

	// Travel is a sister. Ocean had the stories first, and has their teasers.
	for _, title := range []string{"travel", "ocean"} {
		var editions, teasers []embargo.Place
		for index := range stories {
			editions = append(editions, edition(storyID(index), title))
			if title == "ocean" {
				teasers = append(teasers, teaser(storyID(index), title))
			}
		}

		// Changing their dates is the yardstick, so that this holds on a slow machine too.
		limit := 20*reportEach(t, editions, year, setDates) + 2*time.Second

		want := maps.Clone(n.site)
		maps.DeleteFunc(want, func(place embargo.Place, _ string) bool { return place.Title == title })
		reportEach(t, editions, limit, s.Unschedule)
		n.expectPoll(t, slices.Concat(teasers, editions), 1, func(embargo.Place) string { return "withdraw" })
		n.syncAt(t, 3*day, nil)
		n.expectSite(t, want)

		// The editions come back in their new order, and the teasers don't come back.
		slices.Reverse(editions)
		reportEach(t, editions, limit, setDates)
		reportEach(t, editions, limit, approveR7)
		n.expectPoll(t, editions, 2, originalIn)
		n.syncAt(t, 3*day, nil)
		for _, place := range editions {
			want[place] = originalIn(place)
		}
		n.expectSite(t, want)
	}
}

// reportEach makes a report on each place within a time limit, and gives the time that they took.
func reportEach(t *testing.T, places []embargo.Place, limit time.Duration, report func(embargo.Place) error) time.Duration {
	t.Helper()
	start := time.Now()
	for done, place := range places {
		check(t, report(place))
		if time.Since(start) > limit {
			t.Fatalf("only %d reports were made in %v", done, limit)
		}
	}
	t.Logf("the reports took %v", time.Since(start))
	return time.Since(start)
}

// expectPoll expects a poll to instruct just these places, in order, each with this number.
func (n *newsroom) expectPoll(t *testing.T, places []embargo.Place, number int, action func(embargo.Place) string) {
	t.Helper()
	instructions, err := n.Scheduler.Poll(n.now)
	check(t, err)
	if !slices.EqualFunc(instructions, places, func(given embargo.Instruction, place embargo.Place) bool {
		return given.Place == place && int(given.Number) == number && describe(given.Action) == action(place)
	}) {
		t.Fatalf("the places weren't each given instruction %d, such as to %s, in order", number, action(places[0]))
	}
}

func TestNoReportSlowsDownAsStoriesAreAdded(t *testing.T) {
	skipIfShort(t)

	const timed = 2000
	few, many := newNewsroom(t).Scheduler, newNewsroom(t).Scheduler
	reportFeatures(t, few, timed)
	reportFeatures(t, many, 30_000)

	for kind, named := range everyKindOfReport("") {
		timeIn := func(s *embargo.Scheduler) time.Duration {
			return fastest(1, func() {
				for index := range timed {
					if err := everyKindOfReport(storyID(index))[kind].report(s); err != nil {
						t.Fatalf("%s gave %v", named.name, err)
					}
				}
			})
		}
		if small, large := timeIn(few), timeIn(many); large > 5*small+time.Second {
			t.Errorf("%s took %v among few stories, and %v among many", named.name, small, large)
		}
	}
}

type namedReport struct {
	name   string
	report Report
}

// everyKindOfReport gives reports that a feature accepts in this order.
func everyKindOfReport(story string) []namedReport {
	first, itsTeaser := edition(story, "ocean"), teaser(story, "ocean")
	return []namedReport{
		{"unscheduling a teaser", unschedule(itsTeaser)},
		{"scheduling a teaser again", schedule(itsTeaser, embargo.Window{})},
		{"unscheduling an edition", unschedule(first)},
		{"scheduling an edition again", schedule(first, embargo.Window{})},
		{"changing an edition's dates", schedule(first, embargo.Window{Until: &launch})},
		{"scheduling a new edition", schedule(edition(story, "food"), embargo.Window{})},
		{"scheduling a new teaser", schedule(teaser(story, "food"), embargo.Window{})},
		{"approving", approve(first, "r7")},
		{"revoking an approval", revokeApproval(first, "r7")},
		{"adding a story", func(s *embargo.Scheduler) error { return s.AddStory(story + " sequel") }},
		{"adding a revision", func(s *embargo.Scheduler) error { return s.AddRevision(story, embargo.Revision{ID: "r8"}) }},
		{"setting an embargo", func(s *embargo.Scheduler) error { return s.SetEmbargo(story, "court", launch) }},
		{"removing an exclusive", func(s *embargo.Scheduler) error { return s.SetExclusive(story, nil) }},
		{"setting a license", func(s *embargo.Scheduler) error { return s.SetLicense("house.jpg", story, forEver) }},
		{"revoking a license", func(s *embargo.Scheduler) error { return s.RevokeLicense("house.jpg", story) }},
	}
}
