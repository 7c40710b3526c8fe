package main

import (
	"fmt"
	"math/rand/v2"
	"reflect"
	"slices"
	"testing"
	"time"

	"stet/embargo"
)

func shuffledTitles(seed int) []string {
	titles := slices.Clone(sixTitles)
	rand.New(rand.NewPCG(uint64(seed), 0)).Shuffle(len(titles), reflect.Swapper(titles))
	return titles
}

// A licensing is one way to license house.jpg, the picture that the stories share.
type licensing struct {
	count   int
	license func(index int) embargo.License
}

var (
	shuffledMonths = licensing{2000, func(index int) embargo.License {
		return licenseFor(shuffledTitles(index), time.Duration(index)*4*time.Hour, 30*day)
	}}
	daysLessASecond = licensing{365, func(index int) embargo.License {
		return licenseFor(sixTitles, time.Duration(index)*day, day-time.Second)
	}}
)

// A use reports a story that has house.jpg among its pictures.
type use func(t *testing.T, s *embargo.Scheduler, story string)

func asUnusedFallback(t *testing.T, s *embargo.Scheduler, story string) {
	check(t, s.SetLicense(story+".jpg", "own", forEver))
	reportPictured(t, s, story, embargo.Slot{Pictures: []string{story + ".jpg", "house.jpg"}})
}

// forecastShared expects a licensing to give the same forecast as one endless license, and nearly as
// fast. That's the yardstick, so that this holds on a slow machine too.
func forecastShared(t *testing.T, stories int, report use, house licensing) embargo.Forecast {
	skipIfShort(t)

	s := newNewsroom(t).Scheduler
	for index := range stories {
		report(t, s, storyID(index))
	}

	var forecast embargo.Forecast
	forecastYear := func() {
		var err error
		forecast, err = s.Forecast(launch, launch.Add(year), nil, nil)
		check(t, err)
	}
	check(t, s.SetLicense("house.jpg", "0", forEver))
	yardstick := fastest(1, forecastYear)
	want := forecast

	for index := range house.count {
		check(t, s.SetLicense("house.jpg", fmt.Sprint(index), house.license(index)))
	}
	took := fastest(1, forecastYear)
	t.Logf("the year took %v, and %v with one license", took, yardstick)
	if !reflect.DeepEqual(forecast, want) {
		t.Error("the forecast isn't the same")
	}
	if took > 10*yardstick+time.Second {
		t.Error("the forecast is too slow")
	}
	return forecast
}

func TestAFallbackThatIsNeverShownDoesNotSlowAForecast(t *testing.T) {
	for stories, house := range map[int]licensing{2000: shuffledMonths, 10_000: daysLessASecond} {
		forecast := forecastShared(t, stories, asUnusedFallback, house)
		if len(forecast.Changes) != 6*stories || len(forecast.Held) != 0 {
			t.Fatalf("%d changes, and %d places held", len(forecast.Changes), len(forecast.Held))
		}
		for _, change := range forecast.Changes {
			if !change.At.Equal(launch) || describeChange(change) != "publish r1 + "+change.Place.Story+".jpg" {
				t.Fatalf("got %v", change)
			}
		}
	}
}

func TestLicensesThatChangeNothingDoNotSlowAForecast(t *testing.T) {
	house := embargo.Slot{Pictures: []string{"house.jpg"}}
	shown := func(t *testing.T, s *embargo.Scheduler, story string) { reportPictured(t, s, story, house) }
	notShown := map[string]use{
		"an unused fallback": asUnusedFallback,
		"embargoed": func(t *testing.T, s *embargo.Scheduler, story string) {
			shown(t, s, story)
			check(t, s.SetEmbargo(story, "court", launch.Add(2*year)))
		},
		"waiting for another title": func(t *testing.T, s *embargo.Scheduler, story string) {
			shown(t, s, story)
			check(t, s.SetExclusive(story, &embargo.Exclusive{Title: "food", Period: day}))
		},
		"finished": func(t *testing.T, s *embargo.Scheduler, story string) {
			shown(t, s, story)
			for _, title := range sixTitles {
				check(t, s.Schedule(edition(story, title), embargo.Window{Until: &launch}))
			}
		},
		"lacking another picture": func(t *testing.T, s *embargo.Scheduler, story string) {
			reportPictured(t, s, story, embargo.Slot{Pictures: []string{"missing.jpg"}}, house)
		},
	}

	unbroken := map[string]licensing{
		"shuffled months": {6 * 365, shuffledMonths.license},
		"days split among the titles": {2 * 366, func(index int) embargo.License {
			return licenseFor(shuffledTitles(index / 2)[index%2*3:][:3], time.Duration(index/2)*day, day)
		}},
		"gaps in another title": {1000, func(index int) embargo.License {
			if index == 999 {
				return forEver
			}
			return licenseFor([]string{"food"}, time.Duration(index)*8*time.Hour, time.Hour)
		}},
	}
	broken := map[string]licensing{
		"days less a second": daysLessASecond,
		"random hours and titles": {1000, func(index int) embargo.License {
			rng := rand.New(rand.NewPCG(uint64(index), 1))
			return licenseFor(shuffledTitles(index)[:rng.IntN(7)], time.Duration(rng.Int64N(int64(year))), time.Hour)
		}},
	}

	try := func(name string, report use, licensings map[string]licensing) {
		for how, house := range licensings {
			t.Run(name+"/"+how, func(t *testing.T) { forecastShared(t, 500, report, house) })
		}
	}
	try("shown", shown, unbroken)
	for name, report := range notShown {
		try(name, report, unbroken)
		try(name, report, broken)
	}
}
