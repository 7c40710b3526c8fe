// Newsroom prints the forecast for one feature in three magazines. It then runs the feature on a
// pretend clock, and prints each instruction.
package main

import (
	"errors"
	"fmt"
	"log"
	"strings"
	"time"

	"stet/embargo"
)

const day = 24 * time.Hour

const timeLayout = "Jan _2 15:04"

var launch = time.Date(2027, time.March, 1, 9, 0, 0, 0, time.UTC)

func main() {
	if err := run(); err != nil {
		log.Fatal(err)
	}
}

func run() error {
	scheduler, err := embargo.NewScheduler()
	if err != nil {
		return err
	}
	defer scheduler.Close()
	if err := reportFeature(scheduler, "reef", []string{"ocean", "travel", "weekend"}); err != nil {
		return err
	}

	now := launch.Add(-day)
	if err := printForecast(scheduler, now, launch.Add(31*day)); err != nil {
		return err
	}

	fmt.Println("\nInstructions:")
	publisher := Publisher{
		Scheduler: scheduler,
		Now:       func() time.Time { return now },
		Store:     func([]byte) error { return nil }, // A real system writes this to its database.
		CarryOut: func(instruction embargo.Instruction) error {
			place, err := instruction.Place.Text()
			fmt.Printf("%s  %s: %s\n", now.Format(timeLayout), place, describe(instruction.Action))
			return err
		},
	}
	for {
		next, err := publisher.Sync()
		if err != nil || next == nil {
			return err
		}
		now = *next
	}
}

func printForecast(scheduler *embargo.Scheduler, now, end time.Time) error {
	forecast, err := scheduler.Forecast(now, end, nil, nil) // Every story, in every title.
	if err != nil {
		return err
	}

	fmt.Println("Forecast:")
	for _, change := range forecast.Changes {
		place, err := change.Place.Text()
		if err != nil {
			return err
		}
		fmt.Printf("%s  %s: %s\n", change.At.Format(timeLayout), place, describeChange(change))
	}

	fmt.Printf("\nHeld at %s:\n", end.Format(timeLayout))
	for _, hold := range forecast.Held {
		place, err := hold.Place.Text()
		if err != nil {
			return err
		}
		fmt.Printf("%s: %s\n", place, describeReason(hold.Reason))
	}
	return nil
}

// reportFeature reports a story that's embargoed until launch. The first title has a teaser, and
// has the story to itself for two days. Its picture lapses after a week, and the fallback after 30 days.
func reportFeature(scheduler *embargo.Scheduler, story string, titles []string) error {
	agency, freelance := story+"-agency.jpg", story+"-freelance.jpg"
	slots := []embargo.Slot{{Pictures: []string{agency, freelance}}}
	errs := []error{
		scheduler.AddStory(story),
		scheduler.SetEmbargo(story, "journal", launch),
		scheduler.SetExclusive(story, &embargo.Exclusive{Title: titles[0], Period: 2 * day}),
		scheduler.SetLicense(agency, "contract-1", licenseUntil(launch.Add(7*day), titles)),
		scheduler.SetLicense(freelance, "contract-2", licenseUntil(launch.Add(30*day), titles)),
		scheduler.AddRevision(story, embargo.Revision{ID: "r7", Slots: slots}),
		scheduler.AddRevision(story, embargo.Revision{ID: "blurb"}),
		scheduler.Schedule(teaser(story, titles[0]), embargo.Window{}),
		scheduler.Approve(teaser(story, titles[0]), "blurb"),
	}
	for _, title := range titles {
		place := edition(story, title)
		errs = append(errs, scheduler.Schedule(place, embargo.Window{}), scheduler.Approve(place, "r7"))
	}
	return errors.Join(errs...)
}

func edition(story, title string) embargo.Place {
	return embargo.Place{Story: story, Title: title, Kind: embargo.KindEdition{}}
}

func teaser(story, title string) embargo.Place {
	return embargo.Place{Story: story, Title: title, Kind: embargo.KindTeaser{Name: "front"}}
}

func licenseUntil(end time.Time, titles []string) embargo.License {
	return embargo.License{Titles: titles, Window: embargo.Window{Until: &end}}
}

func describe(action embargo.Action) string {
	switch action := action.(type) {
	case embargo.ActionPublish:
		return "publish " + describeContent(action.Value)
	case embargo.ActionReplace:
		return "replace with " + describeContent(action.Value)
	default:
		return "withdraw"
	}
}

func describeContent(content embargo.Content) string {
	text := content.Revision
	for _, picture := range content.Pictures {
		if picture != nil {
			text += " + " + *picture
		}
	}
	return text
}

func describeChange(change embargo.Change) string {
	text := describe(change.Action)
	if change.Reason != nil {
		text += ", as " + describeReason(change.Reason)
	}
	if len(change.Lapsed) > 0 {
		text += " (lapsed: " + strings.Join(change.Lapsed, ", ") + ")"
	}
	return text
}

func describeReason(reason embargo.Reason) string {
	switch reason := reason.(type) {
	case embargo.ReasonNotScheduled:
		return "it isn't scheduled"
	case embargo.ReasonWindowClosed:
		return "its dates have ended"
	case embargo.ReasonEmbargoed:
		return "it's embargoed"
	case embargo.ReasonWindowNotOpen:
		return "its dates haven't begun"
	case embargo.ReasonExclusive:
		if reason.Until == nil {
			return reason.Title + " has it first"
		}
		return reason.Title + " has it first, until " + reason.Until.Format(timeLayout)
	case embargo.ReasonNotApproved:
		return "it isn't approved"
	case embargo.ReasonUnlicensed:
		return reason.Picture + " is unlicensed"
	case embargo.ReasonStoryNotLive:
		return "its story isn't live"
	default:
		return fmt.Sprintf("%#v", reason)
	}
}
