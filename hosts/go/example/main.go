package main

import (
	"fmt"
	"log"
	"time"

	"stet/embargo"
)

func main() {
	scheduler, err := embargo.NewScheduler()
	check(err)
	defer scheduler.Close()

	// Report a story that's embargoed until launch, and that ocean has to itself for two days.
	launch := time.Date(2027, time.March, 1, 9, 0, 0, 0, time.UTC)
	check(scheduler.AddStory("reef"))
	check(scheduler.SetEmbargo("reef", "journal", launch))
	check(scheduler.SetExclusive("reef", &embargo.Exclusive{Title: "ocean", Period: 48 * time.Hour}))
	check(scheduler.AddRevision("reef", embargo.Revision{ID: "r1"}))
	for _, title := range []string{"ocean", "travel"} {
		place := embargo.Place{Story: "reef", Title: title, Kind: embargo.KindEdition{}}
		check(scheduler.Schedule(place, embargo.Window{})) // It has no start or end date.
		check(scheduler.Approve(place, "r1"))
	}

	// Poll on a pretend clock, from the day before launch. Carry out each instruction, and confirm it.
	for _, days := range []int{-1, 0, 1, 2} {
		now := launch.AddDate(0, 0, days)
		instructions, err := scheduler.Poll(now)
		check(err)
		for _, instruction := range instructions {
			fmt.Printf("%s in %s: ", now.Format("Jan 2"), instruction.Place.Title)
			switch action := instruction.Action.(type) {
			case embargo.ActionPublish:
				fmt.Println("publish", action.Value.Revision)
			case embargo.ActionReplace:
				fmt.Println("replace with", action.Value.Revision)
			case embargo.ActionWithdraw:
				fmt.Println("withdraw")
			}
			check(scheduler.Confirm(instruction, now))
		}
	}
}

func check(err error) {
	if err != nil {
		log.Fatal(err)
	}
}
