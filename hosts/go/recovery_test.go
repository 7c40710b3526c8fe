package main

import (
	"errors"
	"maps"
	"math/rand/v2"
	"reflect"
	"testing"
	"time"

	"stet/embargo"
)

func TestExclusivePeriodRunsFromTheRealPublicationAndSurvivesARestart(t *testing.T) {
	n := newNewsroom(t)
	check(t, reportFeature(n.Scheduler, "reef", twoTitles))
	n.titleDown = "ocean"
	n.syncAt(t, 0, errOutage)
	n.expectSite(t, site{})
	n.titleDown = ""
	n.syncAt(t, day, nil)

	n.restart(t)
	n.syncAt(t, 3*day-time.Nanosecond, nil)
	n.expectSite(t, site{ocean: original, front: "publish blurb"})
	n.syncAt(t, 3*day, nil)
	n.expectSite(t, site{ocean: original, front: "publish blurb", travel: original})
}

func TestAStoryThatWasEmbargoedJustBeforeACrashStaysDown(t *testing.T) {
	n := newNewsroom(t)
	check(t, reportFeature(n.Scheduler, "reef", twoTitles))
	n.syncAt(t, 0, nil)
	n.isStoreDown = true
	n.report(t, func(s *embargo.Scheduler) error { return s.SetEmbargo("reef", "court", launch.Add(5*day)) })
	n.syncAt(t, day, errOutage)
	n.expectSite(t, site{})

	n.isStoreDown = false
	n.recoverFromCrash(t)
	n.syncAt(t, day, nil)
	n.expectSite(t, site{})
	n.syncAt(t, 5*day, nil)
	n.expectSite(t, site{ocean: original, front: "publish blurb"})
	n.syncAt(t, 6*day, nil)
	n.expectSite(t, site{ocean: original, front: "publish blurb", travel: original})
}

func TestReissuePutsTheSiteRightAfterACrashWhileTheStoreWasDown(t *testing.T) {
	// The crash forgets a replacement on day 8, or a withdrawal on day 30.
	for _, crash := range []time.Duration{8 * day, 30 * day} {
		n := newNewsroom(t)
		check(t, reportFeature(n.Scheduler, "reef", twoTitles))
		n.syncAt(t, 0, nil)
		n.isStoreDown = true
		n.syncAt(t, crash, errOutage)
		n.isStoreDown = false
		n.recoverFromCrash(t)

		// With the first picture renewed, the snapshot by itself gives no reason to change ocean.
		renewal := licenseUntil(launch.Add(60*day), twoTitles)
		check(t, n.Scheduler.SetLicense("reef-agency.jpg", "contract-3", renewal))
		n.syncAt(t, 31*day, nil)
		n.expectSite(t, site{ocean: original, front: "publish blurb", travel: original})
	}
}

func TestAfterRecoveryAPlaceThatIsStoredAsDownWaitsForTheStore(t *testing.T) {
	n := newNewsroom(t)
	embargoUntil := func(end time.Duration) Report {
		return func(s *embargo.Scheduler) error { return s.SetEmbargo("reef", "journal", launch.Add(end)) }
	}
	check(t, n.Scheduler.AddStory("reef"))
	check(t, n.Scheduler.AddRevision("reef", embargo.Revision{ID: "r1"}))
	n.report(t, embargoUntil(10*time.Hour))
	for _, place := range []embargo.Place{ocean, travel} {
		n.report(t, schedule(place, embargo.Window{}))
		n.report(t, approve(place, "r1"))
	}
	n.syncAt(t, 10*time.Hour, nil)
	n.report(t, embargoUntil(20*time.Hour))
	n.syncAt(t, 11*time.Hour, nil)

	n.isStoreDown = true
	n.recoverFromCrash(t)
	n.syncAt(t, 20*time.Hour, errOutage)
	n.expectSite(t, site{})
	n.isStoreDown = false
	n.syncAt(t, 21*time.Hour, nil)
	n.expectSite(t, site{ocean: "publish r1", travel: "publish r1"})
}

func TestAfterRecoveryALapsedPictureThatTheSnapshotMissedWaitsForTheStore(t *testing.T) {
	n, beforeLaunch := launchInOcean(t)
	n.isStoreDown, n.snapshot = true, beforeLaunch
	n.recoverFromCrash(t)
	n.syncAt(t, 7*day, errOutage)
	n.expectSite(t, site{ocean: original})
	n.isStoreDown = false
	n.syncAt(t, 7*day+time.Hour, nil)
	n.expectSite(t, site{ocean: "publish r7 + reef-freelance.jpg", front: "publish blurb"})
}

func TestALapsedPictureInAnUnconfirmedEditionIsReplacedWhileTheStoreIsDown(t *testing.T) {
	carryOn := func(*newsroom, *testing.T) {}
	for _, interrupt := range []func(*newsroom, *testing.T){carryOn, (*newsroom).restart, (*newsroom).recoverFromCrash} {
		n := newNewsroom(t)
		check(t, reportFeature(n.Scheduler, "reef", twoTitles))

		// The edition goes up, but the site's answer is lost.
		n.CarryOut = func(instruction embargo.Instruction) error {
			return errors.Join(n.carryOut(instruction), errOutage)
		}
		n.syncAt(t, 0, errOutage)
		n.CarryOut = n.carryOut
		interrupt(n, t)

		n.isStoreDown = true
		n.syncAt(t, 8*day, errOutage)
		n.expectSite(t, site{ocean: "publish r7 + reef-freelance.jpg"})
	}
}

func TestRecoveryDoesNotBringBackAnUnscheduledEditionsTeaser(t *testing.T) {
	n := newNewsroom(t)
	check(t, reportFeature(n.Scheduler, "reef", twoTitles))
	n.report(t, schedule(front, embargo.Window{}))
	n.report(t, approve(front, "blurb"))
	n.syncAt(t, 0, nil)
	n.report(t, unschedule(ocean))
	n.syncAt(t, day, nil)
	n.expectSite(t, site{})

	n.report(t, schedule(ocean, embargo.Window{}))
	n.report(t, approve(ocean, "r7"))
	n.recoverFromCrash(t)
	n.syncAt(t, day, nil)
	n.expectSite(t, site{ocean: original})
}

func TestADamagedSnapshotLeavesThePublisherItsScheduler(t *testing.T) {
	n, _ := launchInOcean(t)
	running, damaged := n.Scheduler, n.snapshot[:len(n.snapshot)-1]
	for name, err := range map[string]error{"Restart": n.Restart(damaged), "Recover": n.Recover(damaged, nil)} {
		if !errors.As(err, new(embargo.ProblemUnreadableSnapshot)) {
			t.Errorf("%s gave %v", name, err)
		}
	}
	if n.Scheduler != running {
		t.Fatal("the Publisher has lost its Scheduler")
	}
	n.syncAt(t, 7*day, nil)
	n.expectSite(t, site{ocean: fallback, front: "publish blurb"})
}

func TestRecoveryGivesNoSchedulerIfItsReportsCannotBeRepeated(t *testing.T) {
	n := newNewsroom(t)
	n.syncAt(t, 0, nil)
	var recovered Publisher
	err := recovered.Recover(n.snapshot, []Report{func(*embargo.Scheduler) error { return errOutage }})
	if recovered.Scheduler != nil || !errors.Is(err, errOutage) {
		t.Fatalf("Recover gave %v, %v", recovered.Scheduler, err)
	}
}

func TestRecoveryRefusesAnApprovalWhoseSchedulingIsMissing(t *testing.T) {
	n := newNewsroom(t)
	check(t, reportFeature(n.Scheduler, "reef", twoTitles))
	n.syncAt(t, 0, nil)
	food := edition("reef", "food")
	var recovered Publisher
	err := recovered.Recover(n.snapshot, []Report{approve(food, "r7")})
	if recovered.Scheduler != nil || !errors.Is(err, embargo.ProblemNotScheduled{Value: food}) {
		t.Fatalf("Recover gave %v, %v", recovered.Scheduler, err)
	}
}

func TestRecoveryFromAnySnapshotLeavesNothingWrongUp(t *testing.T) {
	type backup struct {
		snapshot []byte
		upTime   stopwatch
	}

	forSeeds(t, func(r *trial) {
		var backups []backup
		for range 12 {
			backups = append(backups, backup{r.snapshot, r.storedUpTime})
			r.sync()
			r.happen()
		}

		atCrash := r.site
		r.isCalm, r.isStoreDown = true, false
		for _, backup := range backups {
			r.site, r.snapshot, r.upTime = maps.Clone(atCrash), backup.snapshot, backup.upTime
			r.recoverFromCrash(r.t)
			_, err := r.Sync()
			check(r.t, err)
			r.expectSiteRight()
		}
	})
}

func TestRecoveryDecidesTheSameFromAnySnapshotAndAnyEarlierReport(t *testing.T) {
	for seed := range uint64(100) {
		rng := rand.New(rand.NewPCG(seed, 0))
		n := newNewsroom(t)
		check(t, reportFeature(n.Scheduler, "reef", twoTitles))
		check(t, n.Scheduler.SetExclusive("reef", nil)) // It would hide travel's approval.
		check(t, n.save())
		snapshots := [][]byte{n.snapshot}
		for len(n.journal) < 12 {
			report := anyPlaceReport(rng)
			err := report(n.Scheduler)
			if errors.As(err, new(embargo.ProblemNotScheduled)) {
				continue
			}
			check(t, errors.Join(err, n.save()))
			n.journal, snapshots = append(n.journal, report), append(snapshots, n.snapshot)
		}

		want := decisions(n.Scheduler)
		for saved, snapshot := range snapshots {
			for first := range saved + 1 {
				var recovered Publisher
				check(t, recovered.Recover(snapshot, n.journal[first:]))
				if got := decisions(recovered.Scheduler); !reflect.DeepEqual(got, want) {
					t.Fatalf("seed %d, snapshot %d, from report %d: got %v, want %v", seed, saved, first, got, want)
				}
				check(t, recovered.Scheduler.Close())
			}
		}
	}
}

func anyPlaceReport(rng *rand.Rand) Report {
	place := featurePlaces[rng.IntN(len(featurePlaces))]
	revision := []string{"r7", "blurb"}[rng.IntN(2)]
	until := launch.Add(time.Duration(1+rng.IntN(2)) * day)
	return []Report{
		schedule(place, embargo.Window{Until: &until}),
		unschedule(place),
		approve(place, revision),
		revokeApproval(place, revision),
	}[rng.IntN(4)]
}

// decisions lists what Decide gives for each place, at launch and a day later.
func decisions(scheduler *embargo.Scheduler) []any {
	var answers []any
	for _, place := range featurePlaces {
		for _, at := range []time.Time{launch, launch.Add(day)} {
			decision, err := scheduler.Decide(place, at)
			answers = append(answers, decision, err)
		}
	}
	return answers
}
