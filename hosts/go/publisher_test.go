package main

import (
	"errors"
	"testing"
	"time"

	"stet/embargo"
)

func TestExclusivePeriodRunsFromTheRealPublicationAndSurvivesARestart(t *testing.T) {
	n := newNewsroom(t)
	check(t, reportFeature(n.Scheduler, "reef", twoTitles))
	n.titleDown = "ocean"
	n.syncAt(t, 0, errOutage)
	n.expectSite(t, site{})
	n.titleDown = ""
	n.syncAt(t, day, nil)

	n.restart(t)
	n.syncAt(t, 3*day-time.Nanosecond, nil)
	n.expectSite(t, site{ocean: original, front: "publish blurb"})
	n.syncAt(t, 3*day, nil)
	n.expectSite(t, site{ocean: original, front: "publish blurb", travel: original})
}

func TestSleepingUntilEachDeadlineGivesTheFirstTitleItsWholePeriod(t *testing.T) {
	n := newNewsroom(t)
	check(t, reportFeature(n.Scheduler, "reef", twoTitles))
	n.syncAt(t, 0, nil)
	check(t, n.Scheduler.SetEmbargo("reef", "court", launch.Add(3*day)))
	n.now = launch.Add(time.Minute)
	for _, stage := range []struct {
		site site
		wake time.Duration
	}{
		{site{}, 3 * day},
		{site{ocean: original, front: "publish blurb"}, 5*day - time.Minute},
		{site{ocean: original, front: "publish blurb", travel: original}, 7 * day},
	} {
		next, err := n.Sync()
		check(t, err)
		n.expectSite(t, stage.site)
		if next == nil || !next.Equal(launch.Add(stage.wake)) {
			t.Fatalf("at %v, the next deadline is %v", n.now, next)
		}
		n.now = *next
	}
}

func TestOneTitlesOutageDoesNotHoldUpAnothersWithdrawal(t *testing.T) {
	n := newNewsroom(t)
	check(t, reportFeature(n.Scheduler, "reef", twoTitles))
	n.syncAt(t, 0, nil)
	n.syncAt(t, 2*day, nil)
	n.titleDown = "ocean"
	n.syncAt(t, 30*day, errOutage)
	n.expectSite(t, site{ocean: original, front: "publish blurb"})
	n.titleDown = ""
	n.syncAt(t, 30*day, nil)
	n.expectSite(t, site{})
}

func TestWithdrawalsGoAheadAndPublicationsWaitWhileTheStoreIsDown(t *testing.T) {
	n := newNewsroom(t)
	check(t, reportFeature(n.Scheduler, "reef", twoTitles))
	n.syncAt(t, 0, nil)
	n.isStoreDown = true
	check(t, n.Scheduler.RevokeApproval(ocean, "r7"))
	n.syncAt(t, 2*day, errOutage)
	n.expectSite(t, site{})
	n.isStoreDown = false
	n.syncAt(t, 2*day, nil)
	n.expectSite(t, site{travel: original})
}

func TestALapsedPictureIsReplacedWhileTheStoreIsDown(t *testing.T) {
	n := newNewsroom(t)
	check(t, reportFeature(n.Scheduler, "reef", twoTitles))
	n.syncAt(t, 0, nil)
	n.syncAt(t, 2*day, nil)
	n.isStoreDown = true
	n.syncAt(t, 8*day, errOutage)
	n.expectSite(t, site{ocean: fallback, front: "publish blurb", travel: fallback})
	n.syncAt(t, 30*day, errOutage)
	n.expectSite(t, site{})
}

func TestACorrectionReplacesItsRevisionWhileTheStoreIsDown(t *testing.T) {
	n := newNewsroom(t)
	check(t, reportFeature(n.Scheduler, "reef", twoTitles))
	n.syncAt(t, 0, nil)
	n.isStoreDown = true
	check(t, n.Scheduler.AddRevision("reef", embargo.Revision{ID: "r8"}))
	check(t, n.Scheduler.Approve(ocean, "r8"))
	n.syncAt(t, day, errOutage)
	n.expectSite(t, site{ocean: "replace with r8", front: "publish blurb"})
}

func TestReissuePutsTheSiteRightAfterACrashWhileTheStoreWasDown(t *testing.T) {
	// The crash forgets a replacement on day 8, or a withdrawal on day 30.
	for _, crash := range []time.Duration{8 * day, 30 * day} {
		n := newNewsroom(t)
		check(t, reportFeature(n.Scheduler, "reef", twoTitles))
		n.syncAt(t, 0, nil)
		n.isStoreDown = true
		n.syncAt(t, crash, errOutage)
		n.isStoreDown = false
		n.recoverFromCrash(t)

		// With the first picture renewed, the snapshot by itself gives no reason to change ocean.
		renewal := licenseUntil(launch.Add(60*day), twoTitles)
		check(t, n.Scheduler.SetLicense("reef-agency.jpg", "contract-3", renewal))
		n.syncAt(t, 31*day, nil)
		n.expectSite(t, site{ocean: original, front: "publish blurb", travel: original})
	}
}

func TestAnEmbargoReportedDuringASyncStopsThePublication(t *testing.T) {
	n := newNewsroom(t)
	check(t, reportFeature(n.Scheduler, "reef", twoTitles))
	n.Store = func([]byte) error { return n.Scheduler.SetEmbargo("reef", "court", launch.Add(day)) }
	n.CarryOut = func(instruction embargo.Instruction) error {
		err := n.carryOut(instruction)
		n.expectSite(t, site{})
		return err
	}
	n.syncAt(t, 0, nil)
}

func TestAPictureThatLapsesDuringASyncIsNotPublished(t *testing.T) {
	n := newNewsroom(t)
	check(t, reportFeature(n.Scheduler, "reef", twoTitles))
	n.Store = func([]byte) error {
		n.now = n.now.Add(time.Second)
		return nil
	}
	n.syncAt(t, 7*day-time.Second, nil)
	n.expectSite(t, site{ocean: "publish r7 + reef-freelance.jpg", front: "publish blurb"})
}

func TestALapsedPictureInAnUnconfirmedEditionIsReplacedWhileTheStoreIsDown(t *testing.T) {
	carryOn := func(*newsroom, *testing.T) {}
	for _, interrupt := range []func(*newsroom, *testing.T){carryOn, (*newsroom).restart, (*newsroom).recoverFromCrash} {
		n := newNewsroom(t)
		check(t, reportFeature(n.Scheduler, "reef", twoTitles))

		// The edition goes up, but the site's answer is lost.
		n.CarryOut = func(instruction embargo.Instruction) error {
			return errors.Join(n.carryOut(instruction), errOutage)
		}
		n.syncAt(t, 0, errOutage)
		n.CarryOut = n.carryOut
		interrupt(n, t)

		n.isStoreDown = true
		n.syncAt(t, 8*day, errOutage)
		n.expectSite(t, site{ocean: "publish r7 + reef-freelance.jpg"})
	}
}

func TestAStoryThatWasEmbargoedJustBeforeACrashStaysDown(t *testing.T) {
	n := newNewsroom(t)
	check(t, reportFeature(n.Scheduler, "reef", twoTitles))
	n.syncAt(t, 0, nil)
	n.isStoreDown = true
	n.report(t, func(s *embargo.Scheduler) error { return s.SetEmbargo("reef", "court", launch.Add(5*day)) })
	n.syncAt(t, day, errOutage)
	n.expectSite(t, site{})

	n.isStoreDown = false
	n.recoverFromCrash(t)
	n.syncAt(t, day, nil)
	n.expectSite(t, site{})
	n.syncAt(t, 5*day, nil)
	n.expectSite(t, site{ocean: original, front: "publish blurb"})
	n.syncAt(t, 6*day, nil)
	n.expectSite(t, site{ocean: original, front: "publish blurb", travel: original})
}

func TestRecoveryGivesNoSchedulerIfItsReportsCannotBeRepeated(t *testing.T) {
	n := newNewsroom(t)
	n.syncAt(t, 0, nil)
	var recovered Publisher
	err := recovered.Recover(n.snapshot, []Report{func(*embargo.Scheduler) error { return errOutage }})
	if recovered.Scheduler != nil || !errors.Is(err, errOutage) {
		t.Fatalf("Recover gave %v, %v", recovered.Scheduler, err)
	}
}

func TestAPlaceThatIsUnscheduledDuringASyncIsNotPublished(t *testing.T) {
	n := newNewsroom(t)
	check(t, reportFeature(n.Scheduler, "reef", twoTitles))
	n.Store = func([]byte) error {
		n.Store = n.store
		return n.Scheduler.Unschedule(ocean)
	}
	n.CarryOut = func(instruction embargo.Instruction) error {
		err := n.carryOut(instruction)
		n.expectSite(t, site{})
		return err
	}
	n.syncAt(t, 0, nil)
}

func TestReissuingDuringASaveDoesNotLetAPlaceGoUpUnstored(t *testing.T) {
	n := newNewsroom(t)
	check(t, reportFeature(n.Scheduler, "reef", twoTitles))
	n.Store = func(snapshot []byte) error {
		n.Store = n.store
		return errors.Join(n.store(snapshot), n.Scheduler.Reissue())
	}
	n.syncAt(t, -day, nil)
	n.isStoreDown = true
	n.syncAt(t, 0, errOutage)
	n.expectSite(t, site{})
}
