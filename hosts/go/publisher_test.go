package main

import (
	"errors"
	"testing"
	"time"

	"stet/embargo"
)

func TestSleepingUntilEachDeadlineGivesTheFirstTitleItsWholePeriod(t *testing.T) {
	n := newNewsroom(t)
	check(t, reportFeature(n.Scheduler, "reef", twoTitles))
	n.syncAt(t, 0, nil)
	check(t, n.Scheduler.SetEmbargo("reef", "court", launch.Add(3*day)))
	n.now = launch.Add(time.Minute)
	for _, stage := range []struct {
		site site
		wake time.Duration
	}{
		{site{}, 3 * day},
		{site{ocean: original, front: "publish blurb"}, 5*day - time.Minute},
		{site{ocean: original, front: "publish blurb", travel: original}, 7 * day},
	} {
		next, err := n.Sync()
		check(t, err)
		n.expectSite(t, stage.site)
		if next == nil || !next.Equal(launch.Add(stage.wake)) {
			t.Fatalf("at %v, the next deadline is %v", n.now, next)
		}
		n.now = *next
	}
}

func TestOneTitlesOutageDoesNotHoldUpAnothersWithdrawal(t *testing.T) {
	n := newNewsroom(t)
	check(t, reportFeature(n.Scheduler, "reef", twoTitles))
	n.syncAt(t, 0, nil)
	n.syncAt(t, 2*day, nil)
	n.titleDown = "ocean"
	n.syncAt(t, 30*day, errOutage)
	n.expectSite(t, site{ocean: original, front: "publish blurb"})
	n.titleDown = ""
	n.syncAt(t, 30*day, nil)
	n.expectSite(t, site{})
}

func TestALapsedPictureStaysUpWhileItsReplacementFails(t *testing.T) {
	n, _ := launchInOcean(t)
	n.CarryOut = func(instruction embargo.Instruction) error {
		if _, isReplace := instruction.Action.(embargo.ActionReplace); isReplace {
			return errOutage
		}
		return n.carryOut(instruction)
	}
	n.now = launch.Add(7 * day)
	if next, err := n.Sync(); next != nil || !errors.Is(err, errOutage) {
		t.Fatalf("Sync gave %v, %v", next, err)
	}
	n.expectSite(t, site{ocean: original, front: "publish blurb"})

	n.CarryOut = n.carryOut
	n.now = launch.Add(7*day + time.Hour)
	if next, err := n.Sync(); err != nil || next == nil || !next.Equal(launch.Add(30*day)) {
		t.Fatalf("Sync gave %v, %v", next, err)
	}
	n.expectSite(t, site{ocean: fallback, front: "publish blurb"})
}

func TestWithdrawalsGoAheadAndPublicationsWaitWhileTheStoreIsDown(t *testing.T) {
	n := newNewsroom(t)
	check(t, reportFeature(n.Scheduler, "reef", twoTitles))
	n.syncAt(t, 0, nil)
	n.isStoreDown = true
	check(t, n.Scheduler.RevokeApproval(ocean, "r7"))
	n.syncAt(t, 2*day, errOutage)
	n.expectSite(t, site{})
	n.isStoreDown = false
	n.syncAt(t, 2*day, nil)
	n.expectSite(t, site{travel: original})
}

func TestALapsedPictureIsReplacedWhileTheStoreIsDown(t *testing.T) {
	n := newNewsroom(t)
	check(t, reportFeature(n.Scheduler, "reef", twoTitles))
	n.syncAt(t, 0, nil)
	n.syncAt(t, 2*day, nil)
	n.isStoreDown = true
	n.syncAt(t, 8*day, errOutage)
	n.expectSite(t, site{ocean: fallback, front: "publish blurb", travel: fallback})
	n.syncAt(t, 30*day, errOutage)
	n.expectSite(t, site{})
}

func TestACorrectionReplacesItsRevisionWhileTheStoreIsDown(t *testing.T) {
	n := newNewsroom(t)
	check(t, reportFeature(n.Scheduler, "reef", twoTitles))
	n.syncAt(t, 0, nil)
	n.isStoreDown = true
	check(t, n.Scheduler.AddRevision("reef", embargo.Revision{ID: "r8"}))
	check(t, n.Scheduler.Approve(ocean, "r8"))
	n.syncAt(t, day, errOutage)
	n.expectSite(t, site{ocean: "replace with r8", front: "publish blurb"})
}

func TestAnEmbargoReportedDuringASyncStopsThePublication(t *testing.T) {
	n := newNewsroom(t)
	check(t, reportFeature(n.Scheduler, "reef", twoTitles))
	n.Store = func([]byte) error { return n.Scheduler.SetEmbargo("reef", "court", launch.Add(day)) }
	n.CarryOut = func(instruction embargo.Instruction) error {
		err := n.carryOut(instruction)
		n.expectSite(t, site{})
		return err
	}
	n.syncAt(t, 0, nil)
}

func TestAPictureThatLapsesDuringASyncIsNotPublished(t *testing.T) {
	n := newNewsroom(t)
	check(t, reportFeature(n.Scheduler, "reef", twoTitles))
	n.Store = func([]byte) error {
		n.now = n.now.Add(time.Second)
		return nil
	}
	n.syncAt(t, 7*day-time.Second, nil)
	n.expectSite(t, site{ocean: "publish r7 + reef-freelance.jpg", front: "publish blurb"})
}

func TestAPlaceThatIsUnscheduledDuringASyncIsNotPublished(t *testing.T) {
	n := newNewsroom(t)
	check(t, reportFeature(n.Scheduler, "reef", twoTitles))
	n.Store = func([]byte) error {
		n.Store = n.store
		return n.Scheduler.Unschedule(ocean)
	}
	n.CarryOut = func(instruction embargo.Instruction) error {
		err := n.carryOut(instruction)
		n.expectSite(t, site{})
		return err
	}
	n.syncAt(t, 0, nil)
}

func TestReissuingDuringASaveDoesNotLetAPlaceGoUpUnstored(t *testing.T) {
	n := newNewsroom(t)
	check(t, reportFeature(n.Scheduler, "reef", twoTitles))
	n.Store = func(snapshot []byte) error {
		n.Store = n.store
		return errors.Join(n.store(snapshot), n.Scheduler.Reissue())
	}
	n.syncAt(t, -day, nil)
	n.isStoreDown = true
	n.syncAt(t, 0, errOutage)
	n.expectSite(t, site{})
}
