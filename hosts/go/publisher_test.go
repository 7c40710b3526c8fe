package main

import (
	"errors"
	"maps"
	"testing"
	"time"

	"stet/embargo"
)

type site = map[embargo.Place]string

// newsroom is a Publisher with a fake site, store and clock.
type newsroom struct {
	Publisher
	now         time.Time
	site        site
	snapshot    []byte
	journal     []Report
	isStoreDown bool
	titleDown   string
}

var errOutage = errors.New("outage")

func newNewsroom(t *testing.T) *newsroom {
	scheduler, err := embargo.NewScheduler()
	check(t, err)
	n := &newsroom{site: site{}}
	now := func() time.Time { return n.now }
	n.Publisher = Publisher{Scheduler: scheduler, Now: now, Store: n.store, CarryOut: n.carryOut}
	t.Cleanup(func() { n.Scheduler.Close() })
	return n
}

func (n *newsroom) store(snapshot []byte) error {
	if n.isStoreDown {
		return errOutage
	}
	n.snapshot = snapshot
	return nil
}

func (n *newsroom) carryOut(instruction embargo.Instruction) error {
	switch {
	case instruction.Place.Title == n.titleDown:
		return errOutage
	case instruction.Action == embargo.ActionWithdraw{}:
		delete(n.site, instruction.Place)
	default:
		n.site[instruction.Place] = describe(instruction.Action)
	}
	return nil
}

func (n *newsroom) syncAt(t *testing.T, sinceLaunch time.Duration, want error) {
	t.Helper()
	n.now = launch.Add(sinceLaunch)
	if _, err := n.Sync(); !errors.Is(err, want) {
		t.Fatalf("Sync gave %v, want %v", err, want)
	}
}

// report makes a report, and keeps it in the journal.
func (n *newsroom) report(t *testing.T, report Report) {
	t.Helper()
	check(t, report(n.Scheduler))
	n.journal = append(n.journal, report)
}

func (n *newsroom) restart(t *testing.T) {
	t.Helper()
	n.stop(t)
	check(t, n.Restart(n.snapshot))
}

func (n *newsroom) recoverFromCrash(t *testing.T) {
	t.Helper()
	n.stop(t)
	check(t, n.Recover(n.snapshot, n.journal))
}

// stop loses all that the Publisher has in memory.
func (n *newsroom) stop(t *testing.T) {
	t.Helper()
	check(t, n.Scheduler.Close())
	n.Publisher = Publisher{Now: n.Now, Store: n.Store, CarryOut: n.CarryOut}
}

func (n *newsroom) expectSite(t *testing.T, want site) {
	t.Helper()
	if !maps.Equal(n.site, want) {
		t.Fatalf("the site has %v, want %v", n.site, want)
	}
}

func check(t *testing.T, err error) {
	t.Helper()
	if err != nil {
		t.Fatal(err)
	}
}

var (
	ocean, travel = edition("reef", "ocean"), edition("reef", "travel")
	front         = teaser("reef", "ocean")
	twoTitles     = []string{"ocean", "travel"}
)

const (
	original = "publish r7 + reef-agency.jpg"
	fallback = "replace with r7 + reef-freelance.jpg"
)

func TestExclusivePeriodRunsFromTheRealPublicationAndSurvivesARestart(t *testing.T) {
	n := newNewsroom(t)
	check(t, reportFeature(n.Scheduler, "reef", twoTitles))
	n.titleDown = "ocean"
	n.syncAt(t, 0, errOutage)
	n.expectSite(t, site{})
	n.titleDown = ""
	n.syncAt(t, day, nil)

	n.restart(t)
	n.syncAt(t, 3*day-time.Nanosecond, nil)
	n.expectSite(t, site{ocean: original, front: "publish blurb"})
	n.syncAt(t, 3*day, nil)
	n.expectSite(t, site{ocean: original, front: "publish blurb", travel: original})
}

func TestSleepingUntilEachDeadlineGivesTheFirstTitleItsWholePeriod(t *testing.T) {
	n := newNewsroom(t)
	check(t, reportFeature(n.Scheduler, "reef", twoTitles))
	n.syncAt(t, 0, nil)
	check(t, n.Scheduler.SetEmbargo("reef", "court", launch.Add(3*day)))
	n.now = launch.Add(time.Minute)
	for _, stage := range []struct {
		site site
		wake time.Duration
	}{
		{site{}, 3 * day},
		{site{ocean: original, front: "publish blurb"}, 5*day - time.Minute},
		{site{ocean: original, front: "publish blurb", travel: original}, 7 * day},
	} {
		next, err := n.Sync()
		check(t, err)
		n.expectSite(t, stage.site)
		if next == nil || !next.Equal(launch.Add(stage.wake)) {
			t.Fatalf("at %v, the next deadline is %v", n.now, next)
		}
		n.now = *next
	}
}

func TestOneTitlesOutageDoesNotHoldUpAnothersWithdrawal(t *testing.T) {
	n := newNewsroom(t)
	check(t, reportFeature(n.Scheduler, "reef", twoTitles))
	n.syncAt(t, 0, nil)
	n.syncAt(t, 2*day, nil)
	n.titleDown = "ocean"
	n.syncAt(t, 30*day, errOutage)
	n.expectSite(t, site{ocean: original, front: "publish blurb"})
	n.titleDown = ""
	n.syncAt(t, 30*day, nil)
	n.expectSite(t, site{})
}

func TestWithdrawalsGoAheadAndPublicationsWaitWhileTheStoreIsDown(t *testing.T) {
	n := newNewsroom(t)
	check(t, reportFeature(n.Scheduler, "reef", twoTitles))
	n.syncAt(t, 0, nil)
	n.isStoreDown = true
	check(t, n.Scheduler.RevokeApproval(ocean, "r7"))
	n.syncAt(t, 2*day, errOutage)
	n.expectSite(t, site{})
	n.isStoreDown = false
	n.syncAt(t, 2*day, nil)
	n.expectSite(t, site{travel: original})
}

func TestALapsedPictureIsReplacedWhileTheStoreIsDown(t *testing.T) {
	n := newNewsroom(t)
	check(t, reportFeature(n.Scheduler, "reef", twoTitles))
	n.syncAt(t, 0, nil)
	n.syncAt(t, 2*day, nil)
	n.isStoreDown = true
	n.syncAt(t, 8*day, errOutage)
	n.expectSite(t, site{ocean: fallback, front: "publish blurb", travel: fallback})
	n.syncAt(t, 30*day, errOutage)
	n.expectSite(t, site{})
}

func TestACorrectionReplacesItsRevisionWhileTheStoreIsDown(t *testing.T) {
	n := newNewsroom(t)
	check(t, reportFeature(n.Scheduler, "reef", twoTitles))
	n.syncAt(t, 0, nil)
	n.isStoreDown = true
	check(t, n.Scheduler.AddRevision("reef", embargo.Revision{ID: "r8"}))
	check(t, n.Scheduler.Approve(ocean, "r8"))
	n.syncAt(t, day, errOutage)
	n.expectSite(t, site{ocean: "replace with r8", front: "publish blurb"})
}

func TestReissuePutsTheSiteRightAfterACrashWhileTheStoreWasDown(t *testing.T) {
	// The crash forgets a replacement on day 8, or a withdrawal on day 30.
	for _, crash := range []time.Duration{8 * day, 30 * day} {
		n := newNewsroom(t)
		check(t, reportFeature(n.Scheduler, "reef", twoTitles))
		n.syncAt(t, 0, nil)
		n.isStoreDown = true
		n.syncAt(t, crash, errOutage)
		n.isStoreDown = false
		n.recoverFromCrash(t)

		// With the first picture renewed, the snapshot by itself gives no reason to change ocean.
		renewal := licenseUntil(launch.Add(60*day), twoTitles)
		check(t, n.Scheduler.SetLicense("reef-agency.jpg", "contract-3", renewal))
		n.syncAt(t, 31*day, nil)
		n.expectSite(t, site{ocean: original, front: "publish blurb", travel: original})
	}
}

func TestAnEmbargoReportedDuringASyncStopsThePublication(t *testing.T) {
	n := newNewsroom(t)
	check(t, reportFeature(n.Scheduler, "reef", twoTitles))
	n.Store = func([]byte) error { return n.Scheduler.SetEmbargo("reef", "court", launch.Add(day)) }
	n.CarryOut = func(instruction embargo.Instruction) error {
		err := n.carryOut(instruction)
		n.expectSite(t, site{})
		return err
	}
	n.syncAt(t, 0, nil)
}

func TestAPictureThatLapsesDuringASyncIsNotPublished(t *testing.T) {
	n := newNewsroom(t)
	check(t, reportFeature(n.Scheduler, "reef", twoTitles))
	n.Store = func([]byte) error {
		n.now = n.now.Add(time.Second)
		return nil
	}
	n.syncAt(t, 7*day-time.Second, nil)
	n.expectSite(t, site{ocean: "publish r7 + reef-freelance.jpg", front: "publish blurb"})
}

func TestALapsedPictureInAnUnconfirmedEditionIsReplacedWhileTheStoreIsDown(t *testing.T) {
	carryOn := func(*newsroom, *testing.T) {}
	for _, interrupt := range []func(*newsroom, *testing.T){carryOn, (*newsroom).restart, (*newsroom).recoverFromCrash} {
		n := newNewsroom(t)
		check(t, reportFeature(n.Scheduler, "reef", twoTitles))

		// The edition goes up, but the site's answer is lost.
		n.CarryOut = func(instruction embargo.Instruction) error {
			return errors.Join(n.carryOut(instruction), errOutage)
		}
		n.syncAt(t, 0, errOutage)
		n.CarryOut = n.carryOut
		interrupt(n, t)

		n.isStoreDown = true
		n.syncAt(t, 8*day, errOutage)
		n.expectSite(t, site{ocean: "publish r7 + reef-freelance.jpg"})
	}
}

func TestAStoryThatWasEmbargoedJustBeforeACrashStaysDown(t *testing.T) {
	n := newNewsroom(t)
	check(t, reportFeature(n.Scheduler, "reef", twoTitles))
	n.syncAt(t, 0, nil)
	n.isStoreDown = true
	n.report(t, func(s *embargo.Scheduler) error { return s.SetEmbargo("reef", "court", launch.Add(5*day)) })
	n.syncAt(t, day, errOutage)
	n.expectSite(t, site{})

	n.isStoreDown = false
	n.recoverFromCrash(t)
	n.syncAt(t, day, nil)
	n.expectSite(t, site{})
	n.syncAt(t, 5*day, nil)
	n.expectSite(t, site{ocean: original, front: "publish blurb"})
	n.syncAt(t, 6*day, nil)
	n.expectSite(t, site{ocean: original, front: "publish blurb", travel: original})
}

func TestRecoveryGivesNoSchedulerIfItsReportsCannotBeRepeated(t *testing.T) {
	n := newNewsroom(t)
	n.syncAt(t, 0, nil)
	var recovered Publisher
	err := recovered.Recover(n.snapshot, []Report{func(*embargo.Scheduler) error { return errOutage }})
	if recovered.Scheduler != nil || !errors.Is(err, errOutage) {
		t.Fatalf("Recover gave %v, %v", recovered.Scheduler, err)
	}
}

func TestAPlaceThatIsUnscheduledDuringASyncIsNotPublished(t *testing.T) {
	n := newNewsroom(t)
	check(t, reportFeature(n.Scheduler, "reef", twoTitles))
	n.Store = func([]byte) error {
		n.Store = n.store
		return n.Scheduler.Unschedule(ocean)
	}
	n.CarryOut = func(instruction embargo.Instruction) error {
		err := n.carryOut(instruction)
		n.expectSite(t, site{})
		return err
	}
	n.syncAt(t, 0, nil)
}

func TestReissuingDuringASaveDoesNotLetAPlaceGoUpUnstored(t *testing.T) {
	n := newNewsroom(t)
	check(t, reportFeature(n.Scheduler, "reef", twoTitles))
	n.Store = func(snapshot []byte) error {
		n.Store = n.store
		return errors.Join(n.store(snapshot), n.Scheduler.Reissue())
	}
	n.syncAt(t, -day, nil)
	n.isStoreDown = true
	n.syncAt(t, 0, errOutage)
	n.expectSite(t, site{})
}
