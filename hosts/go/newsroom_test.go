package main

import (
	"errors"
	"maps"
	"sync"
	"testing"
	"time"

	"stet/embargo"
)

type site = map[embargo.Place]string

// newsroom is a Publisher with a fake site, store and clock.
type newsroom struct {
	Publisher
	now         time.Time
	site        site
	snapshot    []byte
	journal     []Report
	isStoreDown bool
	titleDown   string
}

var errOutage = errors.New("outage")

func newNewsroom(t *testing.T) *newsroom {
	scheduler, err := embargo.NewScheduler()
	check(t, err)
	n := &newsroom{site: site{}}
	now := func() time.Time { return n.now }
	n.Publisher = Publisher{Scheduler: scheduler, Now: now, Store: n.store, CarryOut: n.carryOut}
	t.Cleanup(func() { n.Scheduler.Close() })
	return n
}

// launchInOcean gives a newsroom in which the demo's feature has just gone up, in ocean alone. It
// also gives the snapshot that was stored before that.
func launchInOcean(t *testing.T) (n *newsroom, beforeLaunch []byte) {
	t.Helper()
	n = newNewsroom(t)
	check(t, reportFeature(n.Scheduler, "reef", []string{"ocean"}))
	n.syncAt(t, -day, nil)
	beforeLaunch = n.snapshot
	n.syncAt(t, 0, nil)
	n.expectSite(t, site{ocean: original, front: "publish blurb"})
	return n, beforeLaunch
}

func (n *newsroom) store(snapshot []byte) error {
	if n.isStoreDown {
		return errOutage
	}
	n.snapshot = snapshot
	return nil
}

func (n *newsroom) carryOut(instruction embargo.Instruction) error {
	switch {
	case instruction.Place.Title == n.titleDown:
		return errOutage
	case instruction.Action == embargo.ActionWithdraw{}:
		delete(n.site, instruction.Place)
	default:
		n.site[instruction.Place] = describe(instruction.Action)
	}
	return nil
}

func (n *newsroom) syncAt(t *testing.T, sinceLaunch time.Duration, want error) {
	t.Helper()
	n.now = launch.Add(sinceLaunch)
	if _, err := n.Sync(); !errors.Is(err, want) {
		t.Fatalf("Sync gave %v, want %v", err, want)
	}
}

// report makes a report, and keeps it in the journal.
func (n *newsroom) report(t *testing.T, report Report) {
	t.Helper()
	check(t, report(n.Scheduler))
	n.journal = append(n.journal, report)
}

func (n *newsroom) restart(t *testing.T) {
	t.Helper()
	n.stop(t)
	check(t, n.Restart(n.snapshot))
}

func (n *newsroom) recoverFromCrash(t *testing.T) {
	t.Helper()
	n.stop(t)
	check(t, n.Recover(n.snapshot, n.journal))
}

// stop loses all that the Publisher has in memory.
func (n *newsroom) stop(t *testing.T) {
	t.Helper()
	check(t, n.Scheduler.Close())
	n.Publisher = Publisher{Now: n.Now, Store: n.Store, CarryOut: n.CarryOut}
}

func (n *newsroom) expectSite(t *testing.T, want site) {
	t.Helper()
	if !maps.Equal(n.site, want) {
		t.Fatalf("the site has %v, want %v", n.site, want)
	}
}

const desks = 8

// syncWhileDesksWork gives each desk a goroutine, and syncs at launch again and again beside them.
// It returns when they've all finished.
func (n *newsroom) syncWhileDesksWork(t *testing.T, work func(desk int)) {
	t.Helper()
	var running sync.WaitGroup
	defer running.Wait()
	for desk := range desks {
		running.Add(1)
		go func() {
			defer running.Done()
			work(desk)
		}()
	}
	for range 50 {
		n.syncAt(t, 0, nil)
	}
}
