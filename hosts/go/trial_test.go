package main

import (
	"errors"
	"fmt"
	"math/rand/v2"
	"slices"
	"strings"
	"testing"
	"time"

	"stet/embargo"
)

// trial runs a Publisher through crashes, and random reports, delays and outages, which also come in
// the middle of a Sync. It judges the site by its own record of the reports, not by the Scheduler.
type trial struct {
	*newsroom
	t      *testing.T
	rng    *rand.Rand
	isCalm bool // The site works, and nothing happens during a Sync.

	unscheduled    map[embargo.Place]bool
	approved       map[embargo.Place]string
	licensedUntil  map[string]time.Time
	embargoedUntil time.Time

	// Ocean's time on the site, and what the stored snapshot knows of it.
	upTime, storedUpTime stopwatch
}

type stopwatch struct {
	counted time.Duration
	since   time.Time // Zero while it's stopped.
}

func (s stopwatch) read(now time.Time) time.Duration {
	if s.since.IsZero() {
		return s.counted
	}
	return s.counted + now.Sub(s.since)
}

func (s *stopwatch) set(isRunning bool, now time.Time) {
	*s = stopwatch{counted: s.read(now)}
	if isRunning {
		s.since = now
	}
}

var trialPictures = []string{"reef-agency.jpg", "reef-freelance.jpg"}

func newTrial(t *testing.T, seed uint64) *trial {
	r := &trial{
		newsroom: newNewsroom(t),
		t:        t,
		rng:      rand.New(rand.NewPCG(seed, 0)),
		approved: map[embargo.Place]string{ocean: "r7", travel: "r7", front: "blurb"},
		licensedUntil: map[string]time.Time{
			trialPictures[0]: launch.Add(7 * day),
			trialPictures[1]: launch.Add(30 * day),
		},
		embargoedUntil: launch,
		unscheduled:    map[embargo.Place]bool{},
	}
	check(t, reportFeature(r.Scheduler, "reef", twoTitles))
	check(t, r.save())
	r.now, r.Store, r.CarryOut = launch, r.slowStore, r.unreliableSite
	return r
}

// allowed describes what a place may show now, and is empty if it may show nothing.
func (r *trial) allowed(place embargo.Place) string {
	switch {
	case r.now.Before(r.embargoedUntil),
		place == travel && r.upTime.read(r.now) < 2*day,
		place == front && (r.shown(ocean) == "" || r.allowed(ocean) == ""):
		return ""
	case r.approved[place] != "r7":
		return r.approved[place]
	}
	for _, picture := range trialPictures {
		if r.now.Before(r.licensedUntil[picture]) {
			return "r7 + " + picture
		}
	}
	return ""
}

func (r *trial) shown(place embargo.Place) string {
	return strings.TrimPrefix(strings.TrimPrefix(r.site[place], "publish "), "replace with ")
}

func (r *trial) expectRight(place embargo.Place) {
	r.t.Helper()
	if shown, allowed := r.shown(place), r.allowed(place); shown != allowed {
		r.t.Fatalf("at %v, %v shows %q, want %q", r.now, place, shown, allowed)
	}
}

// Nothing may go up in a place that a restart would take to be down.
func (r *trial) expectStoredAsLive(place embargo.Place) {
	r.t.Helper()
	restarted, err := embargo.Restore(r.snapshot)
	check(r.t, err)
	defer restarted.Close()
	live, err := restarted.PossiblyLive()
	check(r.t, err)
	if !slices.Contains(live, place) {
		r.t.Fatalf("at %v, %v is put up, though it's stored as down", r.now, place)
	}
}

func (r *trial) expectNotScheduled(place embargo.Place, err error) {
	r.t.Helper()
	if !errors.Is(err, embargo.ProblemNotScheduled{Value: place}) {
		r.t.Fatalf("%v is unscheduled, and a report on it gave %v", place, err)
	}
}

// happen makes one report, reissues, or lets some time pass.
func (r *trial) happen() {
	place := featurePlaces[r.rng.IntN(len(featurePlaces))]
	picture := trialPictures[r.rng.IntN(len(trialPictures))]
	revision := []string{"r7", "blurb"}[r.rng.IntN(2)]
	soon := r.now.Add(time.Duration(r.rng.IntN(4)) * day)
	switch r.rng.IntN(10) {
	case 0, 1:
		if r.unscheduled[place] {
			delete(r.unscheduled, place)
			r.report(r.t, schedule(place, embargo.Window{}))
		}
		r.approved[place] = revision
		r.report(r.t, approve(place, revision))
	case 2:
		if r.unscheduled[place] {
			r.expectNotScheduled(place, r.Scheduler.RevokeApproval(place, revision))
			return
		}
		if r.approved[place] == revision {
			delete(r.approved, place)
		}
		r.report(r.t, revokeApproval(place, revision))
	case 3:
		r.embargoedUntil = soon
		r.report(r.t, func(s *embargo.Scheduler) error { return s.SetEmbargo("reef", "journal", soon) })
	case 4, 5:
		r.licensedUntil[picture] = soon
		contract := map[string]string{trialPictures[0]: "contract-1", trialPictures[1]: "contract-2"}[picture]
		license := licenseUntil(soon, twoTitles)
		r.report(r.t, func(s *embargo.Scheduler) error { return s.SetLicense(picture, contract, license) })
	case 6:
		if r.unscheduled[place] {
			r.expectNotScheduled(place, r.Scheduler.Unschedule(place))
			return
		}
		r.unscheduled[place], r.approved[place] = true, ""
		if place == ocean {
			r.unscheduled[front], r.approved[front] = true, ""
		}
		r.report(r.t, unschedule(place))
	case 7:
		if r.rng.IntN(3) == 0 { // Rarely, since it would hide other bugs.
			check(r.t, r.Scheduler.Reissue())
		}
	default:
		r.now = soon
	}
}

func (r *trial) isUnlucky() bool { return !r.isCalm && r.rng.IntN(4) == 0 }

func (r *trial) meanwhile() {
	if r.isUnlucky() {
		r.happen()
	}
}

func (r *trial) slowStore(snapshot []byte) error {
	r.meanwhile()
	if !r.isStoreDown {
		r.storedUpTime = r.upTime
	}
	return r.store(snapshot)
}

// unreliableSite may fail before an instruction takes effect, or after.
func (r *trial) unreliableSite(instruction embargo.Instruction) error {
	defer r.meanwhile()
	if instruction.Action != (embargo.ActionWithdraw{}) {
		r.expectStoredAsLive(instruction.Place)
	}
	if r.isUnlucky() {
		return errOutage
	}
	check(r.t, r.carryOut(instruction))
	if r.shown(instruction.Place) != "" {
		r.expectRight(instruction.Place)
	}
	if instruction.Place == ocean {
		r.upTime.set(r.shown(ocean) != "", r.now)
	}
	if r.isUnlucky() {
		return errOutage
	}
	return nil
}

func (r *trial) sync() {
	r.isCalm = r.rng.IntN(2) == 0
	if r.rng.IntN(4) == 0 {
		r.isStoreDown = !r.isStoreDown
	}
	mayFail := r.isStoreDown || !r.isCalm
	if _, err := r.Sync(); err != nil && !(mayFail && errors.Is(err, errOutage)) {
		r.t.Fatal(err)
	}
	if r.isCalm {
		r.expectSiteRight()
	}
}

func (r *trial) expectSiteRight() {
	for _, place := range featurePlaces {
		// Nothing wrong may stay up, but a place that's down may wait for the store. A sister waits
		// longer if a publication's confirmation was lost, or a withdrawal was slow.
		mayWait := r.isStoreDown || place == travel
		if r.shown(place) != "" || !mayWait {
			r.expectRight(place)
		}
	}
}

func TestTheSiteFollowsTheRulesWhateverHappens(t *testing.T) {
	forSeeds(t, func(r *trial) {
		for range 60 {
			r.happen()
			if r.rng.IntN(10) == 0 {
				r.recoverFromCrash(r.t)
				r.upTime = r.storedUpTime // A withdrawal that's lost doesn't stop the period.
			}
			r.sync()
		}
	})
}

// forSeeds runs a test on one new trial after another, until it fails.
func forSeeds(t *testing.T, test func(*trial)) {
	for seed := range uint64(200) {
		if !t.Run(fmt.Sprint("seed ", seed), func(t *testing.T) { test(newTrial(t, seed)) }) {
			return
		}
	}
}
