package main

import (
	"errors"
	"time"

	"stet/embargo"
)

// A Report makes exactly one report, such as one call of Approve.
type Report func(*embargo.Scheduler) error

// Restart carries on from the stored snapshot, if nothing has happened since it was saved.
func (p *Publisher) Restart(snapshot []byte) error {
	return p.resume(snapshot, func(*embargo.Scheduler) error { return nil })
}

// Recover carries on from a stored snapshot after a crash, which loses whatever happened since.
// reports has to hold every report that was accepted since then, in order, or a lost embargo or
// revocation would put its story back up. It may start with earlier ones.
func (p *Publisher) Recover(snapshot []byte, reports []Report) error {
	return p.resume(snapshot, func(scheduler *embargo.Scheduler) error {
		return errors.Join(repeatReports(scheduler, reports), scheduler.Reissue())
	})
}

// resume restores a Scheduler, and has catchUp bring it up to date. If either fails, the Publisher
// stays as it was.
func (p *Publisher) resume(snapshot []byte, catchUp func(*embargo.Scheduler) error) error {
	scheduler, err := embargo.Restore(snapshot)
	if err != nil {
		return err
	}
	if err := catchUp(scheduler); err != nil {
		return errors.Join(err, scheduler.Close())
	}
	p.Scheduler, p.stored = scheduler, snapshot
	return nil
}

// A report from before the snapshot is refused if its place had been unscheduled by then. Skipping
// it won't do, since an edition's unscheduling has to take off any teasers that were just repeated.
// So the place is put back, with dates that ended long ago, until its unscheduling is repeated.
func repeatReports(scheduler *embargo.Scheduler, reports []Report) error {
	longAgo := time.Time{}.AddDate(-1, 0, 0)
	var putBack []embargo.Place
	for _, report := range reports {
		err := report(scheduler)
		var refused embargo.ProblemNotScheduled
		if errors.As(err, &refused) {
			putBack = append(putBack, refused.Value)
			err = errors.Join(scheduler.Schedule(refused.Value, embargo.Window{Until: &longAgo}), report(scheduler))
		}
		if err != nil {
			return err
		}
	}

	// If a place still has those dates, a report is missing, and the refusal was right.
	for _, place := range putBack {
		decision, err := scheduler.Decide(place, longAgo)
		if err == nil && decision == (embargo.DecisionHold{Value: embargo.ReasonWindowClosed{}}) {
			return embargo.ProblemNotScheduled{Value: place}
		}
	}
	return nil
}
