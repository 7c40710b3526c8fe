package main

import (
	"errors"
	"reflect"
	"sync"
	"time"

	"stet/embargo"
)

// Publisher connects a Scheduler to the system that keeps the content and the clock.
// Any goroutine may report to the Scheduler, but only one at a time should call Sync.
// Copy this file with recovery.go, which carries on after a restart or a crash.
type Publisher struct {
	Scheduler *embargo.Scheduler // Set this to a new one, or have Restart or Recover set it.
	Now       func() time.Time
	Store     func(snapshot []byte) error // It mustn't change the snapshot's bytes.

	// CarryOut mustn't return, even with an error, while the instruction could still take effect.
	// One that landed later, unconfirmed, could undo a newer one without the Scheduler knowing.
	CarryOut func(embargo.Instruction) error

	// The last snapshot that was stored, if there is one.
	stored []byte
}

var errOutOfDate = errors.New("the instruction is out of date")

// Sync carries out instructions until there are none left, and returns the next deadline, if any.
// Call it again at that deadline, after any report, and soon after an error.
func (p *Publisher) Sync() (*time.Time, error) {
	for {
		now := p.Now()
		instructions, err := p.Scheduler.Poll(now)
		if err != nil {
			return nil, err
		}

		confirmed, err := p.carryOutAll(instructions)
		if confirmed > 0 {
			continue // The confirmations have to be saved, and may release teasers.
		}
		if errors.Is(err, errOutOfDate) {
			continue // The next poll says what to do instead.
		}
		if err != nil {
			return nil, err
		}
		return p.Scheduler.NextDeadline(now)
	}
}

// carryOutAll saves the Scheduler, and then carries out and confirms its instructions.
// It goes on after an error, so that one title's outage doesn't hold up the others.
func (p *Publisher) carryOutAll(instructions []embargo.Instruction) (int, error) {
	saveErr := p.save()
	storedLive := sync.OnceValues(p.storedLive)
	confirmed, errs := 0, []error{saveErr}
	for _, instruction := range instructions {
		// No place goes up that a crash would make us forget. Any other instruction may remove
		// something that's no longer allowed, so it can't wait for the store.
		_, isPublish := instruction.Action.(embargo.ActionPublish)
		if saveErr != nil && isPublish {
			if live, err := storedLive(); !live[instruction.Place] {
				errs = append(errs, err)
				continue
			}
		}

		err := p.carryOutAndConfirm(instruction)
		if err == nil {
			confirmed++
		}
		errs = append(errs, err)
	}
	return confirmed, errors.Join(errs...)
}

func (p *Publisher) carryOutAndConfirm(instruction embargo.Instruction) error {
	if err := p.checkStillAllowed(instruction); err != nil {
		return err
	}
	if err := p.CarryOut(instruction); err != nil {
		return err
	}
	return p.Scheduler.Confirm(instruction, p.Now())
}

// checkStillAllowed gives errOutOfDate if the place may no longer show the instruction's content.
// Saving and the earlier instructions take time, in which an embargo may be reported or a license end.
func (p *Publisher) checkStillAllowed(instruction embargo.Instruction) error {
	var content embargo.Content
	switch action := instruction.Action.(type) {
	case embargo.ActionPublish:
		content = action.Value
	case embargo.ActionReplace:
		content = action.Value
	case embargo.ActionWithdraw:
		return nil
	}
	decision, err := p.Scheduler.Decide(instruction.Place, p.Now())
	if errors.As(err, new(embargo.ProblemNotScheduled)) {
		return errOutOfDate
	}
	if err != nil {
		return err
	}
	if !reflect.DeepEqual(decision, embargo.DecisionShow{Value: content}) {
		return errOutOfDate
	}
	return nil
}

func (p *Publisher) save() error {
	snapshot, err := p.Scheduler.Save()
	if err != nil {
		return err
	}
	if err := p.Store(snapshot); err != nil {
		return err
	}
	p.stored = snapshot
	return nil
}

// storedLive gives the places that may be live, going by the stored snapshot. The running Scheduler
// can't say, since Reissue puts every place in doubt.
func (p *Publisher) storedLive() (map[embargo.Place]bool, error) {
	if p.stored == nil {
		return nil, nil
	}
	stored, err := embargo.Restore(p.stored)
	if err != nil {
		return nil, err
	}
	defer stored.Close()

	places, err := stored.PossiblyLive()
	live := make(map[embargo.Place]bool, len(places))
	for _, place := range places {
		live[place] = true
	}
	return live, err
}
