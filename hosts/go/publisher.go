package main

import (
	"errors"
	"time"

	"stet/embargo"
)

// Publisher connects a Scheduler to the system that keeps the content and the clock.
// Any goroutine may report to the Scheduler, but only one at a time should call Sync.
type Publisher struct {
	Scheduler *embargo.Scheduler
	Now       func() time.Time
	Store     func(snapshot []byte) error

	// CarryOut mustn't return, even with an error, while the instruction could still take effect.
	// One that landed later, unconfirmed, could undo a newer one without the Scheduler knowing.
	CarryOut func(embargo.Instruction) error
}

// Sync carries out instructions until there are none left, and returns the next deadline, if any.
// Call it again at that deadline, after any report, and soon after an error.
func (p *Publisher) Sync() (*time.Time, error) {
	for {
		now := p.Now()
		instructions, err := p.Scheduler.Poll(now)
		if err != nil {
			return nil, err
		}

		confirmed, err := p.carryOutAll(instructions)
		if confirmed > 0 {
			continue // The confirmations have to be saved, and may release teasers.
		}
		if err != nil {
			return nil, err
		}
		return p.Scheduler.NextDeadline(now)
	}
}

// carryOutAll saves the Scheduler, and then carries out and confirms its instructions.
// It goes on after an error, so that one title's outage doesn't hold up the others.
func (p *Publisher) carryOutAll(instructions []embargo.Instruction) (int, error) {
	saveErr := p.save()
	confirmed, errs := 0, []error{saveErr}
	for _, instruction := range instructions {
		// No place goes up that a crash would make us forget. A withdrawal or a replacement removes
		// something that may no longer be shown, so it can't wait for the store. If we crash before
		// the store is back, call Reissue on the restored Scheduler.
		if _, isPublish := instruction.Action.(embargo.ActionPublish); isPublish && saveErr != nil {
			continue
		}

		err := p.CarryOut(instruction)
		if err == nil {
			err = p.Scheduler.Confirm(instruction, p.Now())
		}
		if err == nil {
			confirmed++
		}
		errs = append(errs, err)
	}
	return confirmed, errors.Join(errs...)
}

func (p *Publisher) save() error {
	snapshot, err := p.Scheduler.Save()
	if err != nil {
		return err
	}
	return p.Store(snapshot)
}
