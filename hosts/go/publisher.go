package main

import (
	"errors"
	"reflect"
	"sync"
	"time"

	"stet/embargo"
)

// Publisher connects a Scheduler to the system that keeps the content and the clock.
// Any goroutine may report to the Scheduler, but only one at a time should call Sync.
// Copy this file with recovery.go, which carries on after a restart or a crash.
type Publisher struct {
	Scheduler *embargo.Scheduler // Set this to a new one, or have Restart or Recover set it.
	Now       func() time.Time
	Store     func(snapshot []byte) error // It mustn't change the snapshot's bytes.

	// CarryOut mustn't return, even with an error, while the instruction could still take effect.
	// One that landed later, unconfirmed, could undo a newer one without the Scheduler knowing.
	CarryOut func(embargo.Instruction) error

	// The last snapshot that was stored, if there is one.
	stored []byte
}

// These say why an instruction was skipped.
var (
	errOutOfDate    = errors.New("the instruction is out of date")
	errHeldForStore = errors.New("the publication has to wait for the store")
)

// Sync carries out instructions until there are none left, and returns the next deadline, if any.
// Call it again at that deadline, after any report, and soon after an error.
func (p *Publisher) Sync() (*time.Time, error) {
	for {
		now := p.Now()
		instructions, err := p.Scheduler.Poll(now)
		if err != nil {
			return nil, err
		}

		confirmed, err := p.carryOutAll(instructions)
		if confirmed > 0 {
			continue // The confirmations have to be saved, and may release teasers.
		}
		if errors.Is(err, errOutOfDate) {
			continue // The next poll says what to do instead.
		}
		if err != nil {
			return nil, err
		}
		return p.Scheduler.NextDeadline(now)
	}
}

// carryOutAll saves the Scheduler, and then carries out and confirms its instructions, one at a
// time. It goes on after an error, so a title that fails doesn't stop the others. One that's slow
// to answer does delay them.
func (p *Publisher) carryOutAll(instructions []embargo.Instruction) (int, error) {
	var errs []error
	carryOut := p.carryOutAndConfirm
	if err := p.save(); err != nil {
		errs = append(errs, err)
		carryOut = p.holdingForStore(carryOut)
	}

	confirmed := 0
	for _, instruction := range instructions {
		switch err := carryOut(instruction); err {
		case nil:
			confirmed++
		case errHeldForStore: // The store's own error says why.
		default:
			errs = append(errs, err)
		}
	}
	return confirmed, errors.Join(errs...)
}

// holdingForStore adds the rule for a poll that couldn't be saved: no place goes up that a crash
// would make us forget. So a publication is held, unless the stored snapshot has its place as
// possibly live. Anything else may remove what's no longer allowed, so it can't wait for the store.
func (p *Publisher) holdingForStore(carryOut func(embargo.Instruction) error) func(embargo.Instruction) error {
	storedLive := sync.OnceValues(p.storedLive) // It's slow, so withdrawals don't wait for it.
	return func(instruction embargo.Instruction) error {
		if _, isPublish := instruction.Action.(embargo.ActionPublish); !isPublish {
			return carryOut(instruction)
		}
		live, err := storedLive()
		if err != nil {
			return err
		}
		if !live[instruction.Place] {
			return errHeldForStore
		}
		return carryOut(instruction)
	}
}

// storedLive gives the places that may be live, going by the stored snapshot. The running Scheduler
// can't say, since Reissue puts every place in doubt.
func (p *Publisher) storedLive() (map[embargo.Place]bool, error) {
	if p.stored == nil {
		return nil, nil
	}
	stored, err := embargo.Restore(p.stored)
	if err != nil {
		return nil, err
	}
	defer stored.Close()

	places, err := stored.PossiblyLive()
	live := make(map[embargo.Place]bool, len(places))
	for _, place := range places {
		live[place] = true
	}
	return live, err
}

func (p *Publisher) carryOutAndConfirm(instruction embargo.Instruction) error {
	if err := p.checkStillAllowed(instruction); err != nil {
		return err
	}
	if err := p.CarryOut(instruction); err != nil {
		return err
	}
	return p.Scheduler.Confirm(instruction, p.Now())
}

// checkStillAllowed gives errOutOfDate if the place may no longer show the instruction's content.
// Saving and the earlier instructions take time, in which an embargo may be reported or a license end.
func (p *Publisher) checkStillAllowed(instruction embargo.Instruction) error {
	var content embargo.Content
	switch action := instruction.Action.(type) {
	case embargo.ActionPublish:
		content = action.Value
	case embargo.ActionReplace:
		content = action.Value
	case embargo.ActionWithdraw:
		return nil
	}
	decision, err := p.Scheduler.Decide(instruction.Place, p.Now())
	if errors.As(err, new(embargo.ProblemNotScheduled)) {
		return errOutOfDate
	}
	if err != nil {
		return err
	}
	if !reflect.DeepEqual(decision, embargo.DecisionShow{Value: content}) {
		return errOutOfDate
	}
	return nil
}

func (p *Publisher) save() error {
	snapshot, err := p.Scheduler.Save()
	if err != nil {
		return err
	}
	if err := p.Store(snapshot); err != nil {
		return err
	}
	p.stored = snapshot
	return nil
}
