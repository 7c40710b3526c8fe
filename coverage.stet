// Looks up when a picture is licensed in a title, without going through its licenses each time. A
// forecast asks that for every story, and a picture that they share can have thousands.

import ./pictures { Rights, Slot }
import ./terms { Id, Window }

pub type Coverage {
  pub readonly rights: read Rights,
  // For each picture and title that has been asked about, its unbroken runs of licensed time.
  runs: Map<(Id, Id), List<Window>> = Map(),
}
  claim every (picture, title), runs in @runs { are_runs_of(runs, @rights, picture, title) }

pub fn Coverage.new(rights: Rights) -> Coverage {
  claim identical(result.rights, rights)

  Coverage { rights }
}

pub fn Coverage.allows(edit self, picture: Id, title: Id, now: Moment) -> Bool {
  claim identical(@rights, old @rights) and result == @rights.allows(picture, title, now)

  @next_run(picture, title, now) is some(run) and run.has_opened(now)
}

pub fn Coverage.choose(edit self, slot: Slot, title: Id, now: Moment) -> Id? {
  claim identical(@rights, old @rights) and result == @rights.choose(slot, title, now)

  for picture in slot.pictures {
    if @allows(picture, title, now) { return picture }
  }

  none
}

// The run of licensed time that includes `now`, or else the first one after it.
pub fn Coverage.next_run(edit self, picture: Id, title: Id, now: Moment) -> Window? {
  claim identical(@rights, old @rights)
  claim (result is some(run) and run.has_opened(now)) == @rights.allows(picture, title, now)

  runs = @runs.get_or_insert_by((picture, title), () => licensed_runs(@rights, picture, title))
  runs.get(runs.partition_point(run => run.has_closed(now)))
}

fn licensed_runs(rights: Rights, picture: Id, title: Id) -> List<Window> {
  claim are_runs_of(result, rights, picture, title)

  licenses = rights.licenses.get(picture) else return []
  joined(licenses.filter_map((_, license) => if license.titles.has(title) {
    license.window
  } else {
    none
  }))
}

// Puts windows in order, joins those that overlap or meet, and drops those of no length.
fn joined(windows: [Window]) -> List<Window> {
  claim are_apart(result)
  claim every time: Moment { is_covered(result, time) == is_covered(windows, time) }

  sorted = windows.sorted_by(window => (window.from is not none, window.from else Moment.epoch()))
  var runs = List<Window>()
  for at, window in sorted {
    invariant every run in runs {
      any done in sorted[..at] { run.from == done.from }
    }

    invariant every time: Moment { is_covered(runs, time) == is_covered(sorted[..at], time) }

    if window.from is some(start) and window.has_closed(start) { continue }
    if runs.last()?.union(window) is some(both) {
      runs[runs.size - 1] = both
    } else {
      runs.push(window)
    }
  }

  runs
}

spec fn are_runs_of(runs: [Window], rights: Rights, picture: Id, title: Id) -> Bool {
  are_apart(runs) and every time: Moment {
    is_covered(runs, time) == rights.allows(picture, title, time)
  }
}

// Each window ends before any later one starts.
spec fn are_apart(windows: [Window]) -> Bool {
  every second in 0..windows.size {
    every first in 0..second {
      windows[first].until is some(end) and windows[second].from is some(start) and end < start
    }
  }
}

spec fn is_covered(windows: [Window], time: Moment) -> Bool {
  any window in windows { window.has_opened(time) and not window.has_closed(time) }
}
