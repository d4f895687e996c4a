// What became of one delivery, and the rule that decides it.
import time { Date }

pub data Delivery { feed: Text, date: Date }

// Tells a file from all others, whatever its name and times. Disks reuse inode numbers, so this
// adds the file's time of birth, or its size on a disk that doesn't record that.
pub type FileId = born(inode: Int, nanos: Int) | sized(inode: Int, size: Int)

// `date` is the one in the file's name, and `at` is when the file was complete.
pub data Arrival { name: Text, date: Date, id: FileId, size: Size, at: Moment }

// What a check found under one name that matches the feed's pattern.
pub type Sighting =
  | finished(Arrival)
  | settling(Arrival)  // not found open, but so new that its writer may come back
  | open(name: Text)   // some program has it open for writing
  | used(name: Text, by: Delivery)
  | unreadable(reason: Text)  // It can't be looked at, so it may or may not be a file.

// What a direct check of the feed's folders found for one delivery. If either folder can't be
// listed, `folder_error` says why, and the delivery may have files that aren't among the sightings.
pub data Evidence { sightings: List<Sighting>, folder_error: Text? = none }

// `now` is read before the check begins, so the evidence is at least that fresh.
pub data Case { date: Date, deadline: Moment, min_size: Size, now: Moment, evidence: Evidence }

pub type Verdict =
  | waiting
  | on_time(Arrival)
  | late(Arrival)
  | too_small(Arrival, min_size: Size)
  | missing(since: Moment, Absence)
  | unchecked(reason: Text)  // The deadline has passed, but the folder or the file can't be read.
  | too_small_after_missing(Arrival, min_size: Size, since: Moment)

pub type Absence = no_file | unfinished(name: Text) | used(name: Text, by: Delivery)

// A verdict or a sign-off, without its details.
pub table State | label: Str  | needs_attention: Bool {
  waiting       | "waiting"   | false
  on_time       | "on time"   | false
  late          | "LATE"      | false
  too_small     | "TOO SMALL" | true
  missing       | "MISSING"   | true
  unchecked     | "UNCHECKED" | true
  excused       | "excused"   | false
  accepted      | "accepted"  | false
}

pub fn Verdict.state(self) -> State {
  match self {
    :waiting => :waiting
    :on_time(_) => :on_time
    :late(_) => :late
    :too_small(_, _) | :too_small_after_missing(_, _, _) => :too_small
    :missing(_, _) => :missing
    :unchecked(_) => :unchecked
  }
}

pub fn Verdict.file(self) -> Arrival? {
  match self {
    :on_time(file) | :late(file) => file
    :too_small(file, _) | :too_small_after_missing(file, _, _) => file
    :waiting | :missing(_, _) | :unchecked(_) => none
  }
}

// Returns none for what couldn't be read.
pub fn Sighting.name(self) -> Str? {
  match self {
    :finished(file) | :settling(file) => file.name
    :open(name) | :used(name, _) => name
    :unreadable(_) => none
  }
}

// Returns when a listing first found that the deadline had passed with no file.
fn Verdict.missing_since(self) -> Moment? {
  match self {
    :missing(since, _) | :too_small_after_missing(_, _, since) => since
    :waiting | :on_time(_) | :late(_) | :too_small(_, _) | :unchecked(_) => none
  }
}

pub fn Verdict.is_satisfied(self) -> Bool { self is :on_time(_) | :late(_) }

pub fn decide(was: Verdict, case: Case) -> Verdict {
  // A good delivery is final, whatever happens to its file later.
  claim if was is :on_time(_) | :late(_) { result == was }

  // A delivery only takes a finished file that has its date in the name.
  claim if result != was and result.file() is some(file) {
    file.date == case.date and has_finished(case, file)
  }

  // It's good if and only if there's such a file that's large enough, except that it may stay as it
  // was for one that came in time to settle.
  claim if was is not (:on_time(_) | :late(_)) {
    (result is :on_time(_) | :late(_)) == has_good_file(case)
      or (result == was and awaits_timely_file(case))
  }

  claim if result != was {
    match result {
      :on_time(file) => file.size >= case.min_size and file.at <= case.deadline
      :late(file) => file.size >= case.min_size and file.at > case.deadline
      :too_small(file, _) | :too_small_after_missing(file, _, _) => file.size < case.min_size
      :waiting => case.now <= case.deadline
      :missing(_, _) | :unchecked(_) => case.now > case.deadline
    }
  }

  // Unless it was found missing meanwhile, it's on time exactly when a good file came in time.
  claim if was is :waiting | :unchecked(_) | :too_small(_, _) {
    (result is :on_time(_)) == has_timely_file(case)
  }

  // A good file that came in time doesn't lose that by taking long to settle.
  claim if was is :waiting | :unchecked(_) | :too_small(_, _) and awaits_timely_file(case) {
    result is not (:late(_) | :missing(_, _))
  }

  // Once it was found missing it's never on time, unless its deadline or the clock is moved.
  claim if was is :missing(since, _) | :too_small_after_missing(_, _, since) {
    if since > case.deadline and case.now > case.deadline {
      if has_good_file(case) { result is :late(_) } else { result.missing_since() == since }
    }
  }

  claim if result is :too_small_after_missing(_, _, since) { was.missing_since() == since }

  // A small file that's found again at the same size changes nothing.
  claim if was.state() == :too_small and result.state() == :too_small {
    result == was or result.file()?.id != was.file()?.id or result.file()?.size != was.file()?.size
  }

  // It's only declared missing by a listing that rules out every file, and then it always is,
  // unless it has had a file.
  claim if result != was and result is :missing(_, _) { shows_missing(case) }
  claim if was.file() is none and shows_missing(case) { result is :missing(_, _) }
  claim if result is :missing(since, _) and was is not :missing(_, _) { since == case.now }

  // It's only unchecked if something couldn't be read.
  claim if result != was and result is :unchecked(_) and case.evidence.folder_error is none {
    any sighting in case.evidence.sightings { sighting is :unreadable(_) }
  }

  // After the deadline, it only goes on waiting for a file that came in time to settle.
  claim if case.now > case.deadline and result is :waiting {
    case.evidence.has_settling_file(case.deadline)
  }

  if was.is_satisfied() { return was }
  if best_file(case.evidence.sightings, case) is some(file) {
    verdict = judge_file(was, file, case)
    return if verdict is :late(_) and may_yet_be_on_time(was, case) { was } else { verdict }
  }

  // Taking a bad file away doesn't undo its delivery.
  if was.state() == :too_small { return was }
  if case.now <= case.deadline { :waiting } else { judge_absence(was, case) }
}

spec fn shows_missing(case: Case) -> Bool {
  case.now > case.deadline
    and case.evidence.folder_error is none
    and every sighting in case.evidence.sightings {
      sighting.is_ruled_out(case.date, case.deadline)
    }
}

// Whether it's certain that this isn't a file that the delivery has got.
pub spec fn Sighting.is_ruled_out(self, date: Date, deadline: Moment) -> Bool {
  match self {
    :finished(file) => file.date != date
    :settling(file) => file.at > deadline
    :open(_) | :used(_, _) => true
    :unreadable(_) => false
  }
}

pub spec fn Evidence.has_settling_file(self, deadline: Moment) -> Bool {
  any sighting in @sightings { sighting is :settling(file) and file.at <= deadline }
}

pub spec fn has_finished(case: Case, file: Arrival) -> Bool {
  any sighting in case.evidence.sightings { sighting.is_finished(file) }
}

// What can't be read may be any file.
pub spec fn Sighting.may_be_of(self, name: Text) -> Bool {
  match self {
    :finished(file) | :settling(file) => file.name == name
    :open(seen) => seen == name
    :unreadable(_) => true
    :used(_, _) => false  // Only the ledger can tell that.
  }
}

// A verdict may give its file a later time than the check did.
pub spec fn Sighting.is_finished(self, file: Arrival) -> Bool {
  self is :finished(seen) and seen == Arrival { ..file, at: seen.at }
}

spec fn has_good_file(case: Case) -> Bool {
  any sighting in case.evidence.sightings {
    sighting is :finished(file) and file.date == case.date and file.size >= case.min_size
  }
}

spec fn has_timely_file(case: Case) -> Bool {
  any sighting in case.evidence.sightings {
    sighting is :finished(file)
      and file.date == case.date
      and file.size >= case.min_size
      and file.at <= case.deadline
  }
}

pub spec fn awaits_timely_file(case: Case) -> Bool {
  any sighting in case.evidence.sightings {
    sighting is :settling(file)
      and file.date == case.date
      and file.size >= case.min_size
      and file.at <= case.deadline
  }
}

// Returns the first finished file that's large enough, or else the largest.
fn best_file(sightings: [Sighting], case: Case) -> Arrival? {
  claim is_best(result, sightings, case)

  var best: Arrival? = none
  for at, sighting in sightings {
    // `best` is the best of the files so far.
    invariant is_best(best, sightings[..at], case)

    :finished(file) = sighting else continue
    if file.date != case.date { continue }
    if best is some(rival) and not is_better(file, rival, case.min_size) { continue }
    best = file
  }

  best
}

spec fn is_best(best: Arrival?, sightings: [Sighting], case: Case) -> Bool {
  (best is none or any sighting in sightings {
    sighting is :finished(file) and file.date == case.date and best == file
  })
    and every sighting in sightings {
      if sighting is :finished(file) and file.date == case.date {
        best is some(chosen)
          and chosen.size >= min(file.size, case.min_size)
          and (file.size < case.min_size or chosen.at <= file.at)
      }
    }
}

fn is_better(file: Arrival, rival: Arrival, min_size: Size) -> Bool {
  if rival.size < min_size {
    file.size > rival.size
  } else {
    file.size >= min_size and file.at < rival.at
  }
}

fn judge_file(was: Verdict, file: Arrival, case: Case) -> Verdict {
  if file.size < case.min_size {
    if was.file() is some(known) and known.id == file.id and known.size == file.size { return was }
    since = was.missing_since() else return :too_small(file, case.min_size)
    return :too_small_after_missing(file, case.min_size, since)
  }

  // The file's own time can be older than a check that didn't find it, as when its whole folder is
  // moved into place. Then it has only just become available.
  is_backdated = was.missing_since() is some(since) and file.at <= min(since, case.deadline)
  arrival = if is_backdated { Arrival { ..file, at: case.now } } else { file }
  if arrival.at <= case.deadline { :on_time(arrival) } else { :late(arrival) }
}

// A file that came in time can take longer to settle than one that came late.
fn may_yet_be_on_time(was: Verdict, case: Case) -> Bool {
  case.evidence.sightings.any(sighting => {
    sighting is :settling(file)
      and file.date == case.date
      and judge_file(was, file, case) is :on_time(_)
  })
}

fn judge_absence(was: Verdict, case: Case) -> Verdict {
  sightings = case.evidence.sightings

  // A file that came just in time gets the time that it needs to settle.
  if sightings.any(sighting => sighting is :settling(file) and file.at <= case.deadline) {
    return was
  }

  var absence = Absence.no_file
  for sighting in sightings {
    match sighting {
      :unreadable(reason) => return unchecked(was, reason)
      :open(name) => absence = :unfinished(name)
      :settling(file) => absence = :unfinished(file.name)
      :used(name, owner) => absence = :used(name, owner)
      :finished(_) => {}  // It's for another date.
    }
  }

  if case.evidence.folder_error is some(reason) { return unchecked(was, reason) }
  :missing(if was is :missing(since, _) { since } else { case.now }, absence)
}

// A delivery that was found to be missing stays so while its folder can't be read.
fn unchecked(was: Verdict, reason: Str) -> Verdict {
  if was is :missing(_, _) { was } else { :unchecked(reason) }
}
