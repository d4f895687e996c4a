// All that the watcher remembers: each delivery's verdict and sign-off, and the delivery that each
// file went to.
import bytes { Bytes }
import time { Date }
import ./sign_offs { Action, SignOff }
import ./tz { Tz }
import ./verdicts { Case, Delivery, Evidence, FileId, Sighting, State, Verdict }

pub data Entry { deadline: Moment, verdict: Verdict, sign_off: SignOff? = none }

pub fn Entry.state(self) -> State {
  if @sign_off is some(signed) { signed.state() } else { @verdict.state() }
}

// A sign-off never hides a good file, and an accepted delivery has a small one.
fn Entry.is_coherent(self) -> Bool {
  match @sign_off {
    none => true
    some(:excused(_)) => not @verdict.is_satisfied()
    some(:accepted(_, _)) => @verdict.state() == :too_small
  }
}

// Says that a delivery has changed its state. Notices are numbered from 1.
pub data Notice { number: Int, at: Moment, delivery: Delivery, was: State, entry: Entry }

// The dates from `from` up to, but not including, `until`.
pub data Span { from: Date, until: Date }

pub type Ledger {
  pub readonly entries: Map<Delivery, Entry> = Map(),
  pub readonly owners: Map<FileId, Delivery> = Map(),
  // For each feed, the past dates whose deliveries have all been entered.
  pub readonly entered: Map<Text, Span> = Map(),
  pub readonly outbox: List<Notice> = [],  // the notices that may not have been written yet
  pub readonly notice_count: Int = 0,
  pub readonly revision: Int = 0,  // goes up with every change, to tell when a save is needed
  pub readonly tz: Tz? = none,     // that of the first watcher or --once whose calendar had no zone
}
  // A delivery's file is named for its date, and belongs to it alone.
  claim every delivery, entry in @entries {
    if entry.verdict.file() is some(file) {
      file.date == delivery.date and @owners.get(file.id) == delivery
    }
  }

  claim every _, entry in @entries { entry.is_coherent() }

  // What's given is never taken back, whatever methods are added.
  claim every method { @builds_on(old self) }

  // A TZ that's kept is kept for good.
  claim every method { old @tz is none or @tz == old @tz }

  // Every change calls for a save.
  claim every method { @counts_changes_since(old self) }

pub Ledger is Bytes { is_saved = true }

// Each file still belongs to the delivery that it went to, even if a better one has replaced it
// there. No delivery has been forgotten, and a good one is as it was.
pub spec fn Ledger.builds_on(self, earlier: Ledger) -> Bool {
  (every id, owner in earlier.owners { @owners.get(id) == owner })
    and every delivery, entry in earlier.entries {
      @entries.get(delivery) is some(now)
        and (not entry.verdict.is_satisfied() or now.verdict == entry.verdict)
    }
}

pub spec fn Ledger.counts_changes_since(self, earlier: Ledger) -> Bool {
  @revision > earlier.revision or identical(self, earlier)
}

// Whether the delivery has become missing since then, or has a new reason for being so.
pub spec fn Ledger.declares_missing(self, earlier: Ledger, delivery: Delivery) -> Bool {
  @verdict(delivery) is :missing(_, _) and @verdict(delivery) != earlier.verdict(delivery)
}

// Whether every verdict and deadline is as it was, and every file has the same delivery.
pub spec fn Ledger.keeps_findings(self, earlier: Ledger) -> Bool {
  identical(@entered, earlier.entered)
    and (every id: FileId { @owners.get(id) == earlier.owners.get(id) })
    and (every delivery: Delivery { @verdict(delivery) == earlier.verdict(delivery) })
    and every delivery, entry in earlier.entries {
      @entries.get(delivery) is some(now) and now.deadline == entry.deadline
    }
}

// A change of the delivery's state gives exactly one notice, and nothing else gives any.
spec fn Ledger.reports_change(self, earlier: Ledger, delivery: Delivery, now: Moment) -> Bool {
  if @state(delivery) == earlier.state(delivery) {
    @outbox == earlier.outbox and @notice_count == earlier.notice_count
  } else {
    @notice_count == earlier.notice_count + 1
      and @outbox.size == earlier.outbox.size + 1
      and @outbox[..@outbox.size - 1] == earlier.outbox
      and @outbox.last() is some(notice)
      and notice.number == @notice_count
      and notice.at == now
      and notice.delivery == delivery
      and notice.was == earlier.state(delivery)
      and @entries.get(delivery) == notice.entry
  }
}

// The ledger also rules out a file that has gone to another delivery.
pub spec fn Ledger.rules_out(
  self,
  sighting: Sighting,
  delivery: Delivery,
  deadline: Moment,
) -> Bool {
  sighting.is_ruled_out(delivery.date, deadline)
    or (sighting is :finished(file) and @owners.get(file.id) is some(owner) and owner != delivery)
}

pub proof fn no_file_counts_twice(ledger: Ledger, first: Delivery, second: Delivery) {
  claim if ledger.verdict(first).file() is some(a) and ledger.verdict(second).file() is some(b) {
    a.id != b.id or first == second
  }
}

// Nor does a file count for one delivery now, and for another after any number of changes.
pub proof fn no_file_counts_again(earlier: Ledger, later: Ledger, first: Delivery, next: Delivery) {
  require later.builds_on(earlier)
  claim if earlier.verdict(first).file() is some(a) and later.verdict(next).file() is some(b) {
    a.id != b.id or first == next
  }
}

pub proof fn changes_add_up(first: Ledger, second: Ledger, third: Ledger) {
  require second.builds_on(first), third.builds_on(second)
  claim third.builds_on(first)
}

pub fn Ledger.new() -> Ledger {
  claim every delivery: Delivery { not result.was_day_off(delivery) }

  Ledger {}
}

pub fn Ledger.verdict(self, delivery: Delivery) -> Verdict {
  if @entries.get(delivery) is some(entry) { entry.verdict } else { :waiting }
}

pub fn Ledger.sign_off(self, delivery: Delivery) -> SignOff? {
  (try @entries.get(delivery)).sign_off
}

pub fn Ledger.state(self, delivery: Delivery) -> State {
  if @entries.get(delivery) is some(entry) { entry.state() } else { :waiting }
}

// Whether this date has gone by with no delivery expected. Such a date stays free if the calendar
// is edited, or adding Saturdays would make every past Saturday missing.
pub fn Ledger.was_day_off(self, delivery: Delivery) -> Bool {
  // A date that was ever judged isn't a day off, and nor is one that no check has gone past.
  claim if result {
    not @entries.has(delivery)
      and @entered.get(delivery.feed) is some(passed)
      and passed.from <= delivery.date < passed.until
  }

  span = @entered.get(delivery.feed) else return false
  span.from <= delivery.date < span.until and not @entries.has(delivery)
}

pub fn Ledger.set_entered(edit self, feed: Str, span: Span) {
  claim if (old @entered).get(feed) == span { @revision == old @revision }
  claim every delivery: Delivery {
    delivery.feed == feed or @was_day_off(delivery) == (old self).was_day_off(delivery)
  }

  if @entered.get(feed) == span { return }
  @entered[feed] = span
  @revision += 1
}

// Does nothing if it has one already.
pub fn Ledger.keep_tz(edit self, take first: Tz) {
  if @tz is not none { return }
  @tz = first
  @revision += 1
}

// Judges the feed's delivery for the date of the case. This is the only way to change a verdict.
pub fn Ledger.judge(edit self, feed: Str, case: Case) {
  spec judged = Delivery { feed, date: case.date }
  claim every other: Delivery {
    other == judged or @entries.get(other) == (old @entries).get(other)
  }

  // A good delivery keeps its file for good, so that file can never go to another.
  claim if (old self).verdict(judged).is_satisfied() {
    @verdict(judged) == (old self).verdict(judged)
  }

  // A good file that no delivery has had is never turned away, though it may have to wait for one
  // that came in time.
  claim every sighting in case.evidence.sightings {
    if sighting is :finished(file)
        and file.date == case.date
        and file.size >= case.min_size
        and not (old @owners).has(file.id) {
      @verdict(judged).is_satisfied() or verdicts.awaits_timely_file(case)
    }
  }

  // It only becomes good by a finished file that's large enough.
  claim if @verdict(judged) != (old self).verdict(judged)
      and @verdict(judged) is :on_time(file) | :late(file) {
    file.size >= case.min_size and verdicts.has_finished(case, file)
  }

  // The delivery is entered, and after its deadline it only waits for a file to settle.
  claim @entries.get(judged) is some(entry) and entry.deadline == case.deadline
  claim if @verdict(judged) is :waiting and case.now > case.deadline {
    case.evidence.has_settling_file(case.deadline)
  }

  // It's only declared missing after its deadline, by a listing that rules out every file.
  claim if @declares_missing(old self, judged) {
    case.now > case.deadline
      and case.evidence.folder_error is none
      and every sighting in case.evidence.sightings { @rules_out(sighting, judged, case.deadline) }
  }

  claim @reports_change(old self, judged, case.now)

  // A good file gives the verdict that the rule gives, which knows nothing of sign-offs. So does
  // anything else, unless the delivery stays accepted.
  spec unused = Case { ..case, evidence: (old self).mark_used(case.evidence, judged) }
  spec ruled = verdicts.decide((old self).verdict(judged), unused)
  claim @verdict(judged) == ruled or (@state(judged) == :accepted and not ruled.is_satisfied())

  // A check signs nothing off. Only a good file ends an excuse, and an acceptance lasts just as
  // long as the delivery keeps its file at that size.
  claim @sign_off(judged) is none or @sign_off(judged) == (old self).sign_off(judged)
  claim if (old self).state(judged) == :excused {
    (@state(judged) == :excused) != @verdict(judged).is_satisfied()
  }

  claim if (old self).state(judged) == :accepted {
    (@state(judged) == :accepted)
      == (@verdict(judged).state() == :too_small
        and @verdict(judged).file()?.id == (old self).verdict(judged).file()?.id
        and @verdict(judged).file()?.size == (old self).verdict(judged).file()?.size)
  }

  // A check that finds nothing new doesn't call for a save, which rewrites the whole ledger.
  claim if @entries.get(judged) == (old @entries).get(judged) { @revision == old @revision }

  delivery = Delivery { feed, date: case.date }
  was = @verdict(delivery)
  var verdict = verdicts.decide(was, Case { ..case, evidence: @mark_used(case.evidence, delivery) })
  var sign_off: SignOff? = none
  if @sign_off(delivery) is some(signed) {
    if signed.awaits_its_file(was, verdict, case.evidence) { verdict = was }
    if signed.outlasts(was, verdict) { sign_off = signed }
  }

  @record(delivery, Entry { deadline: case.deadline, verdict, sign_off }, case.now)
}

// Signs the delivery off, or undoes that. `deadline` is for one that no check has reached.
pub fn Ledger.sign(edit self, delivery: Delivery, deadline: Moment, action: Action, now: Moment) {
  require action.applies_to(@state(delivery))
  claim @keeps_findings(old self) and @sign_off(delivery) == action.sign_off()
  claim every other: Delivery {
    other == delivery or @entries.get(other) == (old @entries).get(other)
  }

  claim @state(delivery) != (old self).state(delivery) and @reports_change(old self, delivery, now)

  entry = @entries.get(delivery) else Entry { deadline, verdict: :waiting }
  @record(delivery, Entry { ..entry, sign_off: action.sign_off() }, now)
}

fn Ledger.record(edit self, delivery: Delivery, entry: Entry, now: Moment) {
  proved require entry.is_coherent()
  proved require not @verdict(delivery).is_satisfied() or entry.verdict == @verdict(delivery)
  proved require if entry.verdict.file() is some(file) {
    file.date == delivery.date and (@owners.get(file.id) else delivery) == delivery
  }

  if @entries.get(delivery) == entry { return }
  was = @state(delivery)
  @entries[delivery] = entry
  @revision += 1
  if entry.verdict.file() is some(file) { @owners[file.id] = delivery }
  if entry.state() != was {
    @notice_count += 1
    @outbox.push(Notice { number: @notice_count, at: now, delivery, was, entry })
  }
}

// Call this once the notices have been written.
pub fn Ledger.clear_outbox(edit self) {
  @outbox.clear()
  @revision += 1
}

// Marks the files that have gone to other deliveries, so that they don't count for this one.
fn Ledger.mark_used(self, evidence: Evidence, delivery: Delivery) -> Evidence {
  sightings = evidence.sightings.map(sighting => @mark_if_used(sighting, delivery))
  Evidence { sightings, folder_error: evidence.folder_error }
}

fn Ledger.mark_if_used(self, sighting: Sighting, delivery: Delivery) -> Sighting {
  if sighting is :finished(file) and @owners.get(file.id) is some(owner) and owner != delivery {
    return :used(file.name, owner)
  }

  sighting
}
