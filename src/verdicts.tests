import ./helpers { at, march }

// A file for March 2, whose deadline is 06:30 and whose minimum size is 50.
fn file(size: Size, clock: Str, inode: Int = 1) -> Arrival {
  Arrival { name: "f{inode}", date: march(2), id: :born(inode, 0), size, at: at(2, clock) }
}

fn case_at(clock: Str, take evidence: Evidence) -> Case {
  Case { date: march(2), deadline: at(2, "06:30"), min_size: 50, now: at(2, clock), evidence }
}

fn after(was: Verdict, clock: Str, sightings: [Sighting]) -> Verdict {
  decide(was, case_at(clock, Evidence { sightings }))
}

fn missing_since(clock: Str) -> Verdict { :missing(at(2, clock), :no_file) }

test "a file is on time up to the deadline itself, however late it's looked at" {
  expect after(:waiting, "23:00", [:finished(file(50, "06:30"))]) == :on_time(file(50, "06:30"))
  expect after(:waiting, "23:00", [:finished(file(50, "06:30:00.001"))]) is :late(_)
}

test "an empty folder means missing only after the deadline" {
  expect after(:waiting, "06:30", []) == :waiting
  expect after(:waiting, "06:31", []) == missing_since("06:31")
  expect after(missing_since("06:31"), "07:00", []) == missing_since("06:31")
}

test "a delivery waits again if its deadline is moved or the clock is set back" {
  expect after(missing_since("06:31"), "06:00", []) == :waiting
}

test "a folder or a file that can't be read is never taken for a missing delivery" {
  gone = Evidence { sightings: [], folder_error: "gone" }
  expect decide(:waiting, case_at("06:00", gone)) == :waiting
  expect decide(:waiting, case_at("07:00", gone)) == :unchecked("gone")
  expect after(:waiting, "07:00", [:unreadable("denied")]) == :unchecked("denied")
  expect decide(missing_since("06:31"), case_at("07:00", gone)) == missing_since("06:31")

  // A file's own reason says more than the other folder's.
  both = Evidence { ..gone, sightings: [:unreadable("denied")] }
  expect decide(:waiting, case_at("07:00", both)) == :unchecked("denied")
}

test "yesterday's file doesn't count, however fresh its time is" {
  touched = Arrival { ..file(90, "06:00"), date: march(1) }
  expect after(:waiting, "07:00", [:finished(touched)]) == missing_since("07:00")
}

test "only an unfinished file that came in time holds up the verdict" {
  expect after(:waiting, "06:30:02", [:settling(file(90, "06:29:59"))]) == :waiting
  sighting: Sighting = each(Sighting.settling(file(90, "06:30:01")), Sighting.open("f1"))
  expect after(:waiting, "06:30:02", [sighting]) == :missing(at(2, "06:30:02"), :unfinished("f1"))
}

test "a small file stands until a better one comes" {
  small = after(:waiting, "05:00", [:finished(file(49, "04:00"))])
  expect small == :too_small(file(49, "04:00"), 50)
  expect after(small, "07:00", []) == small
  expect after(small, "07:00", [:finished(file(49, "06:59"))]) == small
  expect after(small, "07:00", [:finished(file(50, "06:00"))]) is :on_time(_)
  expect after(small, "07:00", [:finished(file(50, "06:59"))]) is :late(_)
}

test "of several files, the first that's large enough is taken" {
  var files =
    [file(9, "01:00", 1), file(60, "06:00", 2), file(99, "08:00", 3)].map(f => Sighting.finished(f))
  files.swap(0, each(0..3))
  files.swap(1, each(1..3))
  expect after(:waiting, "09:00", files) == :on_time(file(60, "06:00", 2))
}

test "a late file only waits for one that can still be on time" {
  late = file(90, "06:31", 2)
  was = each(Verdict.waiting, Verdict.too_small(file(9, "01:00", 3), 50))
  expect after(was, "06:32", [:settling(file(50, "06:30")), :finished(late)]) == was

  hopeless = each(file(49, "06:30"), file(50, "06:30:01"))
  expect after(was, "06:32", [:settling(hopeless), :finished(late)]) == :late(late)
  expect after(missing_since("06:31"), "06:32", [:settling(file(50, "06:30")), :finished(late)])
    == :late(late)
}

test "a file that wasn't there at the deadline is late, whatever its own time says" {
  expect after(missing_since("06:31"), "09:00", [:finished(file(90, "05:00"))])
    == :late(file(90, "09:00"))
}

test "a delivery that was found missing is late, even if small files come first" {
  var verdict = missing_since("06:31")
  for size in 1..=each(1, 2) {
    verdict = after(verdict, "08:00", [:finished(file(size, "05:00"))])
  }

  expect after(verdict, "09:00", [:finished(file(90, "05:10"))]) == :late(file(90, "09:00"))
}

test "a small file that grows is shown at its new size" {
  small = after(:waiting, "05:00", [:finished(file(10, "04:00"))])
  expect after(small, "06:00", [:finished(file(20, "05:30"))]) == :too_small(file(20, "05:30"), 50)
}

test "a backdated file keeps its own time if that's late already" {
  expect after(missing_since("08:00"), "09:00", [:finished(file(90, "07:00"))])
    == :late(file(90, "07:00"))
}
