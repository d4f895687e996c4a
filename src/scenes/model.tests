// Compares a running watcher with a simple model, through drawn steps.
import io
import server/scenarios { main_host, power_loss, run_command, wait, write_file }
import ../helpers { at }
import ../main { with_calendar }
import ./helpers/calendars { calendar, feed, to_done }
import ./helpers/files { as_another_user, deliver, move_on, path_for }
import ./helpers/runs { command_line, watch }
import ./helpers/state { notices }

// What can happen to the files for March 1 to 3, and to the watcher.
type Day = Int where 1 <= it <= 3

type Step =
  | upload(Day, Bulk)
  | touch(Day)
  | rename(Day, Day)
  | remove(Day)
  | sleep
  | cut_or_restore_power
  | command(Order, Day)
  | move_on(Day)
  | upload_to_done(Day, Bulk)
  | remove_from_done(Day)

table Order    | words: Str {
  excuse       | "excuse"
  accept       | "accept"
  accept_usual | "accept --usual"
  undo         | "undo"
}

type Steps = List<Step> where it.size <= 24

table Bulk | bytes: Size {
  tiny     | 10
  usual    | 1000
  huge     | 5000
}

// Each upload has a size of its own, which is how the model tells files apart. `ended` is when
// it was last closed or renamed into place, which a move to "done" doesn't change.
data ModelFile { size: Size, came: Moment, ended: Moment }

fn ModelFile.new(size: Size) -> ModelFile {
  ModelFile { size, came: Clock.now(), ended: Clock.now() }
}

const model_settle_unsure = 150s

// The rules of README.md and NOTES.md, for one feed with one name for each day in each folder.
data Model {
  has_moved_to: Bool,
  owns_files: Bool,
  started: Moment,  // when this run of the watcher began
  folder: Map<Int, ModelFile> = Map(),
  done: Map<Int, ModelFile> = Map(),
  day_of_size: Map<Size, Int> = Map(),
  good_sizes: Map<Int, Size> = Map(),
  states: List<Text> = ["", "waiting", "waiting", "waiting"],  // by day
  changes: List<Text> = [],
  small_sizes: Map<Int, Size> = Map(),  // each day's latest small file
  orders: Map<Int, Order> = Map(),      // the sign-offs that stand
}

// `states` has what each day would be with no sign-off.
fn Model.shown(self, day: Int) -> Text {
  order = @orders.get(day) else return @states[day]
  if order == :excuse { "excused" } else { "accepted" }
}

fn Model.note_change(edit self, day: Int, was: Str) {
  if @shown(day) != was { @changes.push("03-0{day} {was} -> {@shown(day)}") }
}

// Of one or two sizes, the median is the smaller.
fn Model.usual_size(self, day: Int) -> Size {
  var sizes = List<Size>()
  for earlier in 1..day {
    if @orders.get(earlier) == :accept_usual { sizes = [@small_sizes[earlier]] }
    if @good_sizes.get(earlier) is some(size) { sizes.push(size) }
  }

  if sizes.is_empty() { sizes = @good_sizes.values() }  // These are all for later days.
  sizes.min() else 0
}

// Returns whether the command is carried out.
fn Model.obey(edit self, order: Order, day: Int, now: Moment) -> Bool {
  was = @shown(day)
  applies = match order {
    :excuse => was is "waiting" | "MISSING" | "TOO SMALL"
    :accept | :accept_usual => was == "TOO SMALL"
    :undo => was is "excused" | "accepted"
  }

  if not applies or (day == 3 and now < at(2, "00:00")) { return false }
  if order == :undo { @orders.swap_remove(day) } else { @orders[day] = order }
  @note_change(day, was)
  true
}

fn Model.has_settled(self, file: ModelFile, now: Moment) -> Bool {
  is_unsure = not @owns_files and file.ended <= @started
  now >= file.came + if is_unsure { model_settle_unsure } else { 5s }
}

// Returns the first of the day's settled files that's large enough, or else the largest.
fn Model.chosen_file(self, day: Int, now: Moment) -> ModelFile? {
  var files = List<ModelFile>()
  if @folder.get(day) is some(file) { files.push(file) }
  if @has_moved_to and @done.get(day) is some(file) { files.push(file) }
  free =
    files.filter(file => @has_settled(file, now) and (@day_of_size.get(file.size) else day) == day)
  good = free.filter(file => file.size * 2 >= @usual_size(day))
  if good.min_by(file => file.came) is some(first) { return first }
  largest = try free.max_by(file => file.size)

  // An accepted file doesn't give way to a smaller one while it settles anew.
  is_held = @shown(day) == "accepted"
    and files.any(file => file.size == @small_sizes[day] and file.size > largest.size)
  if is_held { none } else { largest }
}

fn Model.check(edit self, now: Moment) {
  for day in 1..=3 {
    is_too_early = day == 3 and now < at(2, "00:00")
    if is_too_early or @good_sizes.has(day) { continue }
    deadline = at(day, "10:00")
    was = @shown(day)
    var state = copy @states[day]
    if @chosen_file(day, now) is some(file) {
      @day_of_size[file.size] = day
      if file.size * 2 < @usual_size(day) {
        state = "TOO SMALL"
        if was == "accepted" and @small_sizes[day] != file.size { @orders.swap_remove(day) }
        @small_sizes[day] = file.size
      } else {
        state = if file.came <= deadline { "on time" } else { "LATE" }
        @good_sizes[day] = file.size
        @orders.swap_remove(day)
      }
    } else if state == "waiting" and now > deadline {
      state = "MISSING"
    }

    @states[day] = state
    @note_change(day, was)
  }
}

// Takes a step in the folders, and in the model's.
fn Model.change_folder(edit self, step: Step, number: Size) {
  match step {
    :upload(day, bulk) => {
      deliver(day, bulk.bytes + number)
      @folder[day] = ModelFile.new(bulk.bytes + number)
    }
    :touch(day) => if edit @folder.get(day) is some(file) {
      deliver(day, file.size)
      file = ModelFile.new(file.size)
    }
    :rename(from, to) => if from != to and @folder.swap_remove(from) is some(file) {
      main_host().run_function(() => io.rename(path_for(from), path_for(to)))
      @folder[to] = ModelFile.new(file.size)
    }
    :remove(day) => if @folder.swap_remove(day) is not none {
      main_host().run_function(() => io.remove(path_for(day)))
    }
    :move_on(day) => if @folder.swap_remove(day) is some(file) {
      main_host().run_function(() => move_on(day))
      @done[day] = ModelFile { ..file, came: Clock.now() }
    }
    :upload_to_done(day, bulk) => {
      deliver(day, bulk.bytes + number, "done")
      @done[day] = ModelFile.new(bulk.bytes + number)
    }
    :remove_from_done(day) => if @done.swap_remove(day) is not none {
      main_host().run_function(() => io.remove(path_for(day, "done")))
    }
    :sleep | :cut_or_restore_power | :command(_, _) => {}
  }
}

fn expect_to_match_model(steps: [Step], has_moved_to: Bool = false) {
  settle_unsure = "\"settle_unsure\": \"{model_settle_unsure}\""
  fields = if has_moved_to { "{settle_unsure}, {to_done}" } else { settle_unsure }
  with_calendar(calendar([feed(fields)]), () => {
    var model = Model { has_moved_to, owns_files: each(true, false), started: Clock.now() }
    var is_running = true
    write_file("done/README", "")
    main_host().edit_disk(disk => disk.user = 1000)
    _ = watch("1h")
    for number, step in steps {
      // A check that came during a move would also run as the other user, and so own the files.
      if model.owns_files or step is :move_on(_) {
        model.change_folder(step, number)
      } else {
        as_another_user(() => model.change_folder(step, number))
      }

      // A removal wakes no watcher, but can leave the day to its file in the other folder.
      if has_moved_to and step is :remove(_) | :remove_from_done(_) { deliver(31) }

      if step is :cut_or_restore_power {
        model.started = Clock.now()
        if is_running { power_loss() } else { _ = watch("1h") }
        is_running = not is_running
      }

      if step is :command(order, day) {
        // With no watcher, the command is a run of its own, which has heard of no file.
        if not is_running { model.started = Clock.now() }
        is_obeyed = model.obey(order, day, Clock.now())
        reason = if order == :undo { "" } else { "why" }
        expect run_command(command_line(order.words, "2027-03-0{day} {reason}")).exit_code
          == if is_obeyed { 0 } else { 2 }
        if is_obeyed { model.check(Clock.now()) }
      }

      if is_running { model.check(Clock.now()) }

      // The steps stay clear of the deadlines, at a few minutes past 01:00, 09:00 or 17:00.
      // Files are compared with those that settled before them, so the model looks in between.
      pauses: List<Duration> = if step is :sleep { [10s, 50s, 1m, 7h + 58m] } else { [10s, 50s] }
      for pause in pauses {
        wait(pause)
        if is_running { model.check(Clock.now()) }
      }

      for day in ["03-01", "03-02", "03-03"] {
        logged =
          notices().filter(line => line.contains(day)).map(line => copy (line.cut(' ').1 else ""))
        expect logged == model.changes.filter(change => change.starts_with(day))
      }
    }
  })
}

test "through uploads, renames and power cuts, the notices match a simple model" (steps: Steps)
    with scenarios {
  set_time_limit(120s)
  expect_to_match_model(steps)
}

// Few drawn runs would get as far as a small file that's accepted.
test "from an accepted file on, the notices match the model too" (steps: Steps) with scenarios {
  set_time_limit(120s)
  start: List<Step> = [
    :upload(1, :huge),
    :upload(2, :usual),
    :sleep,
    :sleep,
    :command(each(Order.accept, Order.accept_usual), 2),
  ]

  expect_to_match_model(start + copy steps.first_items(12))
}

test "with moved_to, the notices match the model too" (steps: Steps) with scenarios {
  set_time_limit(120s)
  expect_to_match_model(steps, has_moved_to: true)
}

test "from an accepted file with a smaller one in moved_to, the notices match the model" (
  steps: Steps,
) with scenarios {
  set_time_limit(120s)
  start: List<Step> = [
    :upload(1, :huge),
    :upload_to_done(2, each(Bulk.tiny, Bulk.usual)),
    :upload(2, :usual),
    :command(:accept_usual, 2),
  ]

  expect_to_match_model(start + copy steps.first_items(12), has_moved_to: true)
}

test "an unsure file that's moved on stays unsure while others follow it" with scenarios {
  steps: List<Step> = [
    :upload(1, :huge),
    :cut_or_restore_power,
    :upload(2, :huge),
    :cut_or_restore_power,
    :move_on(2),
    :move_on(1),
    :sleep,
  ]

  expect_to_match_model(steps, has_moved_to: true)
}
