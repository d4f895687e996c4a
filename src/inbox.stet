// How a command reaches a running watcher: by a file in the state folder, so that it takes just the
// right to write there. The command keeps its request locked, which shows that it's still waiting.
// The watcher takes a request by renaming it, and the command withdraws it by the same rename, so
// only one of them can.
import bytes
import codec
import file_details
import io
import tasks
import ./requests { Reply, Request }
import ./store { Store }

// How long a command waits for its turn, and how often it looks.
const patience = 10s
const retry_pause = 20ms

const poll_pause = 500ms

// With its leading dot, a name matches no wildcard, even if a feed shares the folder.
table Stage | prefix: Str {
  draft     | ".draft-"
  waiting   | ".request-"
  taken     | ".taken-"
  answered  | ".reply-"
}

// The files of one command.
type Slot { folder: Path, id: Text }

fn Slot.path(self, stage: Stage) -> Path {
  name = "{stage.prefix}{@id}"
  "{@folder}/{name}"
}

pub fn is_request(name: Str) -> Bool { name.starts_with(Stage.waiting.prefix) }

// Either the command has the store to itself, or it's over.
pub type Turn = own(Store) | over(Reply)

// Waits until a watcher has answered the request, or the store is free.
pub fn await_turn(folder: Path, request: Request) -> Turn {
  // Someone who may not take the lock may still be able to reach a watcher.
  at_once = Store.try_open(folder) catch io.Error { reason: :denied, .. } { none }
  if take at_once is some(opened) { return :own(opened) }
  give_up = Clock.monotonic() + patience
  slot = Slot { folder, id: codec.hex(Random.bytes(16)) }
  _held = slot.post(:waiting, bytes.encode(request))
  var free: Store? = none
  while free is none and slot.reply() is none and Clock.monotonic() < give_up {
    if tasks.sleep(retry_pause) != :woke { break }

    // The request is out, so no failure may end the command without saying what became of it.
    free = Store.try_open(folder) catch _ { none }
  }

  turn = slot.conclude(free)
  slot.discard()
  turn
}

// Returns the new file, which is whole and locked from when it has its name.
fn Slot.post(self, stage: Stage, contents: [u8]) -> io.File {
  file = io.create_new(@path(:draft), none)

  // Its reader may be another user. Some disks have no modes to set.
  file_details.set_metadata(file, mode: 0o644) catch _ {}
  {
    file.lock(0s)
    file.add(contents)
    io.rename(@path(:draft), @path(stage), durable: false)
  } catch e {
    @discard()
    fail e
  }

  file
}

fn Slot.reply(self) -> Reply? {
  bytes.try_decode<Reply>(io.read(@path(:answered)) catch _ { return none })
}

fn Slot.conclude(self, take free: Store?) -> Turn {
  if @claim_request() {
    if take free is some(opened) { return :own(opened) }
    why = "its turn didn't come in {patience}, so the command is withdrawn, and won't happen"
    return :over(Reply { ending: :not_saved(why) })
  }

  if @reply() is some(reply) { return :over(reply) }
  why: Text = if free is none {
    "the watcher has the command, but gave no answer in {patience}, so it may still happen"
  } else {
    "the watcher took the command, but stopped before it answered"
  }

  :over(Reply { ending: :maybe_saved(why) })
}

// Returns whether the request is certainly the caller's alone.
fn Slot.claim_request(self) -> Bool {
  io.rename(@path(:waiting), @path(:taken), durable: false) catch _ { return false }
  true
}

// A file that can't be removed does no harm, since nobody holds its lock.
fn Slot.discard(self) {
  for stage in Stage.all {
    io.remove(@path(stage), durable: false) catch _ {}
  }
}

// Returns once a command is waiting, or the task is canceled. It's for a watcher that gets no
// events.
pub fn poll(folder: Path) {
  while tasks.sleep(poll_pause) == :woke {
    names = io.list_names(folder) catch _ { continue }  // The next round reports that.
    if slots(folder, names, :waiting).any(slot => slot.is_held(:waiting) == true) { return }
  }
}

// A request that the watcher has taken, and owes an answer.
pub type Taken { slot: Slot, pub readonly request: Request }

// Takes a request whose command is still waiting, and clears away what others have left behind.
pub fn take_next(folder: Path) -> Taken? {
  names = io.list_names(folder)
  for slot in slots(folder, names, :taken) + slots(folder, names, :answered) {
    if slot.is_held(:taken) == false { slot.discard() }
  }

  for slot in slots(folder, names, :waiting) {
    is_held = slot.is_held(:waiting) else continue
    if not is_held {
      slot.discard()
    } else if slot.request() is some(request) and slot.claim_request() {
      return Taken { slot, request }
    }
  }

  none
}

fn slots(folder: Path, names: [Text], stage: Stage) -> List<Slot> {
  names.filter_map(name => Slot { folder, id: try name.strip_prefix(stage.prefix) })
}

// Whether the request's file is at this stage, and its command is running. Returns none if that
// can't be told, so that one bad file doesn't hold up the others.
fn Slot.is_held(self, stage: Stage) -> Bool? {
  file_details.open_regular_file(@path(stage)).lock(0s, shared: true) catch e {
    return match e.reason {
      :busy => true
      :missing => false
      else => none
    }
  }

  false
}

// Returns none if it can't be read, as when it has just been withdrawn.
fn Slot.request(self) -> Request? {
  bytes.try_decode<Request>(io.read(@path(:waiting)) catch _ { return none })
}

pub fn Taken.answer(self, reply: Reply) { _ = @slot.post(:answered, bytes.encode(reply)) }
