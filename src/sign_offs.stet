// What an operator can say about a delivery. A sign-off lies over the verdict, which checks go on
// judging as if it weren't there.
import ./verdicts { Evidence, State, Verdict }

// An acceptance is for the file, and the size, that the verdict has. With `is_usual`, later
// dates take their usual size from that file on.
pub type SignOff = excused(reason: Text) | accepted(reason: Text, is_usual: Bool)

pub type Action = excuse(reason: Text) | accept(reason: Text, is_usual: Bool) | undo

pub fn SignOff.state(self) -> State {
  match self {
    :excused(_) => :excused
    :accepted(_, _) => :accepted
  }
}

// Whether the sign-off still stands once a check has gone from one verdict to the next.
pub fn SignOff.outlasts(self, was: Verdict, verdict: Verdict) -> Bool {
  match self {
    :excused(_) => not verdict.is_satisfied()
    :accepted(_, _) => verdict == was
  }
}

// A file that's touched or moved is unfinished for a while, and the next largest takes its place
// meanwhile, as it does while the file's folder can't be read. Returns whether that may be all that
// has happened to an accepted file.
pub fn SignOff.awaits_its_file(self, was: Verdict, verdict: Verdict, evidence: Evidence) -> Bool {
  self is :accepted(_, _)
    and verdict.state() == :too_small
    and was.file() is some(accepted)
    and verdict.file() is some(rival)
    and rival.id != accepted.id
    and rival.size <= accepted.size
    and (evidence.folder_error is not none or evidence.sightings.any(sighting => match sighting {
      :settling(file) => file.id == accepted.id
      :open(name) => name == accepted.name
      :finished(_) | :used(_, _) | :unreadable(_) => false
    }))
}

pub fn Action.verb(self) -> Str {
  match self {
    :excuse(_) => "excuse"
    :accept(_, _) => "accept"
    :undo => "undo"
  }
}

pub fn Action.applies_to(self, state: State) -> Bool {
  match self {
    :excuse(_) => state is :waiting | :missing | :unchecked | :too_small
    :accept(_, _) => state is :too_small
    :undo => state is :excused | :accepted
  }
}

// Returns the sign-off that the action leaves.
pub fn Action.sign_off(self) -> SignOff? {
  match self {
    :excuse(reason) => :excused(reason)
    :accept(reason, is_usual) => :accepted(reason, is_usual)
    :undo => none
  }
}
