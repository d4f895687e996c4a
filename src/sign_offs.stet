// What an operator can say about a delivery. A sign-off lies over the verdict, which checks go on
// judging as if it weren't there.
import ./verdicts { State, Verdict }

// An acceptance is for the file, and the size, that the verdict has.
pub type SignOff = excused(reason: Text) | accepted(reason: Text)

pub type Action = excuse(reason: Text) | accept(reason: Text) | undo

pub fn SignOff.state(self) -> State {
  match self {
    :excused(_) => :excused
    :accepted(_) => :accepted
  }
}

// Whether the sign-off still stands once a check has gone from one verdict to the next.
pub fn SignOff.outlasts(self, was: Verdict, verdict: Verdict) -> Bool {
  match self {
    :excused(_) => not verdict.is_satisfied()
    :accepted(_) => verdict == was
  }
}

pub fn Action.verb(self) -> Str {
  match self {
    :excuse(_) => "excuse"
    :accept(_) => "accept"
    :undo => "undo"
  }
}

pub fn Action.applies_to(self, state: State) -> Bool {
  match self {
    :excuse(_) => state is :waiting | :missing | :unchecked | :too_small
    :accept(_) => state is :too_small
    :undo => state is :excused | :accepted
  }
}

// Returns the sign-off that the action leaves.
pub fn Action.sign_off(self) -> SignOff? {
  match self {
    :excuse(reason) => :excused(reason)
    :accept(reason) => :accepted(reason)
    :undo => none
  }
}
