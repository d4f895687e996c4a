// What an operator can say about a delivery. A sign-off lies over the verdict, which checks go on
// judging as if it weren't there.
import ./verdicts { State, Verdict }

pub type SignOff = excused(reason: Text)

pub type Action = excuse(reason: Text) | undo

pub fn SignOff.state(self) -> State {
  match self {
    :excused(_) => :excused
  }
}

// Whether the sign-off still stands once a check has given this verdict.
pub fn SignOff.outlasts(self, verdict: Verdict) -> Bool {
  match self {
    :excused(_) => not verdict.is_satisfied()
  }
}

pub fn Action.verb(self) -> Str {
  match self {
    :excuse(_) => "excuse"
    :undo => "undo"
  }
}

pub fn Action.applies_to(self, state: State) -> Bool {
  match self {
    :excuse(_) => state is :waiting | :missing | :unchecked | :too_small
    :undo => state is :excused
  }
}

// Returns the sign-off that the action leaves.
pub fn Action.sign_off(self) -> SignOff? {
  match self {
    :excuse(reason) => :excused(reason)
    :undo => none
  }
}
