// Why a request was refused. A refused request changes nothing.
pub type Refusal = syntax(problem: Text) | out_of_range

// The word after "ERR", which is for programs.
pub fn Refusal.code(self) -> Str {
  match self {
    :syntax(_) => "syntax"
    :out_of_range => "math"
  }
}

// The rest of the reply, which is for people.
pub fn Refusal.message(self) -> Text {
  match self {
    :syntax(problem) => problem
    :out_of_range => "a number other than zero has to stay between 1e-1000 and 1e1000 in size"
  }
}
