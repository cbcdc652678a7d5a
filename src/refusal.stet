// Why a request was refused. A refused request changes nothing, except as `maybe_saved` says, and
// that it counts toward PUBLISH's warning.
import ./dimension { Dimension }

pub type Refusal =
  | syntax(problem: Text)
  | unknown_command
  | line_too_long(max_bytes: Int)
  | too_deep
  | unknown_system(Text)
  | unknown_unit(Text)
  | hbar_as_unit
  | mismatch(Dimension, Dimension)
  | no_root_of(Dimension)
  | exponent_too_large
  | out_of_range
  | division_by_zero
  | root_of_negative
  | root_of_uncertain_zero
  | unknown_constant(Text)
  | cycle(path: List<Text>)
  | changes_dimension(name: Text, from: Dimension, to: Dimension)
  | breaks(dependent: Text, reason: Refusal)
  | in_use(name: Text, user: Text)
  | full(max_constants: Int)
  | stale(latest: Int)
  | unknown_edition(Int)
  | no_edition_chosen
  | not_revising
  | already_revising
  | wrong_token
  | unreviewed
  | nothing_to_publish
  | too_large_to_save(max_mib: Int)
  | not_saved
  | maybe_saved
  | too_costly
  | busy

pub fn Refusal.encode(self) -> Text { "ERR {@code()} {@message()}\n" }

// The word after "ERR", which is for programs.
pub fn Refusal.code(self) -> Str {
  match self {
    :syntax(_) => "syntax"
    :unknown_command => "command"
    :line_too_long(_) | :too_deep | :full(_) | :too_large_to_save(_) | :too_costly => "limit"
    :unknown_edition(_) | :unknown_system(_) | :unknown_unit(_) | :unknown_constant(_) => "unknown"
    :hbar_as_unit => "unknown"
    :mismatch(_, _) | :no_root_of(_) | :changes_dimension(_, _, _) => "dimension"
    :exponent_too_large | :out_of_range | :division_by_zero => "math"
    :root_of_negative | :root_of_uncertain_zero => "math"
    :cycle(_) => "cycle"
    :breaks(_, _) | :in_use(_, _) => "dependent"
    :stale(_) => "stale"
    :no_edition_chosen | :not_revising | :already_revising => "state"
    :unreviewed | :nothing_to_publish => "state"
    :not_saved => "unsaved"
    :maybe_saved => "unconfirmed"
    :wrong_token => "denied"
    :busy => "busy"
  }
}

// The rest of the reply, which is for people.
pub fn Refusal.message(self) -> Text {
  match self {
    :syntax(problem) => problem
    :unknown_command => "there's no such command, and HELP lists them"
    :unknown_system(name) => "there's no system named {name}, and UNITS lists them"
    :line_too_long(max_bytes) => "a line may have {max_bytes} bytes"
    :too_deep => "that's nested too deeply"
    :unknown_unit(symbol) => "there's no unit named {symbol}"
    :hbar_as_unit => "hbar is a constant and not a unit, so it goes outside the brackets"
    :mismatch(left, right) => "{left.in_units()} and {right.in_units()} are different dimensions"
    :no_root_of(kind) => "{kind.in_units()} has no square root"
    :exponent_too_large => "a power has to be from -99 to 99, and so does a unit's in a result"
    :out_of_range => "a number other than zero has to stay between 1e-1000 and 1e1000 in size"
    :division_by_zero => "division by zero"
    :root_of_negative => "a negative number has no square root"
    :root_of_uncertain_zero => "an uncertainty can't be carried through the square root of zero"
    :unknown_constant(name) => "there's no constant named {name}"
    :cycle(path) => "a constant can't depend on itself: {path.join(" -> ")}"
    :changes_dimension(name, from, to) => "{name} is in {from.in_units()}, not {to.in_units()}"
    :breaks(dependent, reason) => "{dependent} couldn't be worked out: {reason.message()}"
    :in_use(name, user) => "{user} depends on {name}"
    :full(max_constants) => "an edition may have {max_constants} constants"
    :stale(latest) => "only the latest edition can be revised, and that's now {latest}"
    :unknown_edition(number) => "there's no edition {number}"
    :no_edition_chosen => "choose an edition and units first, as in USE latest SI"
    :not_revising => "that needs a draft, which REVISE starts"
    :already_revising => "PUBLISH or DISCARD your draft first"
    :wrong_token => "that isn't a curator's token"
    :unreviewed => "PREVIEW the draft as it is now first"
    :nothing_to_publish => "the draft changes nothing"
    :too_large_to_save(max_mib) =>
      "an edition may take {max_mib} MiB when it's saved, so make the draft smaller"
    :not_saved => "the server couldn't save the edition, but your draft is kept"
    :maybe_saved => "the edition may have been saved, so look at EDITIONS"
    :too_costly => "that takes too much time or memory to work out"
    :busy => "try again later"
  }
}
