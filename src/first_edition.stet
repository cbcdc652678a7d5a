// The constants that a new store starts with: the SI's exact ones, six measurements from CODATA
// 2022, and values derived from those.
import ./catalog { Catalog }
import ./definition
import ./notation

pub const title = "SI and CODATA 2022"

const commands: Str = embed "first_edition.txt"

pub fn build() -> Catalog {
  claim if succeeds { result.is_up_to_date() }

  var built = Catalog.new()
  for line in commands.lines() {
    (name, entered) = match line.cut(' ') {
      ("MEASURE", some(rest)) => notation.read_text(rest, definition.read_measured)
      ("DEFINE", some(rest)) => notation.read_text(rest, definition.read_derived)
      ("", none) => continue
      else => panic("first_edition.txt has a line that isn't a definition")
    }

    built = built.with_constant(name, entered)
  }

  built
}
