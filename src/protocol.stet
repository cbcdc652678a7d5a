// Parses a line into a request. README.md describes the commands.
import scan { Scanner }
import ./definition { Definition }
import ./formula { Formula }
import ./notation { expected, read_text, Reading, skip_symbol }
import ./ratio { Ratio, Scientific }
import ./refusal { Refusal }
import ./revision { Change }
import ./units { System }

pub type Request =
  | help
  | editions
  | units
  | use(edition: Int?, system: System)  // With no number, it's the latest.
  | query(Query)
  | check(Question, number: Scientific)  // The question's target is the number's units.
  | history(Question)
  | compare(from: Int?, to: Int?)
  | revise(token: Text)
  | change(Change)
  | preview(over: Ratio?)  // With no number of sigmas, it lists every move.
  | publish(title: Text)
  | discard
  | quit

pub type Query = list | show(name: Text) | get(Question) | sources(Question)

// A formula, and what to give its value in if not the session's units.
pub data Question { formula: Formula, target: Target? }
pub data Target { formula: Formula, written: Text }

pub table Command | arguments: Str             | purpose: Str {
  help            | ""                         | "lists the commands"
  editions        | ""                         | "lists the published editions"
  units           | ""                         | "lists the systems, units and prefixes"
  use             | "number|latest system"     | "chooses an edition and a system of units"
  list            | ""                         | "lists the constants"
  show            | "name"                     | "gives a constant's definition"
  get             | "formula [IN formula]"     | "gives a value, as in GET m_e * c^2 IN [MeV]"
  sources         | "formula [IN formula]"     | "lists the measurements behind a value's uncertainty"
  check           | "formula = number [units]" | "says whether a number is right, and in which editions"
  history         | "formula [IN formula]"     | "gives a value in every published edition"
  compare         | "from to"                  | "lists what moved between editions, as in COMPARE 1 latest"
  revise          | "token"                    | "starts a curator's draft of the next edition"
  measure         | "name = value +- uncertainty [units] # note" | "enters a measurement in the draft"
  define          | "name = formula # note"    | "enters an exact or derived constant"
  remove          | "name"                     | "takes a constant out of the draft"
  preview         | "[OVER n]"                 | "lists every constant that the draft changes or moves, or leaves out moves of n sigma or less"
  publish         | "title"                    | "makes the previewed draft the next edition"
  discard         | ""                         | "drops the draft"
  quit            | ""                         | "closes the connection"
}

pub fn Command.usage(self) -> Text { "{@name.upper_ascii()} {@arguments}".trim_end() }

// Returns the command that a line begins with, whether or not the rest of it is right.
pub fn command_in(line: [u8]) -> Command? {
  Command.from_name(line.trim().cut(' ').0.cut('\t').0.utf8_lossy().lower_ascii())
}

pub fn parse(line: [u8]) -> Request {
  command = command_in(line) else fail Refusal.unknown_command
  text = line.utf8_lossy().replace("\t", " ")

  // Parts of a line can end up on other people's terminals.
  if line.utf8() is none or text.char_list().any(char => char.is_unsafe_to_print()) {
    fail Refusal.syntax("a line has to be UTF-8, with no control characters")
  }

  rest = (text.trim().cut(' ').1 else "").trim()
  if command is not :preview and rest.is_empty() != command.arguments.is_empty() {
    fail misuse(command)
  }

  match command {
    :help => :help
    :editions => :editions
    :units => :units
    :use => parse_use(rest) else fail misuse(command)
    :list => :query(:list)
    :show => :query(:show(parse_name(rest)))
    :get => :query(:get(read_text(rest, read_question)))
    :sources => :query(:sources(read_text(rest, read_question)))
    :check => read_text(rest, read_check)
    :history => :history(read_text(rest, read_question))
    :compare => parse_compare(rest) else fail misuse(command)
    :revise => :revise(rest)
    :measure => entering(read_text(rest, definition.read_measured))
    :define => entering(read_text(rest, definition.read_derived))
    :remove => :change(:remove(parse_name(rest)))
    :preview => parse_preview(rest) else fail misuse(command)
    :publish => :publish(rest)
    :discard => :discard
    :quit => :quit
  }
}

fn misuse(command: Command) -> Refusal { :syntax("write {command.usage()}") }

fn entering(named: (Text, Definition)) -> Request { :change(:enter(named.0, named.1)) }

fn parse_use(text: Str) -> Request? {
  [edition, name] = text.words().list()[..] else return none
  system = System.from_name(name.lower_ascii()) else fail Refusal.unknown_system(name)
  :use(parse_edition(edition, :use), system)
}

fn parse_compare(text: Str) -> Request? {
  [from, to] = text.words().list()[..] else return none
  :compare(parse_edition(from, :compare), parse_edition(to, :compare))
}

fn parse_preview(text: Str) -> Request? {
  if text.is_empty() { return :preview(none) }
  [keyword, number] = text.words().list()[..] else return none
  if not keyword.equals_no_case_ascii("over") { return none }

  read_text(number, (input, reading) => {
    sigmas = notation.read_number(edit input, edit reading)
    check_at_end(edit input)
    Request.preview(sigmas)
  }) catch :syntax(_) {
    return none
  }
}

// Returns none for the latest.
fn parse_edition(word: Str, command: Command) -> Int? {
  if word.equals_no_case_ascii("latest") { return none }
  some(word.parse_digits(10) else fail misuse(command))
}

fn parse_name(text: Str) -> Text {
  var input = scan.new(text)
  name = formula.read_name(edit input)
  check_at_end(edit input)
  name
}

fn read_question(edit input: Scanner, edit reading: Reading) -> Question {
  var target: Target? = none
  asked = formula.read(edit input, edit reading)
  if ["IN", "in"].any(word => input.eat_keyword(word, notation.name_characters)) {
    written: Text = input.rest.trim()
    target = Target { formula: formula.read(edit input, edit reading), written }
  }

  check_at_end(edit input)
  Question { formula: asked, target }
}

fn read_check(edit input: Scanner, edit reading: Reading) -> Request {
  var target: Target? = none
  asked = formula.read(edit input, edit reading)
  skip_symbol(edit input, "=")
  number = notation.read_signed(edit input, edit reading)
  if input.skip_to_token() == '[' {
    written: Text = input.rest
    target = Target { formula: formula.read_units(edit input, edit reading), written }
  }

  check_at_end(edit input)
  :check(Question { formula: asked, target }, number)
}

fn check_at_end(edit input: Scanner) {
  if input.skip_to_token() is not none { fail expected(input, "the end of the line") }
}
