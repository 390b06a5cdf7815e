// Reads routes and events from text. README.md describes the notation.
import time
import ./fabs { Action, Event }
import ./routes { Limit, ReworkLoop, Route, Span }
import ./wafers { OverrunId, Waiver }

pub data SyntaxError { message: Text }

// A route that can't be read, or that doesn't make sense.
pub data RoutesError { line_number: Int, message: Text }

// A comment starts at a # that begins a line or stands alone, so that `#3` can be a wafer's name.
// Any other word that begins with # was probably meant as a comment, and mustn't become a name.
fn words_of(line: Str) -> List<Str> {
  // What follows a break would be taken for more of a comment, or for more wafers or steps.
  if line.trim().has('\r') or line.trim().has('\n') {
    fail SyntaxError { message: "the line has a break inside it, such as a CR with no LF" }
  }

  var words = List<Str>()
  for word in line.words() {
    if word == "#" or (words.is_empty() and word.starts_with("#")) { break }
    check_no_odd_space(word)
    words.push(word)
  }

  for word in words {
    if word.strip_prefix("#") is some(rest) and not rest.bytes.all(byte => byte.is_digit()) {
      fail SyntaxError { message: "can't read {word}: a comment needs a space after its #" }
    }
  }

  words
}

// Only ASCII separates words, so any other space would make one name that looks like two.
fn check_no_odd_space(word: Str) {
  for char in word.chars {
    if Int(char) > 0x7f and char.is_space() {
      code = Int(char).hex(4).upper_ascii()
      fail SyntaxError { message: "the line has the odd space U+{code}: use a plain one" }
    }
  }
}

// A route whose lines are still being read.
data Draft {
  line_number: Int,
  name: Text,
  steps: List<Text> = [],
  limits: List<Limit> = [],
  loops: List<ReworkLoop> = [],
  step_times: Map<Text, Span> = Map(),
}

pub fn read_routes(text: Str) -> List<Route> fails RoutesError {
  var drafts = List<Draft>()
  for index, line in text.lines() {
    line_number = index + 1
    add_line(edit drafts, words_of(line), line_number) catch e {
      fail RoutesError { line_number, message: e.message }
    }
  }

  drafts.map(draft => {
    Route(draft.name, draft.steps, draft.limits, draft.loops, draft.step_times) catch e {
      fail RoutesError { line_number: draft.line_number, message: "route {draft.name}: {e}" }
    }
  })
}

fn add_line(edit drafts: List<Draft>, words: [Str], line_number: Int) {
  if words.is_empty() { return }
  if words is ["route", name] { return drafts.push(Draft { line_number, name }) }

  edit draft = drafts.last() else fail SyntaxError { message: "expected `route NAME`" }
  match words {
    ["steps", _, ..] => for step in words[1..] { draft.steps.push(step) }
    ["takes", _, ..] => add_step_times(edit draft.step_times, words[1..])
    ["limit", name, ..] => draft.limits.push(read_limit(name, words[2..]))
    ["loop", name, ..] => draft.loops.push(read_loop(name, words[2..]))
    else => fail SyntaxError {
      message: "expected `route NAME`, `steps STEP...`, `takes STEP LENGTH...`, "
        + "`limit NAME ...` or `loop NAME ...`",
    }
  }
}

fn add_step_times(edit step_times: Map<Text, Span>, words: [Str]) {
  for pair in words.chunks(2) {
    [step, length] = pair else fail SyntaxError { message: "step {pair[0]} needs a length of time" }
    if step_times.has(step) {
      fail SyntaxError { message: "step {step} is given a time twice" }
    }

    step_times[step] = read_span(length)
  }
}

fn read_limit(name: Str, words: [Str]) -> Limit {
  fields = read_fields(words, ["from", "to", "within", "waivable"])
  Limit {
    name,
    from: required(fields, "from"),
    to: required(fields, "to"),
    max_wait: read_span(required(fields, "within")),
    max_waiver: if fields.get("waivable") is some(word) { read_span(word) } else { 0s },
  }
}

fn read_loop(name: Str, words: [Str]) -> ReworkLoop {
  fields = read_fields(words, ["back-to", "until", "via", "repairs", "allowed"])
  ReworkLoop {
    name,
    back_to: required(fields, "back-to"),
    until: fields.get("until"),
    steps: read_list(fields, "via"),
    repairs: read_list(fields, "repairs"),
    allowed: read_count(required(fields, "allowed")),
  }
}

// Reads words that come in pairs, each a key and then its value.
fn read_fields(words: [Str], keys: [Str]) -> Map<Text, Text> {
  var fields = Map<Text, Text>()
  for pair in words.chunks(2) {
    if not keys.has(pair[0]) {
      fail SyntaxError { message: "expected one of {keys.join(", ")}, not {pair[0]}" }
    }

    [key, value] = pair else fail SyntaxError { message: "`{pair[0]}` needs a value" }
    if fields.has(key) { fail SyntaxError { message: "`{key}` is given twice" } }
    fields[key] = value
  }

  fields
}

fn required(fields: Map<Text, Text>, key: Str) -> Text {
  fields.get(key) else fail SyntaxError { message: "`{key}` is missing" }
}

fn read_list(fields: Map<Text, Text>, key: Str) -> List<Text> {
  items = fields.get(key) else return []
  if items.split(',').has("") {
    fail SyntaxError { message: "`{key}` has an empty name in it" }
  }

  items.split(',').map(item => copy item)
}

fn read_span(word: Str) -> Span {
  if time.parse_duration(word) is some(span) and span >= 0s { return span }
  fail SyntaxError { message: "expected a length of time, such as 1h30m, not {word}" }
}

fn read_count(word: Str) -> Size {
  if word.parse_digits(10) is some(number) and Size.of(number) is some(count) { return count }
  fail SyntaxError { message: "expected a count, not {word}" }
}

// Reads one line of a history. Returns none if it's blank or a comment.
pub fn read_event(line: Str) -> Event? fails SyntaxError {
  words = words_of(line)
  if words.is_empty() { return none }
  [stamp, lot, _, ..] = words else fail SyntaxError { message: "expected `TIME LOT ACTION ...`" }
  at = time.parse(stamp)
    else fail SyntaxError { message: "expected a time, such as 2027-01-08T06:00:00Z, not {stamp}" }

  Event { at, lot, action: read_action(words[2..]) }
}

table Verb | operands: Str {
  start    | "ROUTE WAFER..."
  begin    | "STEP"
  finish   | "STEP"
  cancel   | "STEP"
  rework   | "LOOP"
  split    | "NEW-LOT WAFER..."
  merge    | "OTHER-LOT"
  hold     | "REASON"
  release  | "REASON"
  waive    | "LIMIT#NUMBER LENGTH WAFER..."
  scrap    | "WAFER..."
}

fn read_action(words: [Str]) -> Action {
  match words {
    ["start", route, _, ..] => :start(route, read_wafers(words[2..]))
    ["begin", step] => :move(:begin(step))
    ["finish", step] => :move(:finish(step))
    ["cancel", step] => :cancel(step)
    ["rework", name] => :move(:rework(name))
    ["split", lot, _, ..] => :split(lot, read_wafers(words[2..]))
    ["merge", lot] => :merge(lot)
    ["hold", reason] => :hold(reason)
    ["release", reason] => :release(reason)
    ["waive", overrun, length, _, ..] => :waive(Waiver {
      overrun: read_overrun(overrun),
      up_to: read_span(length),
      wafers: read_wafers(words[3..]),
    })
    ["scrap", _, ..] => :scrap(read_wafers(words[1..]))
    else => fail SyntaxError { message: usage(words[0]) }
  }
}

fn usage(word: Str) -> Text {
  if Verb.from_name(word) is some(verb) { return "expected `{verb.name} {verb.operands}`" }
  "expected one of {Verb.all.map(verb => verb.name).join(", ")}, not {word}"
}

// A name that's there twice is probably a slip for another wafer's.
fn read_wafers(words: [Str]) -> Set<Text> {
  var wafers = Set<Text>()
  for word in words {
    if not wafers.add(word) { fail SyntaxError { message: "wafer {word} is named twice" } }
  }

  wafers
}

fn read_overrun(word: Str) -> OverrunId {
  (limit, some(number)) = word.cut_last('#')
    else fail SyntaxError { message: "expected an overrun, such as {word}#1, not {word}" }
  OverrunId { limit, number: read_count(number) }
}
