import ./samples { at, litho, names, waiver }

test "routes are read with their limits and loops" {
  text = """
    #The sample route.
    route litho
      steps clean coat expose  # Steps may take several lines.
      steps develop etch

      limit surface from clean to etch within 12h waivable 2h
      limit resist waivable 30m within 2h from coat to expose
      limit image from expose to develop within 60m
      loop recoat via strip back-to coat until etch repairs resist,image allowed 2
      loop reclean back-to clean until etch repairs surface allowed 1
    route short
      steps only
    """
  expect read_routes(text) == [litho(), Route("short", ["only"], [], [])]
}

test "step times may be anywhere in their route, and may be for a loop's steps" {
  text = """
    route timed
      takes b 30m x 2h
      steps a b c
      loop redo via x back-to a allowed 1
      takes a 0s
    route untimed
      steps a b
    """
  expect read_routes(text).map(route => route.step_times.map((step, time) => (copy step, time)))
    == [[("b", 30m), ("x", 2h), ("a", 0s)], []]
}

fn route_problem(line: Str) -> Text {
  _ = read_routes("route r\nsteps a b\n{line}") catch e { return "{e.line_number}: {e.message}" }
  "none"
}

test route_problem {
  "limit x from a to b"               => "3: `within` is missing"
  "limit x from a to b within"        => "3: `within` needs a value"
  "limit x from a from b"             => "3: `from` is given twice"
  "limit x form a"                    => "3: expected one of from, to, within, waivable, not form"
  "limit x from a to b within -1h"    => "3: expected a length of time, such as 1h30m, not -1h"
  "limit x from a to b within 90"     => "3: expected a length of time, such as 1h30m, not 90"
  "limit x from a to c within 1h"     => "1: route r: it has no step c"
  "loop x back-to a allowed -1"       => "3: expected a count, not -1"
  "loop x back-to a via s, allowed 1" => "3: `via` has an empty name in it"
  "takes c 1h"                        => "1: route r: it has no step c"
  "takes a 1h a 1h"                   => "3: step a is given a time twice"
  "takes a 1h\ntakes b 1h a 2h"       => "4: step a is given a time twice"
  "takes a 1h b"                      => "3: step b needs a length of time"
  "takes a b 1h"                      => "3: expected a length of time, such as 1h30m, not b"
  "takes a -1h"                       => "3: expected a length of time, such as 1h30m, not -1h"
  "route s"                           => "3: route s: it has no steps"
}

expect route_problem("takes").contains("`takes STEP LENGTH...`")

expect read_routes(each("steps a", "takes a 1h")) fails RoutesError {
  line_number: 1,
  message: "expected `route NAME`",
}

fn action_of(words: Str) -> Action? { read_event("1970-01-01T00:00:00Z A {words}")?.action }

test "each action is read" {
  expect action_of("start litho W1 #2 # two wafers") == :start("litho", names("W1 #2"))
  expect action_of("begin coat") == :move(:begin("coat"))
  expect action_of("finish coat") == :move(:finish("coat"))
  expect action_of("cancel coat") == :cancel("coat")
  expect action_of("rework recoat") == :move(:rework("recoat"))
  expect action_of("split B W1 W2") == :split("B", names("W1 W2"))
  expect action_of("merge B") == :merge("B")
  expect action_of("hold particles") == :hold("particles")
  expect action_of("release particles") == :release("particles")
  expect action_of("waive resist#2 1h30m W1") == :waive(waiver("resist", 2, 90m, "W1"))
  expect action_of("scrap W1") == :scrap(names("W1"))
}

expect read_event("1970-01-01T03:00:00+02:00 A hold x")?.at == at(1h)
expect read_event(each("", " \t", "# note")) is none

fn event_problem(line: Str) -> Text {
  _ = read_event(line.replace("TIME", "2027-01-08T06:00:00Z")) catch e { return e.message }
  "none"
}

test event_problem {
  "TIME A"                => "expected `TIME LOT ACTION ...`"
  "06:00 A begin coat"    => "expected a time, such as 2027-01-08T06:00:00Z, not 06:00"
  "TIME A begin coat now" => "expected `begin STEP`"
  "TIME A cancel"         => "expected `cancel STEP`"
  "TIME A waive x#1 1h"   => "expected `waive LIMIT#NUMBER LENGTH WAFER...`"
  "TIME A waive x 1h W1"  => "expected an overrun, such as x#1, not x"
  "TIME A scrap W1 W2 W1" => "wafer W1 is named twice"
}

expect event_problem("TIME A move coat").starts_with("expected one of start, begin, finish,")

const line_break_problem = "the line has a break inside it, such as a CR with no LF"

test "no event is lost in the line before it, whatever that is and however it ends" {
  event = "2027-01-08T06:00:00Z A hold review"
  before = each("# note", "{event} # note", "2027-01-08T05:00:00Z B start litho W1", event)
  ending = each("\r", "\n", "\r\n", "\n\r")
  expect event_problem("{before}{ending}{event}") == line_break_problem
  expect read_event("{before}{ending}") == read_event(before)
}

test "no part of a route is lost in the line before it, whatever that is and however it ends" {
  before = each("# note", "steps c # note", "steps c", "loop again back-to a allowed 1")
  ending = each("\r", "\n", "\r\n", "\n\r")
  text = "route r\nsteps a b\n{before}{ending}limit ab from a to b within 1h"
  if ending == "\r" {
    expect read_routes(text) fails RoutesError { line_number: 3, message: line_break_problem }
  } else {
    expect read_routes(text)[0].limits.size == 1
  }
}

// Every word of a # and one or two more of these. / and : are next to the digits in ASCII, and the
// last two are another script's digit and a space that doesn't break.
fn hash_words() -> List<Text> {
  marks = ["0", "9", "a", "#", "-", "+", ",", "/", ":", "\u{663}", "\u{a0}"]
  marks.flat_map(first => marks.map(second => "#{first}{second}") + ["#{first}"])
}

fn hash_problem(word: Str) -> Text {
  if word.contains("\u{a0}") { return space_problem("00A0") }
  "can't read {word}: a comment needs a space after its #"
}

test "a word that begins with # is a number or is refused, wherever it is in either file" {
  for word in hash_words() {
    if ["#0", "#9", "#00", "#09", "#90", "#99"].has(word) {
      expect action_of("scrap W1 {word}") == :scrap(names("W1 {word}"))
      expect read_routes("route r\nsteps a {word}")[0].steps[1] == word
      continue
    }

    for line in [
      "TIME _ begin a",
      "TIME A hold _",
      "TIME A start r W1 _ W2",
      "TIME A scrap _ # x",
    ] {
      expect event_problem(line.replace("_", word)) == hash_problem(word)
    }

    for line in ["route _", "steps c _ d", "limit _ from a to b within 1h", "loop x via _ # x"] {
      expect route_problem(line.replace("_", word)) == "3: {hash_problem(word)}"
    }
  }
}

test "a # may be followed by anything in a comment, and by all but a space inside a word" {
  for word in hash_words() {
    expect read_event("  {word} {word}") is none
    if word.contains("\u{a0}") {
      expect event_problem("TIME A hold x{word}") == space_problem("00A0")
      expect route_problem("steps x{word}") == "3: {space_problem("00A0")}"
      expect action_of("hold x # {word}") == :hold("x")
      expect route_problem("{word} {word}\nsteps x # {word}") == "none"
      continue
    }

    expect action_of("hold x{word} # {word}") == :hold("x{word}")
    expect read_routes("{word} {word}\nroute r\nsteps x{word} # {word}")[0].steps == ["x{word}"]
  }
}

test "a limit can't be named by a number, since its overruns couldn't be" {
  expect route_problem("limit #3 from a to b within 1h")
    == "1: route r: limit #3 begins with #, so a history couldn't waive it"
  expect event_problem("TIME A waive #3#1 1h W1") == hash_problem("#3#1")
  expect route_problem("loop x via #1,#2 back-to a allowed 1") == "3: {hash_problem("#1,#2")}"
}

expect action_of("scrap #{"9".repeat(30)}") == :scrap(names("#{"9".repeat(30)}"))

// Unicode's White_Space characters beyond ASCII, as its PropList.txt gives them.
const odd_spaces = [
  "0085", "00A0", "1680", "2000", "2001", "2002", "2003", "2004", "2005", "2006", "2007", "2008",
  "2009", "200A", "2028", "2029", "202F", "205F", "3000",
]

fn char_of(code: Str) -> Char {
  Char.of(u32(code.parse_digits(16) else panic("it's hex"))) else panic("it's a character")
}

fn space_problem(code: Str) -> Text { "the line has the odd space U+{code}: use a plain one" }

test "an odd space is refused anywhere before a comment, and ignored inside one" {
  code = each(odd_spaces)
  for (line, is_event) in [
    ("2027-01-08T06:00:00Z A start r W1 #2 # note", true),
    ("  steps c #2 # note", false),
    (" # note", true),
    (" # note", false),
  ] {
    comment = line.size - "# note".size
    for index in 0..=line.size {
      odd = "{line[..index]}{char_of(code)}{line[index..]}"
      problem = if is_event { event_problem(odd) } else { route_problem(odd).trim_prefix("3: ") }

      // Straight after a #, it keeps that from standing alone, which only matters after a word.
      is_in_comment = index > comment + 1 or (index > comment and line.trim().starts_with("#"))
      expect problem == if is_in_comment { "none" } else { space_problem(code) }
    }
  }
}

expect event_problem("TIME A start r #hot W1\u{2003}W2\u{a0} \u{3000}") == space_problem("2003")

test "a name may have any other character beyond ASCII" {
  spaces = odd_spaces.map(code => char_of(code))
  for number in 0x80..=0x10ffff {
    char = Char.of(u32(number)) else continue
    if not spaces.has(char) { expect words_of("W{char} x") == ["W{char}", "x"] }
  }
}
