import ./samples { at, litho, names }

// Begins and finishes each step in no time.
fn Lot.run(edit self, steps: Str, elapsed: Duration) {
  for step in steps.words() {
    @make_move(:begin(step), at(elapsed))
    @make_move(:finish(step), at(elapsed))
  }
}

fn lot_after(steps: Str) -> Lot {
  var lot = Lot(Frozen.of(litho()), names("W1 W2 W3"))
  lot.run(steps, 0s)
  lot
}

test "the deadline comes from whichever limit runs out first" {
  var lot = lot_after("")
  expect lot.deadline() is none
  lot.run("clean", 0s)
  expect lot.deadline() == at(12h)
  lot.run("coat", 9h)
  expect lot.deadline() == at(11h)
  lot.run("expose", 11h)
  lot.run("develop", 11h)
  expect lot.deadline() == at(12h)
  lot.run("etch", 12h)
  expect lot.deadline() is none
}

test "a clock starts when its step ends, and a longer one runs on through other steps" {
  var lot = lot_after("clean")
  lot.make_move(:begin("coat"), at(1h))
  expect lot.deadline() == at(12h)
  lot.make_move(:finish("coat"), at(2h))
  expect lot.deadline() == at(4h)
  lot.make_move(:begin("expose"), at(3h))
  expect lot.wafers[0].total_overrun(at(13h)) == 1h
}

test "a move has to follow the route" {
  var lot = lot_after("clean")
  expect lot.make_move(:begin("expose"), at(0s)) fails :not_next("expose", "coat")
  expect lot.make_move(:finish("coat"), at(0s)) fails :not_in_step("coat")
  lot.make_move(:begin("coat"), at(0s))
  expect lot.make_move(:begin("expose"), at(0s)) fails :in_step("coat")
  expect lot.make_move(:finish("clean"), at(0s)) fails :not_in_step("clean")
  expect lot_after("clean coat expose develop etch clean") fails :route_finished
}
