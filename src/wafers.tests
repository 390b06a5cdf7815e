import ./samples { at }

fn short() -> Limit { Limit { name: "short", from: "a", to: "b", max_wait: 1h } }
fn long() -> Limit { Limit { name: "long", from: "a", to: "c", max_wait: 3h } }

fn waiting_wafer() -> Wafer {
  var wafer = Wafer("W1")
  for limit in [long(), short()] { wafer.start_clock(limit, at(0s)) }
  wafer
}

test "overlapping clocks stop at their own steps" {
  var wafer = waiting_wafer()
  expect wafer.deadline() == at(1h)
  wafer.begin_step("b", at(30m))
  expect wafer.deadline() == at(3h)
  wafer.begin_step("c", at(2h))
  expect wafer.deadline() is none
}

test "a wafer is on time at its deadline, and late just after it" {
  var wafer = waiting_wafer()
  lateness = each(0s, 1us)
  wafer.begin_step("b", at(1h + lateness))
  expect wafer.total_overrun(at(2h)) == lateness
  expect wafer.waits.size == if lateness == 0s { 1 } else { 2 }
}

test "overruns add up, and each grows only until its clock stops" {
  var wafer = waiting_wafer()
  wafer.begin_step("b", at(90m))
  expect wafer.total_overrun(at(3h)) == 30m
  expect wafer.total_overrun(at(4h)) == 90m
}

test "a running clock isn't restarted" {
  var wafer = waiting_wafer()
  wafer.start_clock(short(), at(30m))
  expect wafer == waiting_wafer()
}

test "a wafer's overruns of one limit are numbered" {
  var wafer = Wafer("W1")
  for (start, end) in [(0h, 2h), (3h, 4h), (5h, 7h)] {
    wafer.start_clock(short(), at(start))
    wafer.begin_step("b", at(end))
    wafer.finish_step()
  }

  expect wafer.waits.map(wait => (wait.number, wait.started)) == [(1, at(0h)), (2, at(5h))]
}

test "a cancel puts back each clock that the step stopped, late or not, where it was" {
  var wafer = Wafer("W1")
  for number in 0..4 {
    limit = Limit { name: "limit{number}", from: "a", to: each("b", "c"), max_wait: each(1h, 3h) }
    wafer.start_clock(limit, at(0s))
  }

  before = copy wafer
  for elapsed in [1h, 2h, 4h] {
    wafer.begin_step("b", at(elapsed))
    wafer.cancel_step()
    expect wafer == before
  }
}

test "a cancel leaves alone an earlier overrun that stopped at the very same time" {
  var wafer = waiting_wafer()
  wafer.begin_step("b", at(2h))
  wafer.finish_step()
  wafer.start_clock(short(), at(2h))
  before = copy wafer
  wafer.begin_step("b", at(2h))
  wafer.cancel_step()
  expect wafer == before
}

test "a waiver that's given during a step outlasts its cancel, and goes no further than it says" {
  var wafer = Wafer("W1")
  wafer.start_clock(Limit { ..short(), max_waiver: 30m }, at(0s))
  wafer.begin_step("b", at(70m))
  wafer.waive(OverrunId { limit: "short", number: 1 }, 20m, at(75m))
  expect wafer.is_good(at(2h))
  wafer.cancel_step()
  expect wafer.deadline() == at(80m)
  expect not wafer.is_good(at(81m))
}
