import ./samples { at }

fn short() -> Limit { Limit { name: "short", from: "a", to: "b", max_wait: 1h } }
fn long() -> Limit { Limit { name: "long", from: "a", to: "c", max_wait: 3h } }

fn waiting_wafer() -> Wafer {
  var wafer = Wafer("W1")
  for limit in [long(), short()] { wafer.start_clock(limit, at(0s)) }
  wafer
}

test "overlapping clocks stop at their own steps" {
  var wafer = waiting_wafer()
  expect wafer.deadline() == at(1h)
  wafer.begin_step("b", at(30m))
  expect wafer.deadline() == at(3h)
  wafer.begin_step("c", at(2h))
  expect wafer.deadline() is none
}

test "a wafer is on time at its deadline, and late just after it" {
  var wafer = waiting_wafer()
  lateness = each(0s, 1us)
  wafer.begin_step("b", at(1h + lateness))
  expect wafer.total_overrun(at(2h)) == lateness
  expect wafer.waits.size == if lateness == 0s { 1 } else { 2 }
}

test "overruns add up, and each grows only until its clock stops" {
  var wafer = waiting_wafer()
  wafer.begin_step("b", at(90m))
  expect wafer.total_overrun(at(3h)) == 30m
  expect wafer.total_overrun(at(4h)) == 90m
}

test "a running clock isn't restarted" {
  var wafer = waiting_wafer()
  wafer.start_clock(short(), at(30m))
  expect wafer == waiting_wafer()
}

test "a wafer's overruns of one limit are numbered" {
  var wafer = Wafer("W1")
  for (start, end) in [(0h, 2h), (3h, 4h), (5h, 7h)] {
    wafer.start_clock(short(), at(start))
    wafer.begin_step("b", at(end))
  }

  expect wafer.waits.map(wait => (wait.number, wait.started)) == [(1, at(0h)), (2, at(5h))]
}
