// The steps that each frame gets, if they come at these times after the first.
fn steps_at(frames: [F64], pace: F64) -> List<Int> {
  var pacer = Pacer(0), steps = List<Int>()
  for now in frames { steps.push(pacer.steps_for(now, pace, is_paused: false)) }
  steps
}

test "frames that come a little early or late still get a step each" {
  expect steps_at([16, 34, 49, 67], 1) == [1, 1, 1, 1]
  expect steps_at([16, 34, 49, 67], 0.25) == [0, 0, 0, 1]
}

test "a long gap between frames isn't caught up with" {
  expect steps_at([5000, 5017], 0.25) == [4, 0]
  expect steps_at([5000, 5017], 1) == [4, 1]
  expect steps_at([5000, 5017], 4) == [17, 4]
}

test "time that passes in a pause isn't made up afterward" {
  var pacer = Pacer(0)
  expect pacer.steps_for(1000, 1, is_paused: true) == 0
  expect pacer.steps_for(1017, 1, is_paused: false) == 1
}
