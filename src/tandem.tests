import ./helpers { meadow_from }

fn small_field() -> Meadow { meadow_from(["N..", "#.F"]) }

test "the pair walks the plan, which ends at the food" {
  field = small_field()
  var run = Tandem(field)
  run.extend_plan(field, [:east])
  run.extend_plan(field, [:south, :east, :north])
  expect run.extend_plan(field, [:north]) fails :ends_at_food
  expect run.advance() == :straight and run.advance() == :right and run.advance() == :left
  expect run.advance() is none and run.has_arrived(field) and run.walked.size == 3
}

test "a path through a rock or off the edge is refused whole" {
  field = small_field()
  var run = Tandem(field)
  expect run.extend_plan(field, [:east, :south, :west]) fails :blocked(3)
  expect run.extend_plan(field, [:north]) fails :blocked(1)
  expect not run.is_moving()
}

test "a pause holds whatever the leader does, and the walk goes on from there" {
  field = small_field()
  var run = Tandem(field)
  run.extend_plan(field, [:east, :east])
  _ = run.advance()
  run.pause()
  run.drop_plan()
  run.extend_plan(field, [:west])
  expect not run.go_home(field) and run.advance() is none

  run.resume()
  expect run.advance() == :back
  expect run.go_home(field) and run.pose == field.start() and run.walked.is_empty()
}

test "a run has at most 1000 steps, walked or planned" {
  field = small_field()
  var run = Tandem(field)
  for _ in 0..500 { run.extend_plan(field, [:east, :west]) }
  _ = run.advance()
  expect run.extend_plan(field, [:east]) fails :too_long
}
