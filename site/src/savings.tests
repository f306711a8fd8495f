import ./benches/catalog { workshop }

fn set_marbles(edit savings: Savings, bench: Bench, marble_count: Int) {
  wanted = Design { ..bench.start, marble_count }
  expect savings.make(bench, savings.work_on(bench), :change(wanted)) is :made
}

test "past 100 steps, the oldest are forgotten" {
  var savings = Savings()
  for step in 1..=130 { set_marbles(edit savings, workshop, 12 + step % 23) }
  for step in reverse 30..130 {
    expect savings.make(workshop, savings.work_on(workshop), :undo) is :made
    expect savings.work_on(workshop).design.marble_count == 12 + step % 23
  }

  expect savings.make(workshop, savings.work_on(workshop), :undo) is :no_step
}
