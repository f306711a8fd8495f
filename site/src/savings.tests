import ./benches/catalog { first, workshop }

fn set_marbles(edit savings: Savings, bench: Bench, marble_count: Int) {
  wanted = Design { ..bench.start, marble_count }
  expect savings.make(bench, savings.work_on(bench), :change(wanted)) is :made
}

// Both benches have a step to undo and one to redo.
fn sample() -> Savings {
  var savings = from_text(`{"best_thrills": {"loom": 833}}`) else panic("that should be readable")
  for bench in [first, workshop] {
    for marble_count in [20, 21] { set_marbles(edit savings, bench, marble_count) }
    expect savings.make(bench, savings.work_on(bench), :undo) is :made
  }

  savings
}

test "no damage to any one byte of the steps costs a design or a best thrill" {
  savings = sample()
  text = json.encode(savings)
  steps = json.encode(savings.histories)
  from = text.find_bytes(steps) else panic("the steps weren't written")
  expect from_text(text) == savings
  for at in from..from + steps.size {
    for damage in ["", `"`, "}", "7"] {
      found = from_text("{text[..at]}{damage}{text[at + 1..]}") else Savings()
      expect found.designs == savings.designs and found.best_thrills == savings.best_thrills
    }
  }
}

test "a step that isn't text costs no other bench its steps" {
  savings = sample()
  text = json.encode(savings).replace(json.quote(code.encode(first.start)), "7")
  found = from_text(text) else Savings()
  expect found.work_on(first).history == History {}
  expect found.work_on(workshop) == savings.work_on(workshop)
}

test "past 100 steps, the oldest are forgotten" {
  var savings = Savings()
  for step in 1..=130 { set_marbles(edit savings, workshop, 12 + step % 23) }
  for step in reverse 30..130 {
    expect savings.make(workshop, savings.work_on(workshop), :undo) is :made
    expect savings.work_on(workshop).design.marble_count == 12 + step % 23
  }

  expect savings.make(workshop, savings.work_on(workshop), :undo) is :no_step
}
