import ./benches/catalog { first, workshop }
import ./rules/code
import ./rules/design { Design }
import ./work { Move }

// Both benches have a step to undo and one to redo.
fn sample() -> Savings {
  var savings =
    read_savings(`{"best_thrills": {"loom": 833}}`) else panic("that should be readable")
  for bench in [first, workshop] {
    changes = [20, 21].map(marble_count => Move.change(Design { ..bench.start, marble_count }))
    for move in changes + [Move.undo] {
      expect savings.make(bench, savings.work_on(bench), move) is :made
    }
  }

  savings
}

test "no damage to any one byte of the steps costs a design or a best thrill" {
  savings = sample()
  text = json.encode(savings)
  steps = json.encode(savings.histories)
  from = text.find_bytes(steps) else panic("the steps weren't written")
  expect read_savings(text) == savings
  for at in from..from + steps.size {
    for damage in ["", `"`, "}", "7"] {
      found = read_savings("{text[..at]}{damage}{text[at + 1..]}") else Savings()
      expect found.designs == savings.designs and found.best_thrills == savings.best_thrills
    }
  }
}

test "a step that isn't text costs no other bench its steps" {
  savings = sample()
  text = json.encode(savings).replace(json.quote(code.encode(first.start)), "7")
  found = read_savings(text) else Savings()
  expect found.work_on(first).history == History {}
  expect found.work_on(workshop) == savings.work_on(workshop)
}
