import ./level { Level, numbered_quiz }

expect [5, 6, 7, 9, 10].map(reversals => grade_for(reversals, 5))
  == [:top, :good, :fair, :fair, :pass]

fn attempt_at(level: Level, numbers: [Int]) -> Attempt {
  var attempt = Attempt(level)
  for number in numbers {
    attempt = attempt.after(number - 1) else panic("that move is refused")
  }

  attempt
}

test "the best win of a level is recorded, and an unfinished try or a quiz isn't" {
  var marks = Marks()
  marks.record(attempt_at(term[1], [1, 3, 2]))
  marks.record(attempt_at(numbered_quiz(1, term[1].home, term[1].start, 4), [1, 3, 2, 2]))
  expect marks.best.is_empty()

  (slow, quick) = ([3, 1, 2, 2, 2], [1, 3, 2, 2])
  for (numbers, best) in [(slow[..], 5), (quick[..], 4), (slow[..], 4), (quick[..1], 4)] {
    marks.record(attempt_at(term[1], numbers))
    expect marks.best.keys() == ["Moving target"] and marks.best.get("Moving target") == best
  }
}
