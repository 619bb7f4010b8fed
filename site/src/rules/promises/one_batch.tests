import ../units { Celsius }

test "a mistyped temperature makes no difference to what's refused later" (
  typo: Celsius,
  later: List<Entry>,
) {
  right = Reading { at: 2, celsius: 12.0 }
  wrong = Reading { ..right, celsius: typo }
  var mistaken = Batch {}
  mistaken.enter(:start(Reading { at: 1, celsius: 10.0 }))
  var ideal = copy mistaken
  mistaken.enter(:measure(wrong))
  ideal.enter(:measure(right))
  for entry in later {
    if is_about(entry, right) { continue }
    expect (after(mistaken, entry) is none) == (after(ideal, entry) is none)
    mistaken.enter(entry) catch _ { continue }
    ideal.enter(entry)
  }

  mistaken.enter(:correct(wrong, right))
  expect mistaken == ideal
}
