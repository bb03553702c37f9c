fn Evidence.after(edit self, seconds: Int, mirror: Int, film: Int = certain_film) -> Label {
  for _ in 0..seconds { @observe(Observation { mirror, film }) }
  @label()
}

test "a film is dew after 30 warm seconds, and one dip toward zero restores the doubt" {
  var evidence = Evidence()
  for _ in 0..2 {
    expect evidence.after(29, 101) == :doubtful
    expect evidence.after(1, 101) == :dew
    expect evidence.after(1, 100) == :doubtful
  }
}

test "time alone never makes a cold film frost" {
  var evidence = Evidence()
  expect evidence.after(10_000, each(0, -5000, -40_000)) == :doubtful
}

test "a frozen film is frost until it nears zero, thins away or goes out of sight" {
  var evidence = Evidence()
  expect evidence.after(2, -40_001) == :doubtful
  expect evidence.after(1, -40_001) == :frost
  expect evidence.after(1000, -101) == :frost
  match each(0..3) {
    0 => _ = evidence.after(1, -100)
    1 => _ = evidence.after(1, -5000, film: certain_film - 1)
    else => evidence.observe(none)
  }

  expect evidence.after(1000, -5000) == :doubtful
}

test "chilling a dry mirror says nothing about the film that forms later" {
  var evidence = Evidence()
  expect evidence.after(100, -60_000, film: 0) == :doubtful
  expect evidence.after(100, -20_000) == :doubtful
}
