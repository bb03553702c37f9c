fn Window.repeat(edit self, seconds: Int, mirror: Int = -5000, film: Int = target_film) {
  for _ in 0..seconds { @observe(Observation { mirror, film }) }
}

test "it takes exactly 60 steady seconds, at the start and after any upset" {
  upsets: List<Observation?> = [
    none,
    Observation { mirror: -5101, film: target_film },
    Observation { mirror: -4899, film: target_film },
    Observation { mirror: -5000, film: 979_999 },
    Observation { mirror: -5000, film: 1_020_001 },
    none,
  ]

  var window = Window()
  for upset in upsets {
    window.repeat(59)
    expect not window.is_steady()
    window.repeat(1)
    expect window.is_steady()
    window.observe(upset)
    expect not window.is_steady()
  }
}

test "the very edges of both tolerances are steady" {
  var window = Window()
  window.repeat(30, mirror: -50, film: 980_000)
  window.repeat(30, mirror: 50, film: 1_020_000)
  expect window.is_steady()
}

test "a slow drift is always steady, and a fast one never is" {
  rate = each(1, 2)
  var window = Window()
  for second in 1..=1000 {
    window.repeat(1, mirror: second * rate)
    expect window.is_steady() == (rate == 1 and second >= 60)
  }
}
