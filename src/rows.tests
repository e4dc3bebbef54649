test "a text breaches each listed run that it has three words in a row from" {
  (short, long) = ("to the fence", "races like a rocket to the fence")
  barred = [Bar { run: short, count: 3 }, Bar { run: long, count: 2 }]
  expect breaches("Down TO the fence!", barred) == [short, long]
  for text in ["It races like a train", "Like a... rocket", "a rocket to leg", "rocket to the"] {
    expect breaches(text, barred) == [long]
  }

  expect breaches("Races like the rocket to a fence, like a", barred).is_empty()
}
