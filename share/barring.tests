test "a text breaches each listed run that it has three words in a row from" {
  (short, long) = ("to the fence", "races like a rocket to the fence")
  listed: List<Run> = [short, long]
  expect breach("Down TO the fence!", listed).habits == [short, long]
  for text in ["It races like a train", "Like a... rocket", "a rocket to leg", "rocket to the"] {
    expect breach(text, listed).habits == [long]
  }

  expect breach("Races like the rocket to a fence, like a", listed).habits.is_empty()
}

test "a breach has just the barred phrases that were used, for the page to mark" {
  used = breach("It races like a train to leg", ["races like a rocket", "in the air"]).phrases
  expect used == ["races like a"]
}
