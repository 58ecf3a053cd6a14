test "any two lengths from 1 to 6 can be chosen, if the shorter comes first" {
  (shortest, longest) = (each(0..=7), each(0..=7))
  expect Music.read("{shortest}-{longest}").map(music => (Int(music.shortest), Int(music.longest)))
    == if 1 <= shortest <= longest <= 6 { some((shortest, longest)) } else { none }
}

test "nothing else is a choice of music" {
  text = each("", "-", "3", "3-", "-3", "2--3", "2-3-4", "fast", "2 - 3", "+2-3", "2.0-3", "2–3")
  expect Music.read(text) is none
  expect Music.read("1-99999999999999999999999") is none
}

test "a choice is written as it's typed" (music: Music) { expect Music.read("{music}") == music }
