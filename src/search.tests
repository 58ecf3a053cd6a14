import ./samples { music_of }

test "the search skips just the parties that don't suit the music" {
  expect first_suitable(1, 1, music_of("3-3")) == 13
  expect first_suitable(1, 13, music_of("3-3")) == 13
  expect first_suitable(2, 2, music_of("2-3")) == 4
  expect first_suitable(2, 2, none) == 2
}

test "the search goes round from the last number to the first" {
  expect first_suitable(1, 9999, music_of("1-2")) == 9999
  expect first_suitable(1, 9999, music_of("1-1")) == 1
}

test "no party with a watcher suits music of one length" {
  (level, length) = (Level(each(2..=6)), each(1..=6))
  music = music_of("{length}-{length}")
  expect first_suitable(level, 1, music) is none
  for number in 1..=3 { expect Puzzle.numbered(level, number, music) fails }
}
