// The lengths of music that a player chooses, in place of each party's own.

pub type ChosenLength = Int where 1 <= it <= 6

pub data Music { shortest: ChosenLength, longest: ChosenLength } where shortest <= longest

pub Music is Shown {
  fn text(self) -> Text { "{@shortest}-{@longest}" }
}

pub Music is FromText {
  misfit = "must be two numbers from 1 to 6, the shorter first, such as 2-5"

  fn read(text: Str) -> Music? {
    (first, second) = text.cut('-')
    shortest = try read_length(first)
    longest = try read_length(try second)
    if shortest > longest { return none }
    Music { shortest, longest }
  }
}

fn read_length(digits: Str) -> ChosenLength? { ChosenLength.of(try digits.parse_digits(10)) }
