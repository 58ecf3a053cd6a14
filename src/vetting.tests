import ./samples { first_party, plan_of, small_party }

test "a watcher matters only if some plan loses to them alone" {
  expect rules_out_a_win(each(:gran, :auntie), first_party([:gran, :auntie]))

  // Uncle notices every plan that Gran does.
  expect not rules_out_a_win(:gran, first_party([:gran, :uncle]))
}

test "a plan is obvious if it never lets a chance go by" {
  expect is_obvious(small_party(), [plan_of([2, 4, 8, 11])])
  expect not is_obvious(small_party(), [plan_of([3])])
}

test "a chance that would be noticed doesn't count as one" {
  // The music could stop on beat 2, while Cai clings.
  expect not is_obvious(first_party([]), [plan_of([3])])
  expect is_obvious(first_party([:uncle]), [plan_of([3])])
}
