fn call(gap: GapId, strength: Size, distance: Size, is_progressing: Bool = true) -> Call {
  Call { gap, strength, distance, is_progressing }
}

test "a stronger team beats a nearer one" {
  expect choose([call(0, 2, 100), call(1, 9, earshot), call(2, 5, 50)])?.gap == 1
}

test "a team that's stuck or far away is passed over, however strong it is" {
  calls = [call(0, 30, 100, is_progressing: false), call(1, 30, earshot + 1), call(2, 1, 900)]
  expect choose(calls)?.gap == 2
  expect choose(calls[..2]) is none
}

test "a tie goes to the nearer team" {
  expect choose([call(0, 4, 700), call(1, 4, 300), call(2, 4, 500)])?.gap == 1
}

expect choose([]) is none
