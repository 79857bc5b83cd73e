test "scent lies where it was left, on that leaf alone, and fades" {
  var trails = Trails(3)
  for _ in 0..100 { trails.mark(1, vec2(0.5, -0.25)) }
  fresh = scent_at(trails.scent, 1, vec2(0.5, -0.25))
  expect fresh > 0.4
  expect scent_at(trails.scent, 1, vec2(0.5, 0.25)) == 0
  expect scent_at(trails.scent, 2, vec2(0.5, -0.25)) == 0

  for _ in 0..60 { trails.fade(1) }
  expect scent_at(trails.scent, 1, vec2(0.5, -0.25)) < fresh / 20
}
