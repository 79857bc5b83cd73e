// The color at the very middle of an open window, in each of the palettes.
pub fn hearts_at(at: Vec2, light: Light) -> List<Rgb> {
  palettes.map(((main, accent)) => {
    Shard { corners: [at, at, at], seed: 0, age: 60, main, accent }.color_at(at, light).rgb()
  })
}
