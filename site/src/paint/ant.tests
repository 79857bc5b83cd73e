// An ant's colors, from the middle of its gaster straight out to one side, a hundredth of a unit
// apart. There's a list for an empty worker and one for a laden one.
pub fn across_gasters(at: Vec2, light: Light) -> List<List<Rgba>> {
  plain = Figure { at, facing: vec2(1, 0), stride: 0 }
  [plain, Figure { ..plain, belly: honey, swelling: 1.35 }].map(figure => {
    middle = at - vec2((0.31 + 0.45 * figure.swelling) * figure.size, 0)
    List.filled_by(100, k => figure.color_at(middle + vec2(0, F32(k) / 100), light))
  })
}
