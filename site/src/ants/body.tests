// Where a body that's out over a gap will next stand on its leaf.
pub fn anchor_of(body: Body) -> Spot { body.spot }
