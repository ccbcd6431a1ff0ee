pub fn is_peg_at(cloths: [Cloth], scene: Scene, point: Vec2) -> Bool {
  cloths.flat_map(pegs_of).any(peg => {
    peg.size > 0
      and peg.color_at(scene, (point - peg.at).rotate(shading.direction(-peg.lean)) / peg.size).a
        > 0
  })
}
