pub fn is_tag_at(tags: [Tag], scene: Scene, point: Vec2) -> Bool {
  tags.any(tag => tag.color_at(scene, point).a > 0)
}
