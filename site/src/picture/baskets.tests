// The umbrellas are fully open by the time that it rains.
pub fn is_umbrella_at(scene: Scene, point: Vec2) -> Bool {
  scene.weather.rain > 0
    and [wet_rim, dry_rim].any(rim => umbrella(scene, point - rim + vec2(0, 7.5)).a > 0)
}
