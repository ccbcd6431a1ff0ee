// Whether the GPU paints this point with the garment's cloth. `color_at` needs a texture, which
// only a browser can make, so this takes the steps that decide its opacity.
pub fn is_painted_at(cloth: Cloth, scene: Scene, point: Vec2) -> Bool {
  quad = cloth.quad()
  [quad.across, quad.down].all(side => abs((point - quad.center).dot(side)) < side.length_squared())
    and cloth.panel_at(cloth.unblown(scene.wind, cloth.locate(point)).0).outside < 0
}
