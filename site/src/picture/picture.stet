// Puts the whole picture together, from far to near.
import graphics { Frame, RenderPass, Texture }
import shading { black }
import ../rules/day { Day }
import ../rules/garment { Place }
import ./baskets
import ./cloth { Cloth }
import ./damp_map
import ./drops
import ./flowers
import ./land
import ./lines
import ./mist
import ./robin { Robin }
import ./scene { Scene }
import ./table { Table }
import ./tag { Tag }
import ./twinkles
import ./washing

// The garment that's in the player's hand, and where it would go if it were let go.
pub data Carrying { cloth: Cloth, destination: Place }

// The garments at rest come in order from back to front. They're on the table, if there is one.
pub data Cast {
  cloths: List<Cloth>,
  carrying: Carrying?,
  tags: List<Tag>,
  table: Table?,
  robin: Robin,
  shows_water: Bool,
}

pub fn draw(take frame: Frame, scene: Scene, day: Day, cast: Cast) {
  damp = damp_map.texture_of(day)
  air = mist.texture_of(day.water)
  puddles = drops.puddles_of(day)
  frame.render_to_screen(black, (edit pass) => {
    pass.camera = scene.view
    pass.fill(pixel => land.color_at(scene, pixel.position_2d()))
    flowers.draw(edit pass, scene)
    drops.draw_puddles(edit pass, scene, puddles)
    washing.draw_shadows(edit pass, scene, cast.cloths)
    if cast.shows_water {
      mist.draw_cells(edit pass, scene, air)
    } else {
      mist.draw_haze(edit pass, scene, air)
    }

    lines.draw(edit pass, scene)
    if cast.table is none { draw_washing(edit pass, scene, damp, cast) }
    tag.draw(edit pass, scene, cast.tags)
    cast.robin.draw(edit pass, scene)
    drops.draw_drips(edit pass, scene, day)
    mist.draw_motes(edit pass, scene, air)
    drops.draw_rain(edit pass, scene)
    if cast.table is some(table) { table.draw(edit pass, scene, damp, cast.cloths) }
  })
}

fn draw_washing(edit pass: RenderPass, scene: Scene, damp: Texture, cast: Cast) {
  baskets.draw_backs(edit pass, scene)
  washing.draw(edit pass, scene, damp, cast.cloths)
  twinkles.draw(edit pass, scene, cast)
  baskets.draw_umbrellas(edit pass, scene)
  baskets.draw_fronts(edit pass, scene)

  carried = cast.carrying else return
  if carried.destination is :hung(line, left) {
    lines.draw_marker(edit pass, scene, line, F32(left), carried.cloth.pose.span())
  }

  washing.draw(edit pass, scene, damp, [carried.cloth])
}
