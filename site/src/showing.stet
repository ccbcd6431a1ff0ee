// Turns the world into a picture.
import browser
import graphics { Frame }
import shading { Vec2, vec2 }
import ./inspection { Plan }
import ./picture/cloth { Cloth, WaterLook }
import ./picture/fabric { Fabric }
import ./picture/picture { Carrying, Cast }
import ./picture/scene { Scene, Wind }
import ./picture/staging
import ./picture/table { Ring, Table }
import ./picture/tag { Tag }
import ./rules/dryness { is_dry_through }
import ./rules/wanted { is_in_time }
import ./world { World }

pub fn draw(world: World, canvas: HTMLCanvasElement) {
  frame = Frame.new(canvas)
  now = scene_of(world, vec2(F32(frame.width), F32(frame.height)))
  picture.draw(frame, now, world.day, cast_of(world))
}

fn cast_of(world: World) -> Cast {
  Cast {
    cloths: back_to_front(world).map(number => cloth_of(world, number)),
    carrying: carrying(world),
    tags: tagged(world).map(number => tag_on(world, number)),
    table: table_for(world),
    robin: world.robin,
    shows_water: world.settings.shows_water,
  }
}

// The canvas is this many pixels across and down.
fn scene_of(world: World, canvas: Vec2) -> Scene {
  Scene {
    view: scene.view_for(canvas.x / canvas.y),
    pixel: scene.pixel_size(canvas),
    weather: world.day.weather(world.unspent),
    time: F32(world.time),
    wind: wind_of(world),
  }
}

pub fn wind_of(world: World) -> Wind {
  strength = world.day.weather(world.unspent).wind
  Wind { strength, time: F32(world.time), travel: F32(world.travel) }
}

// The rings go by the garments' poses, so they keep to their cells as the window is resized.
fn table_for(world: World) -> Table? {
  inspection = try world.inspection
  var rings = List<Ring>()
  for number, finding in inspection.findings[..inspection.checked()] {
    pose = world.poses[number]
    for cell in finding.rings {
      rings.push(Ring { at: finding.focus(cell, pose), scale: pose.scale })
    }
  }

  Plan { top, scrolled, .. } = try inspection.plan
  Table { top, scrolled, seconds: inspection.seconds, rings, glass: inspection.glass }
}

fn carrying(world: World) -> Carrying? {
  number = try world.hand.carried()
  Carrying {
    cloth: cloth_of(world, number),
    destination: world.hand.destination(world.day.garments[number]),
  }
}

// The garments that are still wanted: on the list, and neither ticked nor missed.
pub fn tagged(world: World) -> List<Size> {
  world.day.order.reversed().filter(number => {
    garment = world.day.garments[number]
    not garment.is_ticked and is_in_time(world.day.weekday, garment.item, world.day.minute())
  })
}

pub fn tag_on(world: World, number: Size) -> Tag {
  Tag.on(world.day.garments[number].item.kind, world.poses[number], F32(world.time))
}

// The garments that are at rest. Those on the lines are behind those in the baskets.
pub fn back_to_front(world: World) -> List<Size> {
  hung = world.day.order.reversed().filter(number => world.day.garments[number].is_hung())
  in_baskets =
    staging.packing_order(world.day).filter(number => not world.day.garments[number].is_hung())
  hung + in_baskets.filter(number => world.hand.carried() != number)
}

pub fn cloth_of(world: World, number: Size) -> Cloth {
  // This is what makes a garment twinkle.
  claim result.is_dry == is_dry_through(world.day.garments[number], world.day.water.cloth)

  Cloth {
    number: F32(number),
    fabric: Fabric.of(world.day.garments[number].item),
    pose: world.poses[number],
    is_chosen: world.chosen == number,
    is_dry: world.day.is_dry(number),
    water: water_look(world, number),
  }
}

// On the table, a garment's water is shown once it has had its verdict.
fn water_look(world: World, number: Size) -> WaterLook {
  inspection = world.inspection else return if world.settings.shows_water { :paint } else { :stain }
  if world.settings.shows_water or number < inspection.checked() { :hatching } else { :stain }
}
