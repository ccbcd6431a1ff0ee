// What the page's text says about the world. It's small, so it can be compared at every frame.
import ./controls { Settings }
import ./inspection { Finding }
import ./pointing
import ./rules/dryness { Feel, is_dry_through }
import ./rules/garment { Fold, Garment }
import ./rules/stars { Outcome }
import ./rules/wanted { Standing, Wanted, list_for }
import ./rules/wardrobe { Item }
import ./rules/water { Water, units_per_liter }
import ./rules/weather
import ./rules/week { Weekday }
import ./world { World }

// Where the water is, in liters.
pub data Accounts { cloth: F64, air: F64, ground: F64, blown_away: F64 }

pub data Chosen { item: Item, fold: Fold, is_hung: Bool, is_ticked: Bool, layers: List<Feel> }

pub data Entry { wanted: Wanted, standing: Standing }

// `rained` is the liters of rain so far, from four o'clock on.
// `findings` has the verdicts that have been given so far, once the inspection has begun, and
// there's an `outcome` from then on too.
pub data Status {
  weekday: Weekday,
  minute: Int,
  garments: Size,
  dry_garments: Size,
  hung_garments: Size,
  accounts: Accounts,
  rained: F64?,
  settings: Settings,
  is_over_garment: Bool,
  chosen: Chosen?,
  can_undo: Bool,
  entries: List<Entry>,
  is_grans: Bool,
  findings: List<Finding>?,
  outcome: Outcome?,
}

pub fn Status.of(world: World) -> Status {
  // The score counts the garments that are dry through, out of all of them.
  claim result.dry_garments
    == world.day.garments.count(garment => is_dry_through(garment, world.day.water.cloth))
  claim result.garments == world.day.garments.size

  // No verdict that has been given is left off the page.
  claim if world.inspection is some(inspection) {
    result.findings is some(shown) and shown.size == inspection.checked()
  }

  // Each verdict that's shown is true of its own garment, and so is the card.
  claim if result.findings is some(shown) {
    every number, finding in shown {
      finding.is_true_of(world.day.garments[number], world.day.water.cloth)
    }
  }

  claim if world.chosen is some(number) {
    result.chosen is some(card)
      and card.item == world.day.garments[number].item
      and identical(card.layers, dryness.feel(world.day.garments[number], world.day.water.cloth))
  }

  // The list is the day's own. An entry says "Done" or "Missed" just when that's so.
  claim result.entries.map(entry => entry.wanted) == list_for(world.day.weekday)
  claim every entry in result.entries {
    is_ticked = world.day.is_ticked(entry.wanted.item)
    (entry.standing == :ticked) == is_ticked
      and (entry.standing == :missed) == (not is_ticked and world.day.minute() > entry.wanted.by)
  }

  // A garment that was ticked is never found wet.
  claim if result.findings is some(shown) {
    every number, finding in shown {
      if world.day.garments[number].is_ticked { finding.verdict == :dry }
    }
  }

  claim result.can_undo == world.can_undo()

  // The stars are the day's own, and come with the inspection.
  claim (result.outcome is none) == (world.inspection is none)
    and result.is_grans == world.day.is_grans
  claim if result.outcome is some(outcome) { outcome.is_true_of(world.day) }

  day = world.day
  Status {
    weekday: day.weekday,
    minute: day.minute(),
    garments: day.garments.size,
    dry_garments: day.garments.count(garment => dryness.is_dry(garment, day.water.cloth)),
    hung_garments: day.garments.count(garment => garment.is_hung()),
    accounts: accounts_of(day.water),
    rained: if day.minute() < weather.rain_starts { none } else { liters(day.water.rained) },
    settings: world.settings,
    is_over_garment: world.inspection is none
      and pointing.garment_at(world, world.hand.at) is not none,
    chosen: world.chosen.map(number => describe(day.garments[number], day.water)),
    can_undo: world.can_undo(),
    entries: list_for(day.weekday).map(wanted => Entry {
      wanted,
      standing: wanted.standing(day.is_ticked(wanted.item), day.minute()),
    }),
    is_grans: day.is_grans,
    findings: world.inspection.map(inspection => copy inspection.findings[..inspection.checked()]),
    outcome: world.inspection.map(_ => Outcome.of(day)),
  }
}

fn describe(garment: Garment, water: Water) -> Chosen {
  layers = dryness.feel(garment, water.cloth)
  Chosen {
    item: garment.item,
    fold: garment.fold,
    is_hung: garment.is_hung(),
    is_ticked: garment.is_ticked,
    layers,
  }
}

fn accounts_of(water: Water) -> Accounts {
  Accounts {
    cloth: liters(water.cloth.sum(patch => patch.water)),
    air: liters(water.air.sum()),
    ground: liters(water.ground.sum()),
    blown_away: liters(water.blown_away),
  }
}

fn liters(units: Int) -> F64 { (F64(units) / units_per_liter * 100.0).round() / 100.0 }

pub fn clock_time(minute: Int) -> Text {
  "{(minute / 60 + 11) % 12 + 1}:{(minute % 60).zero_pad(2)}"
}

pub fn rain_warning(minute: Int) -> Text {
  left = weather.rain_starts - minute
  if left <= 0 {
    "It's raining!"
  } else if left <= 60 {
    "Rain in {left} min"
  } else {
    "Rain at four"
  }
}
