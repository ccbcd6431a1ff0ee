// The three stars that a day can earn, each by itself.
import ./day { Day }
import ./dryness { is_dry_through }
import ./wanted { list_for }
import ./week { Weekday }

pub type Star = all_dry | all_ticked | on_target

// How a day turned out.
pub data Outcome { weekday: Weekday, earned: List<Star>, finished_at: Int?, is_grans: Bool }

pub spec fn Outcome.is_true_of(self, day: Day) -> Bool {
  is_all_dry = every garment in day.garments { is_dry_through(garment, day.water.cloth) }
  is_all_ticked = every wanted in list_for(day.weekday) { day.is_ticked(wanted.item) }
  is_on_target = day.finished_at is some(minute) and minute <= day.weekday.target()
  @weekday == day.weekday
    and @finished_at == day.finished_at
    and @is_grans == day.is_grans
    and @earned.has(:all_dry) == is_all_dry
    and @earned.has(:all_ticked) == is_all_ticked
    and @earned.has(:on_target) == is_on_target
    and @earned.size == [is_all_dry, is_all_ticked, is_on_target].count(is_so => is_so)
}

pub fn Outcome.of(day: Day) -> Outcome {
  claim result.is_true_of(day)

  // Nobody is praised for finishing with wet washing.
  claim if result.earned.has(:on_target) { result.earned.has(:all_dry) }

  var earned = List<Star>()
  if day.garments.all(garment => dryness.is_dry(garment, day.water.cloth)) { earned.push(:all_dry) }

  if list_for(day.weekday).all(wanted => day.is_ticked(wanted.item)) { earned.push(:all_ticked) }
  if day.finished_at is some(minute) and minute <= day.weekday.target() { earned.push(:on_target) }
  Outcome { weekday: day.weekday, earned, finished_at: day.finished_at, is_grans: day.is_grans }
}
