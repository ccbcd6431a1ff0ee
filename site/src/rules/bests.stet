// Each day's best result. This is what the browser saves.
import json { Json }
import ./stars { Outcome }
import ./weather
import ./week { Weekday }

type Count = Int where 1 <= it <= 3
type Minute = Int where weather.day_starts <= it <= weather.day_ends

pub data Best { stars: Count, finished_at: Minute? }
pub Best is Json

// More stars is better, then an earlier finish time, and any finish time beats none.
pub spec fn is_better(this: Best?, that: Best?) -> Bool {
  this is some(a)
    and if that is some(b) {
      a.stars > b.stars
        or (a.stars == b.stars
          and a.finished_at is some(time)
          and if b.finished_at is some(other) { time < other })
    }
}

fn Best.rank(self) -> (Int, Int) { (@stars, -(@finished_at else weather.day_ends + 1)) }

pub type Bests { by_day: Map<Weekday, Best> }
  // A day's best is never lost, and never gets worse.
  claim every method {
    every weekday: Weekday {
      @of(weekday) == old @of(weekday) or is_better(@of(weekday), old @of(weekday))
    }
  }

pub Bests is Json { is_saved = true }

pub fn Bests.new() -> Bests { Bests { by_day: Map() } }

pub fn Bests.of(self, weekday: Weekday) -> Best? { @by_day.get(weekday) }

pub fn Bests.stars_on(self, weekday: Weekday) -> Int { @of(weekday)?.stars else 0 }

// Returns true for a new best.
pub fn Bests.count(edit self, outcome: Outcome) -> Bool {
  // Gran's day is never kept, and nor is one with no star.
  claim if outcome.is_grans or outcome.earned.is_empty() { not result }
  claim if not result { identical(self, old self) }

  // Any other is kept just when it's better, and under its own day.
  claim if not outcome.is_grans and not outcome.earned.is_empty() {
    best = Best { stars: outcome.earned.size, finished_at: outcome.finished_at }
    result == is_better(best, old @of(outcome.weekday))
      and if result { @of(outcome.weekday) == best }
  }

  claim every other: Weekday { other == outcome.weekday or @of(other) == old @of(other) }

  if outcome.is_grans or outcome.earned.is_empty() { return false }
  @offer(outcome.weekday, Best { stars: outcome.earned.size, finished_at: outcome.finished_at })
}

// Each day is left with the better of the two.
pub fn Bests.merge(edit self, other: Bests) {
  claim every weekday: Weekday {
    @of(weekday)
      == if is_better(other.of(weekday), old @of(weekday)) {
        other.of(weekday)
      } else {
        old @of(weekday)
      }
  }

  for at, weekday in Weekday.all {
    invariant every day: Weekday {
      @of(day)
        == if Int(day) < at and is_better(other.of(day), old @of(day)) {
          other.of(day)
        } else {
          old @of(day)
        }
    }

    if other.of(weekday) is some(best) { _ = @offer(weekday, best) }
  }
}

fn Bests.offer(edit self, weekday: Weekday, best: Best) -> Bool {
  if @of(weekday) is some(kept) and kept.rank() >= best.rank() { return false }
  @by_day[weekday] = best
  true
}

// The first day with no star, or Monday if they all have one.
pub fn Bests.opening_day(self) -> Weekday {
  claim if any weekday: Weekday { @of(weekday) is none } {
    @of(result) is none and every earlier: Weekday {
      if Int(earlier) < Int(result) { @of(earlier) is not none }
    }
  } else {
    result == :monday
  }

  Weekday.all.first_where(weekday => @of(weekday) is none) else :monday
}
