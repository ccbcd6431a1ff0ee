import ./stars { Star }

type Stars = Int where 0 <= it <= 3

// These are few and close together, so that there are ties.
type Finish = Int where weather.day_ends - 2 <= it <= weather.day_ends
data Played { weekday: Weekday, stars: Stars, finished_at: Finish?, is_grans: Bool = false }

fn Played.outcome(self) -> Outcome {
  finished_at = @finished_at.map(minute => Int(minute))
  Outcome { weekday: @weekday, earned: Star.all[..@stars], finished_at, is_grans: @is_grans }
}

fn after(days: [Played]) -> Bests {
  var bests = Bests()
  for day in days { _ = bests.count(day.outcome()) }
  bests
}

fn beats(second: (Stars, Finish?), first: (Stars, Finish?)) -> Bool {
  var bests = after([Played { weekday: :monday, stars: first.0, finished_at: first.1 }])
  bests.count(Played { weekday: :monday, stars: second.0, finished_at: second.1 }.outcome())
}

test beats {
  (2, none), (1, 978)  => true
  (1, 978), (2, none)  => false
  (2, 979), (2, 980)   => true
  (2, 980), (2, 979)   => false
  (2, 980), (2, none)  => true
  (2, none), (2, 980)  => false
  (2, 980), (2, 980)   => false
  (1, none), (0, none) => true
  (0, none), (0, none) => false
}

test "two tabs between them keep the top of all the player's own results" (
  here: List<Played>,
  there: List<Played>,
) {
  var bests = after(here)
  bests.merge(json.decode<Bests>(json.encode(after(there))))
  for weekday in Weekday.all {
    own = (here + there).filter(it => it.weekday == weekday and it.stars > 0 and not it.is_grans)
    top = own.filter(it => own.all(other => other.stars <= it.stars))
    earliest = top.filter_map(it => it.finished_at).min()
    expect bests.of(weekday).map(best => (Int(best.stars), best.finished_at else 0))
      == top.first().map(it => (Int(it.stars), earliest else 0))
  }
}

fn opens_after(weekdays: [Weekday]) -> Weekday {
  after(weekdays.map(weekday => Played { weekday, stars: 1, finished_at: none })).opening_day()
}

expect opens_after([]) == :monday and opens_after([:tuesday]) == :monday
expect opens_after([:friday, :monday, :tuesday]) == :wednesday
expect opens_after(Weekday.all[..4]) == :friday and opens_after(Weekday.all) == :monday
