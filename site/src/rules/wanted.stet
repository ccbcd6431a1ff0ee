// The three garments that are wanted early each day. Times are in minutes after midnight.
import ./wardrobe { Item }
import ./week { Weekday }

// It's in time for as long as the clock shows `by`.
pub data Wanted { item: Item, by: Int }

pub table list_for(weekday: Weekday) -> [Wanted; 3] {
  :monday    => [want(:red_shirt, 12, 0), want(:right_sock, 13, 15), want(:pink_towel, 13, 30)]
  :tuesday   => [want(:lilac_dress, 11, 45), want(:teal_towel, 13, 30), want(:work_jeans, 14, 45)]
  :wednesday => [want(:checked_shirt, 11, 45), want(:odd_sock, 13, 0), want(:faded_jeans, 14, 40)]
  :thursday  => [want(:flowered_sheet, 11, 20), want(:green_shirt, 11, 40), want(:work_jeans, 14, 0)]
  :friday    => [want(:yellow_shirt, 11, 30), want(:teal_towel, 13, 10), want(:work_jeans, 14, 15)]
}

fn want(item: Item, hour: Int, minute: Int) -> Wanted { Wanted { item, by: hour * 60 + minute } }

// Whether this is on the day's list, and its time hasn't passed.
pub fn is_in_time(weekday: Weekday, item: Item, minute: Int) -> Bool {
  claim result == any wanted in list_for(weekday) { wanted.item == item and minute <= wanted.by }

  list_for(weekday).any(wanted => wanted.item == item and minute <= wanted.by)
}

pub type Standing = waiting | urgent | ticked | missed

// The last minute counts, so something that's wanted by 12:00 is urgent from 11:31.
pub fn Wanted.standing(self, is_ticked: Bool, minute: Int) -> Standing {
  if is_ticked { return :ticked }
  if minute > @by { return :missed }
  if minute > @by - 30 { :urgent } else { :waiting }
}
