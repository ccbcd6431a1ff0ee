// The five wash days. Each has more washing than the lines can hold spread out.
import json { Json }
import ./wardrobe { Item }

// A wind of 1.0 is as strong as any, and a negative one blows from the right. `cloud` is how much
// of the sky is covered before the rain clouds come.
pub table Weekday | label: Str  | morning_wind: F32 | afternoon_wind: F32 | cloud: F32 {
  monday          | "Monday"    | 0.7               | 0.7                 | 0.25
  tuesday         | "Tuesday"   | -0.56             | -0.62               | 0.05
  wednesday       | "Wednesday" | 0.7               | -0.75               | 0.35
  thursday        | "Thursday"  | -0.9              | -0.9                | 0.7
  friday          | "Friday"    | 0.7               | 0.9                 | 0.15
}

pub Weekday is Json

pub table Weekday.forecast(self) -> Str {
  :monday    => "Fair, with a steady breeze from the left."
  :tuesday   => "Hot, with a light wind from the right."
  :wednesday => "The wind will turn around after noon."
  :thursday  => "Gray, with a gale from the right."
  :friday    => "Everything you own, and a rising wind."
}

// When the whole wash should be dry and in, in minutes after midnight.
pub table Weekday.target(self) -> Int {
  :monday    => 15 * 60 + 15
  :tuesday   => 15 * 60 + 30
  :wednesday => 15 * 60 + 30
  :thursday  => 14 * 60 + 30
  :friday    => 15 * 60 + 35
}

pub fn Weekday.next(self) -> Weekday { Weekday.all[(Int(self) + 1) % Weekday.all.size] }

pub fn Weekday.washing(self) -> List<Item> {
  left_out: List<Item> = match self {
    :monday => [:work_jeans, :teal_towel, :lilac_dress, :checked_shirt, :odd_sock]
    :tuesday => [:faded_jeans, :beach_towel, :flowered_sheet, :red_shirt, :left_sock]
    :wednesday => [:white_sheet, :spotted_dress, :green_shirt]
    :thursday => [:blue_jeans, :yellow_shirt, :right_sock]
    :friday => []
  }

  Item.all.filter(item => not left_out.has(item))
}
