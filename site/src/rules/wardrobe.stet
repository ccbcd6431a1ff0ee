// Everything that the household owns.
import ./shapes { Kind }

pub table Item   | label: Str       | kind: Kind {
  sailor_shirt   | "Sailor shirt"   | :shirt
  red_shirt      | "Red shirt"      | :shirt
  yellow_shirt   | "Yellow shirt"   | :shirt
  green_shirt    | "Green shirt"    | :shirt
  checked_shirt  | "Checked shirt"  | :shirt
  spotted_dress  | "Spotted dress"  | :dress
  lilac_dress    | "Lilac dress"    | :dress
  beach_towel    | "Beach towel"    | :towel
  pink_towel     | "Pink towel"     | :towel
  teal_towel     | "Teal towel"     | :towel
  blue_jeans     | "Blue jeans"     | :jeans
  faded_jeans    | "Faded jeans"    | :jeans
  work_jeans     | "Work jeans"     | :jeans
  left_sock      | "Left sock"      | :sock
  right_sock     | "Right sock"     | :sock
  odd_sock       | "Odd sock"       | :sock
  white_sheet    | "White sheet"    | :sheet
  flowered_sheet | "Flowered sheet" | :sheet
}
