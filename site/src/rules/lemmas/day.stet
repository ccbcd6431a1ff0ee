// Lemmas for the claims in ../day.stet.
part of day

// Bringing one garment to the front neither loses nor repeats any.
proof fn keeps_everyone(order: [Size], count: Size, number: Size) {
  require number < count and is_permutation(order, range_list(0, count))

  spec rest = order.filter(other => other != number)
  claim is_permutation([number] + rest, range_list(0, count))

  is_counted_once(number, count)
  prove is_permutation([number] + rest, order)
  permutation_transitive([number] + rest, order, range_list(0, count))
}

proof fn is_counted_once(number: Int, count: Size) {
  claim range_list(0, count).count_of(number) == if 0 <= number < count { 1 } else { 0 }

  if count > 0 { is_counted_once(number, count - 1) }
}

// A patch of a garment that isn't hung can't also be part of one that is.
proof fn has_one_owner(garments: [Garment], patches: Size) {
  require share_out(garments, patches)
  claim every garment in garments {
    garment.is_hung() or every patch in garment.first_patch..garment.end_patch() {
      not layout.is_on_a_line(garments, patch)
    }
  }
}
