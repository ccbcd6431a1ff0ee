// One garment: what it is, where it is and how it's folded. Its water is in the garden's ledger.
import shading
import ./cut { Cell }
import ./garden { Line }
import ./shapes { Kind }
import ./wardrobe { Item }
import ./water { Patch }

pub table Fold | panels: Size {
  open         | 1
  in_two       | 2
  in_three     | 3
}

pub table Fold.next(self) -> Fold {
  :open     => :in_two
  :in_two   => :in_three
  :in_three => :open
}

// The cloth between the two creases stays where it is, and the rest is turned over in front of it.
pub fn Fold.creases(self, kind: Kind) -> (Int, Int) {
  match self {
    :open => (0, kind.width)
    :in_two => (0, kind.width / 2)
    :in_three => (kind.width / 3, kind.width / 3 * 2)
  }
}

// How much of a line a garment takes up.
pub fn Fold.span(self, kind: Kind) -> Int { kind.width / @panels }

// Where the two pegs go, measured from the left edge of the folded garment.
pub fn Fold.pegs(self, kind: Kind) -> (F32, F32) {
  (left, right) = @creases(kind)
  first = max(kind.shoulder, left + 1) - left
  last = min(kind.width - kind.shoulder, right - 1) - left
  (F32(first), F32(last))
}

// `left` is where the garment's left edge is along the line.
pub type Place = basket | hung(line: Line, left: Int) | brought_in

// The cells' water is in the ledger's cloth, in the same order, starting at `first_patch`.
// `is_ticked` is for one on the day's list that was dry and in by its time.
pub type Garment {
  pub readonly item: Item,
  pub readonly cells: List<Cell>,
  pub readonly first_patch: Size,
  pub readonly place: Place = :basket,
  pub readonly fold: Fold = :open,
  pub readonly is_ticked: Bool = false,
}
  // Nothing ever hangs past the end of a line.
  claim if @place is :hung(_, left) {
    garden.line_start <= left and left + @fold.span(@item.kind) <= garden.line_end
  }
  claim cut.is_self_contained(@cells)
  // Moving or folding a garment never changes what it is, or which water is its own.
  claim every method {
    identical(self, Garment { ..old self, place: @place, fold: @fold, is_ticked: @is_ticked })
  }
  claim every method except [tick_off] { @is_ticked == old @is_ticked }
  // A ticked garment stays in the right-hand basket, just as it is.
  claim if @is_ticked { @place == :brought_in }
  claim every method {
    if old @is_ticked { identical(self, old self) }
  }

pub fn Garment.new(item: Item, first_patch: Size) -> Garment {
  claim result.item == item and result.first_patch == first_patch and result.place == :basket

  Garment { item, cells: cut.cells_of(item.kind), first_patch }
}

pub fn Garment.is_hung(self) -> Bool {
  // The claims about the baskets rest on this.
  claim result == (@place != :basket and @place != :brought_in)

  @place is :hung(_, _)
}

pub fn Garment.span(self) -> Int { @fold.span(@item.kind) }

// How much of this stretch of a line it hangs over.
pub fn Garment.overlap_with(self, line: Line, left: Int, span: Int) -> Int {
  :hung(own_line, own_left) = @place else return 0
  if own_line != line { return 0 }
  max(min(left + span, own_left + @span()) - max(left, own_left), 0)
}

// Where the next garment's patches start.
pub spec fn Garment.end_patch(self) -> Int { @first_patch + @cells.size }

pub spec fn Garment.owns(self, patch: Int) -> Bool { @first_patch <= patch < @end_patch() }

// This garment's part of the ledger's cloth, which has a patch for each of its cells.
pub fn Garment.patches(self, cloth: [Patch]) -> [Patch] {
  claim result.size == @cells.size
  claim every k in 0..@cells.size { result[k] == cloth[@first_patch + k] }

  cloth[@first_patch..@first_patch + @cells.size]
}

pub fn Garment.move_to(edit self, place: Place) {
  proved require not @is_ticked

  @place = fitted(place, @span())
}

pub fn Garment.tick_off(edit self) {
  proved require @place == :brought_in

  @is_ticked = true
}

pub fn Garment.refold(edit self, fold: Fold) {
  proved require not @is_ticked

  @fold = fold
  @place = fitted(@place, fold.span(@item.kind))
}

// Slides a place along its line until there's room before the post.
pub fn fitted(place: Place, span: Int) -> Place {
  claim match place {
    :hung(line, left) => result is :hung(same_line, slid)
      and same_line == line
      and if garden.line_start <= left and left + span <= garden.line_end { slid == left }
    else => result == place
  }

  :hung(line, left) = place else return place
  :hung(line, left.clamp(garden.line_start, garden.line_end - span))
}

// The garment as it comes out of the wash. The weave is uneven, so that it dries in blotches.
pub fn Garment.washed_patches(self) -> List<Patch> {
  claim result.size == @cells.size

  @cells.map(cell => {
    blotch = shading.noise(cell.center() * 0.3 + F32(Int(@item) * 7 + Int(cell.layer) * 3))
    unevenness = (88 + blotch * 24).to_int_clamped(88, 112)
    capacity = @item.kind.thickness * cell.part.percent * unevenness / 10_000
    Patch { water: capacity * 96 / 100, capacity }
  })
}
