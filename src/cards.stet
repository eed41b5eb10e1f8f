// The room's cards, and the numbers that each one needs for a pattern.
import bitset { BitSet }

pub const max_cards = 12
pub const max_balls = 90

// The most winning sets that a prize may have, with one for each shape on each card. Planning a
// count takes time and memory that grow with the sets, and --memory doesn't cover it. The owner
// chose this limit, which allows 541 shapes on a dozen cards.
pub const max_sets = 6500

pub type Ball = Int where 1 <= it <= max_balls

pub data Grid { rows: Size, columns: Size }

// A card's squares, row by row. A free square has no number.
pub type Card = List<Ball?>

// The positions of some squares on a card. A pattern is a list of shapes, any one of which wins.
pub type Shape = List<Size>

// A card wins once all of these numbers have been called.
pub data WinningSet { card: Size, numbers: BitSet }

// These are just the numbers that the shape covers on the card.
spec fn are_covered(numbers: BitSet, squares: Card, shape: [Size]) -> Bool {
  every number: Size {
    numbers.has(number) == any at in shape { squares.get(at) is some(some(n)) and n == number }
  }
}

// There's a set for each shape on each card, and no other.
pub spec fn are_sets_for(sets: [WinningSet], cards: [Card], shapes: [Shape]) -> Bool {
  sets.size == cards.size * shapes.size and every at, set in sets {
    set.card == at / shapes.size
      and are_covered(set.numbers, cards[set.card], shapes[at % shapes.size])
  }
}

pub fn winning_sets(cards: [Card], shapes: [Shape]) -> List<WinningSet> {
  claim are_sets_for(result, cards, shapes)

  List.filled_by(cards.size * shapes.size, at => {
    card = at / shapes.size
    WinningSet { card, numbers: covered_numbers(cards[card], shapes[at % shapes.size]) }
  })
}

fn covered_numbers(squares: Card, shape: Shape) -> BitSet {
  claim are_covered(result, squares, shape)

  var numbers = BitSet.new()
  for position in shape {
    if squares[position] is some(number) { numbers.add(number) }
  }

  numbers
}

// The patterns that the host needn't draw.
pub table Standard | title: Str  | meaning: Str {
  line             | "line"      | "any one row"
  two_lines        | "two-lines" | "any two rows"
  house            | "house"     | "every number"
  corners          | "corners"   | "all four corners"
  any_line         | "any-line"  | "any row, column or diagonal"
}

pub fn Standard.shapes(self, grid: Grid) -> List<Shape> {
  match self {
    :line => grid.row_shapes()
    :two_lines => joined_pairs(grid.row_shapes())
    :house => [grid.squares_where((_, _) => true)]
    :corners => [grid.corners()]
    :any_line => grid.row_shapes() + grid.column_shapes() + grid.diagonals()
  }
}

fn Grid.squares_where(self, is_wanted: fn(Int, Int) -> Bool) -> Shape {
  var shape = Shape()
  for row in 0..@rows {
    for column in 0..@columns {
      if is_wanted(row, column) { shape.push(row * @columns + column) }
    }
  }

  shape
}

fn Grid.row_shapes(self) -> List<Shape> {
  List.filled_by(@rows, wanted => @squares_where((row, _) => row == wanted))
}

fn Grid.column_shapes(self) -> List<Shape> {
  List.filled_by(@columns, wanted => @squares_where((_, column) => column == wanted))
}

// Only a square card has diagonals.
fn Grid.diagonals(self) -> List<Shape> {
  if @rows != @columns { return [] }
  [
    @squares_where((row, column) => row == column),
    @squares_where((row, column) => row + column == @rows - 1),
  ]
}

fn Grid.corners(self) -> Shape {
  @squares_where((row, column) => {
    (row == 0 or row == @rows - 1) and (column == 0 or column == @columns - 1)
  })
}

fn joined_pairs(shapes: [Shape]) -> List<Shape> {
  var pairs = List<Shape>()
  for second in 0..shapes.size {
    for first in 0..second { pairs.push(shapes[first] + shapes[second]) }
  }

  pairs
}
