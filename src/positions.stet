// The hoop positions that a split uses, in the order that they're sewn.
import ./design { Placement }
import ./grid { Cell, Grid, Hooping, Side }
import ./route

// A position's number in the sewing order, from 0. It's small, since each hole of a design has two.
pub type Turn = u32

pub type Order {
  pub readonly layout: Grid,
  pub readonly hooping: Hooping,
  pub readonly cells: List<Cell>,   // Each turn's cell.
  pub readonly turns: List<Turn?>,  // Each cell's turn, or none if it isn't needed.
}
  claim @layout.is_spaced_for(@hooping) and route.is_route(@layout, @cells)
  claim @turns.size == @layout.cell_count() and are_turns_of(@turns, @cells)

// Gives a turn to each of these cells, and to any others that it takes to bridge them.
pub fn Order.new(layout: Grid, hooping: Hooping, needed: [Cell]) -> Order {
  proved require layout.is_spaced_for(hooping) and needed.all(cell => cell < layout.cell_count())
  claim result.layout == layout and result.hooping == hooping
  claim needed.all(cell => result.has(cell))

  var has_work = List.filled(layout.cell_count(), false)
  for cell in needed { has_work[cell] = true }
  cells = route.through(layout, has_work)
  proof pigeonhole_in_range(cells, cell => cell, 0, layout.cell_count())
  var turns: List<Turn?> = List.filled(layout.cell_count(), none)
  for turn, cell in cells { turns[cell] = u32(turn) }

  Order { layout, hooping, cells, turns }
}

pub fn Order.count(self) -> Size { @cells.size }

pub fn Order.placement(self, turn: Size) -> Placement {
  require turn < @count()

  Placement { hoop: @hooping.hoop, center: @layout.center(@cells[turn]) }
}

// Returns none if the split has no position on that side.
pub fn Order.neighbor(self, turn: Size, side: Side) -> Turn? {
  require turn < @count()

  @turns[try @layout.neighbor(@cells[turn], side)]
}

pub proof fn are_on_their_grid(order: Order) {
  claim every turn in 0..order.count() {
    order.layout.has_position(order.placement(turn).center)
  } by {
    grid.cell_is_a_position(order.layout, order.cells[turn])
  }
}

pub proof fn has_an_earlier_neighbor(order: Order, turn: Size) {
  require 1 <= turn < order.count()
  claim any side in Side.all { order.neighbor(turn, side) is some(other) and other < turn }
}

pub proof fn neighbors_share_a_seam(order: Order, turn: Size, side: Side) {
  require turn < order.count()
  claim if order.neighbor(turn, side) is some(other) {
    other < order.count()
      and order.neighbor(other, side.opposite()) is some(back)
      and back == turn
      and grid.are_a_stride_apart(
        order.placement(turn).center,
        order.placement(other).center,
        side,
        order.hooping,
      )
  }

  grid.neighbors_face_each_other(order.layout, order.cells[turn], side)
  grid.neighbors_overlap(order.layout, order.hooping, order.cells[turn], side)
}

pub spec fn Order.has(self, cell: Cell) -> Bool { cell < @turns.size and @turns[cell] is not none }

spec fn are_turns_of(turns: [Turn?], cells: [Cell]) -> Bool {
  (every turn, cell in cells { cell < turns.size and turns[cell] == turn })
    and every cell in 0..turns.size {
      if turns[cell] is some(turn) { turn < cells.size and cells[turn] == cell }
    }
}
