// The ladder from above, on a grid whose cells are each the size of a pool. The first flight runs
// to the right, and each bend turns the ladder back along the next row.
import ../rules/ladder { Ladder, PoolKind }
import ../rules/units { Meters }

// `heading` is 1 if a fish enters the pool going right, and -1 if it's going left.
pub data Cell { column: Int, row: Int, heading: Int }

// `exit` is the cell that a fish swims into as it leaves the last pool.
pub data Grid { pools: List<Cell>, exit: Cell, first_column: Int, last_column: Int }

pub fn Grid.new(kinds: [PoolKind]) -> Grid {
  var pools = List<Cell>(), next = Cell { column: 0, row: 0, heading: 1 }
  var first_column = 0, last_column = 0
  for kind in kinds {
    pools.push(next)
    first_column = min(first_column, next.column)
    last_column = max(last_column, next.column)
    if kind == :bend {
      next.row += 1
      next.heading = -next.heading
    }

    next.column += next.heading
  }

  Grid { pools, exit: next, first_column, last_column }
}

pub fn Grid.columns(self) -> Int { @last_column - @first_column + 1 }
pub fn Grid.rows(self) -> Int { @exit.row + 1 }

// The rectangle that holds all the pools, with nothing allowed for walls.
pub fn footprint(built: Ladder) -> (Meters, Meters) {
  grid = Grid(built.pools)
  (built.pool_length * grid.columns(), built.pool_width * grid.rows())
}

test "no two pools share a cell" (kinds: List<PoolKind>) {
  var taken = Set<(Int, Int)>()
  for i, cell in Grid(kinds).pools {
    for row in cell.row..cell.row + kinds[i].spans { taken.add((cell.column, row)) }
  }

  expect taken.size == kinds.sum(kind => kind.spans)
}
