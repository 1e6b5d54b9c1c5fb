// The shape of the player's grooves. A join is drawn wherever wax or air can pass, and nowhere
// else.
import ../rules/die { Cut, Die }
import ../rules/grid { Cell }
import ../rules/point { Point }
import ./relief { Relief }

pub data Link { from: Point, to: Point, is_wide: Bool }

pub fn Link.radius(self) -> F64 {
  if @is_wide { 0.62 } else { 0.25 }
}

pub fn links_of(die: Die) -> List<Link> {
  var links = List<Link>()
  for cell in grid.cells_where(it => die.cuts[it].is_groove()) {
    from = position_of(die, cell)
    is_wide = die.cuts[cell] == :wide
    links.push(Link { from, to: if grid.rim[cell] { from.times(1.07) } else { from }, is_wide })
    for next in open_neighbors(die, cell) {
      if next > cell or not die.cuts[next].is_groove() {
        links.push(Link {
          from,
          to: position_of(die, next),
          is_wide: is_wide and die.cuts[next] != :narrow,
        })
      }
    }
  }

  links
}

// A groove's cell is drawn a little toward its neighbors, which irons out the grid's zigzag.
pub fn position_of(die: Die, cell: Cell) -> Point {
  center = grid.center_of(cell)
  around = open_neighbors(die, cell).map(grid.center_of)
  if not die.cuts[cell].is_groove() or around.size < 2 { return center }
  middle = Point(around.sum(it => it.x), around.sum(it => it.y)).times(1.0 / F64(around.size))
  center.toward(middle, 0.5)
}

fn open_neighbors(die: Die, cell: Cell) -> List<Cell> {
  grid.neighbors(cell).filter(next => die.cuts[next] != :metal)
}

pub fn cut_into(take cavity: Relief, die: Die) -> Relief {
  for link in links_of(die) {
    cavity.add_cord(link.from, link.to, link.radius(), if link.is_wide { 0.5 } else { 0.28 })
  }

  cavity
}
