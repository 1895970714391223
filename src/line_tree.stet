// Lines that are sorted into boxes within boxes, for searches that pass over most of them.
import ./bounds { Bounds, bounds_of }
import ./geometry { Height }
import ./nearby { Line }

// A leaf has lines, and any other tree has two halves. `low` is the height of the lowest end.
pub type LineTree {
  pub readonly bounds: Bounds,
  pub readonly low: Height,
  pub readonly lines: List<Line>,
  pub readonly halves: List<LineTree>,
}

const leaf_size = 8

pub fn LineTree.new(take lines: List<Line>) -> LineTree {
  require not lines.is_empty()

  ends = lines.map(line => line.start) + lines.map(line => line.end)
  bounds = bounds_of(ends) else panic("there's a line")
  low = ends.map(end => end.z).min() else panic("there's a line")
  if lines.size <= leaf_size { return LineTree { bounds, low, lines, halves: [] } }

  is_wide = bounds.width() > bounds.length()
  lines.sort_by_int(line => if is_wide {
    line.start.x + line.end.x
  } else {
    line.start.y + line.end.y
  })

  second = lines.split_off(lines.size / 2)
  LineTree { bounds, low, lines: [], halves: [LineTree(lines), LineTree(second)] }
}
