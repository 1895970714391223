// Words the tables, lists, counts and notes that the commands print.
import ./disagreement { Disagreement }
import ./geometry { Point }
import ./level_table { LevelTable }
import ./mesh { Side }
import ./patch_steps { Count, Fault }
import ./pools { Pool, PoolChanges }
import ./replacement { OldPoints, Raise }
import ./surface { Surface }
import ./surface_file { Contents }
import ./units { cubic_meters, meters, point_cells, spot_text, square_meters }
import ./volume { Holding }

// A rough floor has thousands of puddles, so a row names only this many new pools and joins.
const named_per_row = 3

const named_disagreements = 10
const named_raises = 10

pub fn summary(surface: Surface) -> Text {
  mesh = surface.mesh
  inner_banks = mesh.sides.count(side => side.is_bank() and side.twin is not none) / 2
  parts = [
    mesh.points.size.with_noun("point", "points"),
    mesh.triangle_count().with_noun("triangle", "triangles"),
    mesh.rim_size.with_noun("rim edge", "rim edges"),
    inner_banks.with_noun("inner bank edge", "inner bank edges"),
    "{square_meters(surface.double_area() / 2)} m2",
  ]

  parts.join(", ")
}

pub fn saved_message(file: Str, surface: Surface) -> Text { "wrote {file}: {summary(surface)}" }

pub fn count_messages(count: Count, survey_file: Str) -> List<Text> {
  match count {
    :points(added, remeasured, skipped) => {
      skipped.map(line => "skipped {survey_file}: {outside_message(line)}")
        + ["points: {added} added, {remeasured} remeasured, {skipped.size} skipped"]
    }
    :snapped(shots) => ["shots: {shots} snapped"]
    :old_points(OldPoints { retired, raised, left }) => {
      ["old points: {retired} retired, {raised.size} raised, {left} left on the floor"]
        + raise_notes(raised)
    }
  }
}

pub fn fault_reasons(fault: Fault) -> List<Text> {
  match fault {
    :outside(lines) => lines.map(outside_message) + ["to leave such points out, add --skip-outside"]
    :two_heights(first, second, old_point) => [
      "line {second}: line {first} gives another height for the old point at {spot_text(old_point)}",
      "leave one of them out, or give --snap a shorter distance",
    ]
  }
}

fn outside_message(line: Int) -> Text { "line {line}: the point is outside the pond" }

// Names the first few items, and counts the rest, as in "2 more joins".
fn first_few<T>(
  items: [T],
  few: Size,
  singular: Str,
  plural: Str,
  name: fn(T) -> Text,
) -> List<Text> {
  var notes = items.first_items(few).map(name)
  if items.size > few { notes.push((items.size - few).with_noun(singular, plural)) }
  notes
}

pub fn disagreement_notes(found: [Disagreement]) -> List<Text> {
  singular = "more old point disagrees with the new bank"
  plural = "more old points disagree with the new bank"
  first_few(found, named_disagreements, singular, plural, each => {
    side = if each.difference < 0 { "below" } else { "above" }
    "old point {spot_text(each.point)} is {meters(each.difference.abs())} m {side} the new bank"
  }).map(as_note)
}

fn raise_notes(raised: [Raise]) -> List<Text> {
  (singular, plural) = ("more bank point is raised", "more bank points are raised")
  first_few(raised, named_raises, singular, plural, raise => {
    "bank point {spot_text(raise.point)} is raised by {meters(raise.rise)} m"
  }).map(as_note)
}

pub fn overflow_note(brim: Point) -> Text { as_note("the pond overflows above {meters(brim.z)}") }

fn as_note(text: Str) -> Text { "note: {text}" }

pub fn level_table(table: LevelTable) -> Text {
  var text = "level_m,volume_m3,area_m2,pools,notes\n"
  for row, holding in table.holdings {
    changes = table.pool_changes[row]
    var notes = pool_notes(changes)
    if holding.level == table.brim.z { notes.push("brim at {spot_text(table.brim)}") }
    if holding.level > table.brim.z { notes.push("above the brim") }
    text.add(
      "{meters(holding.level)},{holding_cells(holding)},{changes.count},{notes.join("; ")}\n"
    )
  }

  text
}

fn holding_cells(holding: Holding) -> Text {
  "{cubic_meters(holding.liters)},{square_meters(holding.square_millimeters)}"
}

// The deepest pools are the ones that get named.
fn pool_notes(changes: PoolChanges) -> List<Text> {
  formed = first_few(changes.formed, named_per_row, "more pool forms", "more pools form", pool => {
    "pool forms at {spot_text(pool)} above {meters(pool.z)}"
  })

  joins = changes.joins.sorted_by(join => join.pool.z)
  formed + first_few(joins, named_per_row, "more join", "more joins", join => {
    "pool at {spot_text(join.pool)} joins {spot_text(join.deeper)} above {meters(join.sill.z)}"
  })
}

pub fn pool_list(pools: [Pool]) -> Text {
  var text = "pool,volume_m3,area_m2,deepest_x,deepest_y,deepest_z\n"
  for index, pool in pools {
    text.add("{index + 1},{holding_cells(pool.holding)},{point_cells(pool.deepest)}\n")
  }

  text
}

// Lists the points, the triangles and the banks. A link such as 7:2 is to side 2 of triangle 7.
pub fn dump(contents: Contents) -> Text {
  var text = "point,x,y,z\n"
  for number, point in contents.points { text.add("{number},{point_cells(point)}\n") }

  text.add("\ntriangle,a,b,c,ab,bc,ca\n")
  for number, sides in contents.sides.chunks(3) {
    cells = sides.map(side => "{side.from}") + sides.map(link_cell)
    text.add("{number},{cells.join(",")}\n")
  }

  text.add("\nbank,start,end\n")
  for number, stretch in contents.stretches { text.add("{number},{stretch.start},{stretch.end}\n") }

  text
}

fn link_cell(side: Side) -> Text {
  link = if side.twin is some(twin) { "{twin / 3}:{twin % 3}" } else { "rim" }
  if side.stretch is some(stretch) { "{link} bank {stretch}" } else { link }
}
