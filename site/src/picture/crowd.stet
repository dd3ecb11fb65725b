// Where each sheep stands. Nothing here draws, so the pointer can use it too.
import ./pen { Point, mix, scatter }
import ../rules/run { Run }
import ../rules/sheep { Height, Sheep }
import ../rules/street

pub const stage_width = 960.0
pub const stage_height = 600.0

pub type Mood = willing | balking | closest | resting

// `at` is the ground under her, and `size` is her length from nose to tail. The last three are for
// a sheep on the move: how high she is, how she's pitched, and how far her legs are spread.
pub data Figure {
  sheep: Sheep,
  need: Int,
  mood: Mood,
  at: Point,
  size: F64,
  lift: F64 = 0.0,
  tilt: F64 = 0.0,
  stride: F64 = 0.0,
}

// Wherever they stand, these are the same sheep, with the same tag.
pub spec fn Figure.shows_same_as(self, other: Figure) -> Bool {
  @sheep == other.sheep and @need == other.need and @mood == other.mood
}

pub data Area { left: F64, top: F64, width: F64, height: F64 }

const before_fence = Area { left: 16.0, top: 408.0, width: 480.0, height: 184.0 }
pub const beyond_fence = Area { left: 630.0, top: 462.0, width: 318.0, height: 132.0 }
const pasture = Area { left: 20.0, top: 296.0, width: 910.0, height: 294.0 }
const largest_sheep = 96.0

// Rows are closer than columns, since the floor is seen at a slant.
const row_spacing = 0.62

pub data Grid { area: Area, rows: Int, columns: Int, size: F64, jostle: F64 }

pub fn Grid.new(area: Area, count: Int) -> Grid {
  room_each = (area.width * area.height / row_spacing / F64(max(count, 1))).sqrt()
  rows = (area.height / (min(room_each, 130.0) * row_spacing)).round().to_int_clamped(1, 99)
  columns = max(count.ceil_div(rows), (area.width / 105.0).to_int_clamped(1, 99))
  size = min(area.width / F64(columns), area.height / F64(rows) / row_spacing)

  // In a crowd, they stand close enough to overlap, and keep no lines.
  crowding = (1.0 - (size - 20.0) / 30.0).clamp(0.0, 1.0)
  Grid {
    area,
    rows,
    columns,
    size: min(size * mix(0.92, 1.35, crowding), largest_sheep),
    jostle: mix(0.18, 0.6, crowding * crowding),
  }
}

// Places are numbered down each column, starting from the right.
pub fn Grid.place(self, index: Int) -> Point {
  row = index % @rows
  across = F64(index / @rows) + 0.35 + 0.3 * F64(row % 2) + @jostle * (scatter(index) - 0.5)
  down = F64(row) + 0.75 + @jostle * (scatter(-index) - 0.5)
  Point {
    x: @area.left + @area.width * (1.0 - across / F64(@columns)),
    y: @area.top + @area.height * down / F64(@rows),
  }
}

spec fn is_mood_true(member: Sheep, mood: Mood, run: Run) -> Bool {
  match mood {
    :willing => run.tally.jumpers.has(member)
    :resting => run.waiting.has(member) and run.is_asleep()
    :closest => run.waiting.has(member) and run.closest()?.id == member.id
    :balking => run.waiting.has(member) and not run.is_asleep() and run.closest()?.id != member.id
  }
}

// A bedroom's sheep before any has jumped, with the boldest nearest the fence.
pub fn lined_up(run: Run) -> List<Figure> {
  // Each of them appears once, with her number at this fence.
  claim is_permutation(result.map(it => it.sheep), run.tally.jumpers + run.waiting)
  claim every figure in result { figure.need == figure.sheep.nature.need(run.height) }

  // Her tag says truly whether she'll jump, and whether she's the closest.
  claim every figure in result { is_mood_true(figure.sheep, figure.mood, run) }
  claim if run.closest() is some(closest) {
    any figure in result { figure.sheep == closest and figure.mood == :closest }
  }

  closest = run.closest()
  left_behind: Mood = if run.is_asleep() { :resting } else { :balking }
  members = run.tally.jumpers.map(it => (it, Mood.willing))
    + run.waiting.map(it => (it, if closest?.id == it.id { Mood.closest } else { left_behind }))
  arranged(members, before_fence, run.height)
}

pub fn put_to_grass(flock: [Sheep]) -> List<Figure> {
  claim is_permutation(result.map(it => it.sheep), flock)
  claim every figure in result {
    figure.need == figure.sheep.nature.wariness and figure.mood == :resting
  }

  arranged(flock.map(it => (it, Mood.resting)), pasture, street.lowest_height)
}

fn arranged(take members: List<(Sheep, Mood)>, area: Area, height: Height) -> List<Figure> {
  claim is_permutation(result.map(it => (it.sheep, it.mood)), old members)
  claim is_permutation(result.map(it => it.sheep), (old members).map(it => it.0))
  claim every figure in result { figure.need == figure.sheep.nature.need(height) }

  members.sort_by(((member, _)) => (member.nature.wariness, member.id))
  grid = Grid(area, members.size)
  figures = List.filled_by(members.size, index => {
    (member, mood) = members[index]
    Figure {
      sheep: member,
      need: member.nature.need(height),
      mood,
      at: grid.place(index),
      size: grid.size,
    }
  })

  prove figures.map(it => (it.sheep, it.mood)) == members
  prove figures.map(it => it.sheep) == members.map(it => it.0)
  proof permutation_map(members, old members, it => it.0)
  figures
}

// The middle of her fleece.
pub fn Figure.middle(self) -> Point { Point { x: @at.x, y: @at.y - 0.4 * @size } }

// The sheep that a press at this point is meant for.
pub fn figure_at(figures: [Figure], point: Point) -> Figure? {
  nearest = try figures.min_by(it => it.middle().distance(point).to_int_clamped(0, 9999))
  if nearest.middle().distance(point) <= max(0.55 * nearest.size, 16.0) { nearest } else { none }
}
