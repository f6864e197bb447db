// Things sorted by where they are, so that a bat needn't look through the whole colony to find its
// neighbors.
import shading { Vec2 }

const cell_size: F32 = 6.5
const columns = 32
const rows = 20

pub type Buckets<T> { pub readonly cells: List<List<T>> }

pub fn Buckets.new<T>() -> Buckets<T> {
  Buckets { cells: List.filled_by(columns * rows, _ => List<T>()) }
}

pub fn Buckets.add<T>(edit self, at: Vec2, take item: T) {
  @cells[row_of(at.y) * columns + column_of(at.x)].push(item)
}

pub fn Buckets.retain<T>(edit self, keep: fn(T) -> Bool) {
  for edit cell in @cells { cell.retain(keep) }
}

pub fn Buckets.clear<T>(edit self) {
  for edit cell in @cells { cell.clear() }
}

// Visits everything within the radius, and some things that are a little farther.
pub fn Buckets.visit_near<T>(self, at: Vec2, radius: F32, visit: fn(T)) {
  for row in row_of(at.y - radius)..=row_of(at.y + radius) {
    for column in column_of(at.x - radius)..=column_of(at.x + radius) {
      for item in @cells[row * columns + column] { visit(item) }
    }
  }
}

fn column_of(x: F32) -> Int { (x / cell_size).to_int_clamped(0, columns - 1) }

fn row_of(y: F32) -> Int { (y / cell_size).to_int_clamped(0, rows - 1) }
