// A row is a small array that stands for a vector, with one cell in each of its lanes.

pub const lanes = 16

pub inline fn load<T: Plain>(items: [T], at: Size, padding: T) -> [T; lanes] {
  var row = [padding; lanes]
  if at + lanes <= items.size {
    for k in 0..lanes { row[k] = items[at + k] }
  } else {
    for k in 0..items.size - at { row[k] = items[at + k] }
  }

  row
}

pub inline fn store<T: Plain>(edit items: [T], at: Size, row: [T; lanes]) {
  if at + lanes <= items.size {
    for k in 0..lanes { items[at + k] = row[k] }
  } else {
    for k in 0..items.size - at { items[at + k] = row[k] }
  }
}
