// `min` and `max` take three vector instructions, since they look for a NaN and for the sign of a
// zero. These take one. No formula makes a NaN from a cell that's in range.

pub inline fn lesser(a: F32, b: F32) -> F32 {
  if a < b { a } else { b }
}

pub inline fn greater(a: F32, b: F32) -> F32 {
  if a > b { a } else { b }
}
