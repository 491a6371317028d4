// Unlike min and max, these are one instruction, since they make no allowance for NaN. If either
// argument is NaN, they return the first.

pub inline fn smaller(a: F32, b: F32) -> F32 {
  if b < a { b } else { a }
}

pub inline fn larger(a: F32, b: F32) -> F32 {
  if b > a { b } else { a }
}
