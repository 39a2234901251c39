import ../tests/parcels { a }

test "each piece is the runs that it's named for" {
  runs = draw(a())
  expect left_half(a()) == runs[..54]
  expect right_half(a()) == runs[48..]
  expect runs_before(a(), 3) == runs[..24]
  expect runs_after(a(), 3) == runs[30..]
  expect runs_at(a(), first_check) == runs[90..96]
  expect runs_at(a(), second_check) == runs[96..102]
  expect without_second_check(a()) == runs[..96] + runs[102..]
}
