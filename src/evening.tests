import ./sections { Mistake }

const every_kind_of_line = """
  balls 9 # few
  card A
  1 2
  * 4
  card
  2 5
  6 9
  pattern p
  x .
  . x
  or
  .x
  x.
  pace 9s
  check 1m
  gap 2m
  time 9m
  chance 90.5%
  game p
  game line, house
  """

// Changes one byte, or cuts the file off there.
test "a damaged file is refused or worked out, with no panic" (position: u16, new_byte: u8?) {
  var input = copy every_kind_of_line.bytes
  index = Int(position) % input.size
  if new_byte is some(byte) { input[index] = byte } else { input.truncate(index) }
  _ = work_out(input.utf8_lossy(), Style {}) catch Mistake(_) { return }
}
