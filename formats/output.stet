// A text that's being written, and can't outgrow its allowance.

import ../limits { Allowance, OverAllowance }

pub type Output {
  pub readonly allowance: Allowance,
  pub readonly bytes: List<u8> = [],
  // How many bytes the list has room for.
  room: Int = 0,
}
  claim @bytes.size <= @room <= @allowance

// Most texts are short, and this saves them from growing many times.
const least_room = 256

pub fn Output.new(allowance: Allowance) -> Output { Output { allowance } }

pub inline fn Output.add(edit self, ascii: [u8]) fails OverAllowance {
  claim fails == (old @bytes.size + ascii.size > @allowance)
  claim @bytes == if succeeds { old @bytes + ascii } else { old @bytes }

  if ascii.size > @room - @bytes.size { @grow_to(@bytes.size + ascii.size) }
  @bytes.extend(ascii)
}

// Each size is half of the next, up to the allowance, so together they come to under twice that.
fn Output.grow_to(edit self, size: Int) fails OverAllowance {
  require size > @room
  claim fails == (size > @allowance)
  claim @bytes == old @bytes and if succeeds { @room >= size }

  if size > @allowance { fail OverAllowance { allowance: @allowance } }
  var room: Int = @allowance
  while room / 2 >= max(size, least_room) { room /= 2 }
  @bytes.reserve_exact(room - @bytes.size)
  @room = room
}

pub inline fn Output.add_number(edit self, number: Int) fails OverAllowance {
  require number >= 0

  var digits = [u8(0); 19], start = digits.size, rest = number
  while rest > 0 or start == digits.size {
    start -= 1
    digits[start] = '0' + u8(rest % 10)
    rest /= 10
  }

  @add(digits[start..])
}

pub fn Output.into_text(take self) -> Text {
  claim result.size <= @allowance

  (take @bytes).into_text() else panic("only ASCII is written")
}
