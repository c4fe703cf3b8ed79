// A buffer for the report's text. It's written in whole words and vectors, which may run past the
// end of the text, and the next write covers the excess.
import hint
import ./money
import ./numeral { Field, blanks }

type Offset = Int where 0 <= it <= 1 << 48

pub type Page { bytes: List<u8>, pub readonly size: Offset }

pub fn Page.new(capacity: Size) -> Page { Page { bytes: List.filled(capacity, 0), size: 0 } }

pub fn Page.text(self) -> [u8] { @bytes[..@size] }

pub fn Page.clear(edit self) { @size = 0 }

inline fn Page.make_room(edit self, count: Offset) {
  claim @size == old @size, @size + count <= @bytes.size

  if @size + count > @bytes.size {
    hint.cold_path()
    grow(edit @bytes, @size + count)
  }
}

fn grow(edit bytes: List<u8>, size: Size) {
  claim bytes.size >= size

  hint.no_inline()
  bytes.grow_to(size + 4096, 0)
}

pub inline fn Page.add(edit self, text: [u8]) {
  @make_room(text.size)
  @bytes[@size..@size + text.size].copy_from(text)
  @size += text.size
}

// Text that's written over and over. If it fits in `width` bytes, that takes a copy of a fixed
// size.
pub type Snippet<width> { head: [u8; width], pub readonly size: Offset, whole: List<u8> }

pub fn snippet<width>(text: Str) -> Snippet<width> {
  var head = [u8(0); width]
  shared = min(text.size, width)
  head[..shared].copy_from(text.bytes[..shared])
  Snippet { head, size: text.size, whole: if text.size > width { copy text.bytes } else { [] } }
}

pub inline fn Page.add_snippet<width>(edit self, text: Snippet<width>) {
  @add_start(text, text.size)
}

// Adds the first bytes of a snippet.
pub inline fn Page.add_start<width>(edit self, text: Snippet<width>, size: Offset) {
  if size > width {
    hint.cold_path()
    @add(text.whole[..size])
    return
  }

  @make_room(width)
  @bytes[@size..@size + width].copy_from(text.head)
  @size += size
}

pub inline fn Page.add_amount(edit self, amount: Size) {
  short = numeral.Short.of(amount) else {
    hint.cold_path()
    @add(money.grouped(amount))
    return
  }

  @make_room(12)
  @size += write_left(edit @bytes[@size..@size + 12], numeral.field(short))
}

// Writes an amount at the start of `into`, and returns its size. Blanks follow, up to eight bytes.
inline fn write_left(edit into: [u8], amount: Field) -> u8 {
  require into.size == 12

  front = amount.front >> 32
  front_blanks = ((front ^ blanks).trailing_zeros() / 8) & 7
  back_blanks = ((amount.back ^ blanks).trailing_zeros() / 8) & 7
  into.store_le32(0, u32(front >> (8 * front_blanks)))
  into.store_le64(4 - front_blanks, amount.back.rotate_right(8 * back_blanks))
  u8(12 - front_blanks - back_blanks)
}

pub inline fn Page.add_blanks(edit self, count: Offset) {
  @make_room(count + 64)
  var at: Size = 0
  loop {
    @bytes[@size + at..@size + at + 64].copy_from([u8(' '); 64])
    at += 64
    if at >= count { break }
  }

  @size += count
}

// Adds blank space for a table, and returns it to be filled in.
pub inline fn Page.last(self, count: Offset) -> edit [u8] { @bytes[@size - count..@size] }

// These fill in a line of a table. One that's aligned right also blanks the rest of the sixteen
// bytes before `end`, so fill in a line from right to left.
pub inline fn put_field(edit line: [u8], end: Int, field: Field) {
  edit slot = line[end - 16..end]
  slot.store_le64(0, field.front)
  slot.store_le64(8, field.back)
}

pub fn put_text(edit line: [u8], end: Int, text: Str) {
  hint.no_inline()
  line[end - text.size..end].copy_from(text)
}

pub inline fn put_amount(edit line: [u8], end: Int, amount: Int) {
  short = numeral.Short.of(amount.abs()) else {
    hint.cold_path()
    put_text(edit line, end, money.grouped(amount))
    return
  }

  put_field(edit line, end, numeral.field(short))
  if amount < 0 { line[end - 1 - numeral.size(short)] = '-' }
}

// The first column has to be at least eight bytes wide.
pub inline fn put_first_amount(edit line: [u8], amount: Size) {
  if numeral.Short.of(amount) is some(short) {
    _ = write_left(edit line[..12], numeral.field(short))
  } else {
    hint.cold_path()
    put_text(edit line, numeral.size(amount), money.grouped(amount))
  }
}
