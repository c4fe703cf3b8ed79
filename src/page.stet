// A buffer for the report's text. It's written in whole words and vectors, which may run past the
// end of the text, and the next write covers the excess.
import ./money { Rate }
import ./numeral { Field, Short, blanks, byte_of }
import ./spelling { spelled }

type Offset = Int where 0 <= it <= 1 << 48

pub type Page { bytes: List<u8>, pub readonly size: Size }

pub fn Page.new(capacity: Size) -> Page { Page { bytes: List.filled(capacity, 0), size: 0 } }

pub fn Page.text(self) -> [u8] { @bytes[..@size] }

// Says that this is the earlier page, with more text at its end.
pub spec fn Page.is_after(self, earlier: Page, added: [u8]) -> Bool {
  if earlier.size <= earlier.bytes.size {
    @size <= @bytes.size and @bytes[..@size] == earlier.bytes[..earlier.size] + added
  }
}

pub fn Page.clear(edit self) { @size = 0 }

inline fn Page.make_room(edit self, count: Offset) {
  claim @size == old @size, @size + count <= @bytes.size, @is_after(old self, [])

  if @size + count > @bytes.size { grow(edit @bytes, @size + count) }
}

fn grow(edit bytes: List<u8>, size: Size) {
  claim bytes.size >= size, (old bytes).is_prefix_of(bytes)

  bytes.grow_to(size + 4096, 0)
}

pub inline fn Page.add(edit self, text: [u8]) {
  claim @is_after(old self, text)

  @make_room(text.size)
  @bytes[@size..@size + text.size].copy_from(text)
  @size += text.size
}

// Text that's written over and over. If it fits in `width` bytes, that takes a copy of a fixed
// size.
pub type Snippet<width> { head: [u8; width], pub readonly size: Offset, whole: List<u8> }

pub fn snippet<width>(text: Str) -> Snippet<width> {
  var head = [u8(0); width]
  shared = min(text.size, width)
  head[..shared].copy_from(text.bytes[..shared])
  Snippet { head, size: text.size, whole: if text.size > width { copy text.bytes } else { [] } }
}

pub inline fn Page.add_snippet<width>(edit self, text: Snippet<width>) {
  @add_start(text, text.size)
}

// Adds the first bytes of a snippet.
pub inline fn Page.add_start<width>(edit self, text: Snippet<width>, size: Offset) {
  if size > width {
    @add(text.whole[..size])
    return
  }

  @make_room(width)
  @bytes[@size..@size + width].copy_from(text.head)
  @size += size
}

pub inline fn Page.add_amount(edit self, amount: Size) {
  claim @is_after(old self, spelled(amount))

  if Short.of(amount) is some(short) { @add_field(numeral.field(short)) } else { @add_long(amount) }
}

// The field has to be that of a Short amount.
pub inline fn Page.add_field(edit self, field: Field) {
  claim every amount: Short {
    if field.shows(amount) { @is_after(old self, spelled(amount)) }
  }

  @make_room(16)
  @size += put_left(edit @bytes[@size..@size + 16], field)
}

pub fn Page.add_long(edit self, amount: Size) {
  claim @is_after(old self, spelled(amount))

  @add(money.grouped(amount))
}

// Writes what money.percent does, without allocating.
pub inline fn Page.add_percent(edit self, rate: Rate) {
  @add_amount(rate / 100)
  (tenths, hundredths) = (u8(rate / 10 % 10), u8(rate % 10))
  if hundredths > 0 {
    @add(['.', '0' + tenths, '0' + hundredths])
  } else if tenths > 0 {
    @add(['.', '0' + tenths])
  }

  @add("%")
}

pub type Few = Int where 0 <= it <= 32

pub inline fn Page.add_few_blanks(edit self, count: Few) {
  @make_room(32)
  @bytes[@size..@size + 32].copy_from([u8(' '); 32])
  @size += count
}

// What's written to a table's last line may run this far past it. The table of outcomes takes this
// much for every line, so that a field which starts at any u8 is known to fit.
pub const slack = 512

// Blanks are written this many at a time, so the last run can go this far into the slack.
const blank_run = 256

// This also makes room for the slack, which `last` needs.
pub inline fn Page.add_blanks(edit self, count: Offset) {
  @make_room(count + slack)
  edit area = @bytes[@size..@size + count + blank_run]
  var at: Size = 0
  while at <= count {
    edit part = area[at..at + blank_run]
    for i in 0..blank_run / 64 { part[64 * i..64 * i + 64].copy_from([u8(' '); 64]) }
    at += blank_run
  }

  @size += count
}

// Returns the blanks that were just added, and the slack after them, to be filled in as a table.
pub inline fn Page.last(self, count: Offset) -> edit [u8] { @bytes[@size - count..@size + slack] }

// Writes a Short amount at the start of a line, and returns its size. Blanks follow it, up to eight
// bytes.
pub inline fn put_left(edit line: [u8], field: Field) -> u8 {
  require line.size >= 16

  claim every amount: Short {
    if field.shows(amount) { line[..result] == spelled(amount) }
  } by {
    numeral.blanks_then_text(field, amount)
  }

  put_from_first_mark(edit line, field)
}

inline fn put_from_first_mark(edit line: [u8], field: Field) -> u8 {
  require line.size >= 16

  claim result <= 12
  claim every size in 1..=numeral.short_size {
    if field.has_text_of(size) {
      result == size and every at in 0..size { line[at] == field.byte(16 - size + at) }
    }
  }

  front = field.front >> 32
  (front_blanks, back_blanks) = (leading_blanks(front), leading_blanks(field.back))
  front_size = max(32 - front_blanks, 0) / 8
  front_text = u32(front >> front_blanks)
  back_text = field.back.rotate_right(back_blanks)
  line.store_le32(0, front_text)
  line.store_le64(front_size, back_text)
  proof {
    prove every at in 0..4 { byte_of(front, at) == field.byte(4 + at) }
    numeral.bytes_move_down(front, front_blanks / 8)
    numeral.bytes_move_down(field.back, back_blanks / 8)
    prove every at in 0..8 { line[front_size + at] == byte_of(back_text, at) }
    prove front_blanks <= 32
    prove if field.byte(15) != ' ' { field.back != blanks }
  }

  u8(front_size + 8 - back_blanks / 8)
}

// Returns how many bits come before the first byte that isn't blank, if there is one.
inline fn leading_blanks(word: u64) -> Int {
  claim 0 <= result <= 56, result % 8 == 0
  claim if word != blanks {
    every at in 0..8 {
      (8 * at >= result or byte_of(word, at) == ' ')
        and (8 * at != result or byte_of(word, at) != ' ')
    }
  } by bits

  (word ^ blanks).trailing_zeros() & 0x38
}

// This writes all sixteen bytes, so fill in a line from right to left.
pub inline fn put_field(edit line: [u8], start: Size, field: Field) {
  claim every at in 0..16 { line[start + at] == field.byte(at) }

  edit slot = line[start..start + 16]
  slot.store_le64(0, field.front)
  slot.store_le64(8, field.back)
}

pub fn put_text(edit line: [u8], end: Int, text: Str) { line[end - text.size..end].copy_from(text) }
