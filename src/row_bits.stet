// Reads the rows of a map into bits, 64 dies at a time.
import masks

const word_bits = 64

type WordStart = Int where 0 <= it < (1 << 32) - word_bits  // Positions are numbered in 32 bits.

// Bit i stands for the word's ith die.
pub data Word { tested: u64, failed: u64 }

// Each row begins a new word.
pub type RowBits { pub readonly width: Size where it > 0, pub readonly words: List<Word> = [] }

pub fn RowBits.new(width: Size) -> RowBits {
  require width > 0

  RowBits { width }
}

pub fn RowBits.clear(edit self) { @words.clear() }

pub fn RowBits.row_count(self) -> Size { @words.size / @width.ceil_div(word_bits) }

// Adds the rows that `text` begins with, and returns how many they are and how many bytes they
// take. It stops at a line that isn't just a row of this width, or that's close to the text's end.
pub simd fn RowBits.add_rows(edit self, text: [u8]) -> (Size, Size) {
  width = @width
  var count: Size = 0, at: Size = 0
  while at + width + word_bits < text.size {
    end = at + width + Int(text[at + width] == '\r')
    if text[end] != '\n' or not add_words(edit @words, text[at..], width) { break }
    count += 1
    at = end + 1
  }

  (count, at)
}

pub fn RowBits.add_row(edit self, row: [u8]) {
  require row.size == @width

  var padded = copy row
  padded.grow_by(word_bits, '\n')
  if not add_words(edit @words, padded, @width) { panic("the row's symbols were checked") }
}

// Returns false, and adds nothing, unless `text` begins with `width` dies.
inline fn add_words(edit words: List<Word>, text: [u8], width: Size) -> Bool {
  require width + word_bits <= text.size

  start = words.size
  for at in 0..width by word_bits {
    block = text[at..at + word_bits]
    in_row = if width - at >= word_bits { ~u64(0) } else { (u64(1) << (width - at)) - 1 }
    failed = masks.bitmask_x64(k => block[k] == 'X') & in_row
    tested = (masks.bitmask_x64(k => block[k] == '.') & in_row) | failed
    if in_row & ~(tested | masks.bitmask_x64(k => block[k] == '-')) != 0 {
      words.truncate(start)
      return false
    }

    words.push(Word { tested, failed })
  }

  true
}

// Writes the grid positions of the set bits, in rising order, and returns how many there are.
// `bits` gives each word's, by index. The first `usual` of a word are written whether or not it has
// so many, which saves a branch that couldn't be predicted.
pub inline fn list_positions<usual>(
  width: Size,
  word_count: Size,
  bits: fn(Size) -> u64,
  edit positions: List<u32>,
) -> Size {
  positions.grow_to(word_count * min(width, word_bits) + usual, 0)
  fill_positions<usual>(width, word_count, bits, edit positions)
}

inline fn fill_positions<usual>(
  width: Size,
  word_count: Size,
  bits: fn(Size) -> u64,
  edit positions: [u32],
) -> Size {
  var count: Size = 0, row_start = 0, column = 0
  for index in 0..word_count {
    word = bits(index)
    start = WordStart(row_start + column)
    var left = word
    edit first = positions[count..count + usual]
    for k in 0..usual {
      first[k] = u32(start + left.trailing_zeros())
      left = masks.clear_first_set_bit(left)
    }

    var at = count + usual
    while left != 0 {
      positions[at] = u32(start + left.trailing_zeros())
      left = masks.clear_first_set_bit(left)
      at += 1
    }

    count += word.count_ones()
    column += word_bits
    if column >= width { (row_start, column) = (row_start + width, 0) }
  }

  count
}
