part of alphabet

proof fn Alphabet.symbols_grow(self, text: Str, start: Int, end: Int) {
  require 0 <= start <= end
  decreases end - start
  claim @index(text, start) <= @index(text, end)
  claim every index in 0..@index(text, start) {
    @symbols_before(text, start)[index] == @symbols_before(text, end)[index]
  }

  if start < end { @symbols_grow(text, start, end - 1) }
}

proof fn Alphabet.passes_byte(self, text: Str, at: Int) {
  require at >= 0
  claim @index(text, at + 1) == @index(text, at) + Int(@has_symbol_at(text, at))
  claim if @has_symbol_at(text, at) {
    at < text.size
      and text.is_boundary(at)
      and nth(@symbols(text), @index(text, at)) == @symbol_at(text, at)
  }
}

proof fn Alphabet.ends_after(self, text: Str, start: Int, end: Int) {
  require @has_symbol_at(text, start) and end == start + utf8_width(text[start])
  claim @ends_symbol(text, end)

  prove every at in 0..start + 1 { @index(text, at) <= @index(text, start) }
}

// What reading at a byte finds, and how far that moves among the symbols.
proof fn Alphabet.reads_at(self, text: Str, at: Int) {
  require at <= text.size
  claim @index(text, 0) == 0
  claim if at >= 0 {
    @index(text, at + 1) == @index(text, at) + Int(@has_symbol_at(text, at))
      and @index(text, min(at + 1, text.size)) <= @symbols(text).size
  }

  claim if @has_symbol_at(text, at) {
    text.is_boundary(at) and nth(@symbols(text), @index(text, at)) == @symbol_at(text, at)
  }

  claim if @has_symbol_at(text, at) { @ends_symbol(text, at + utf8_width(text[at])) } by {
    @ends_after(text, at, at + utf8_width(text[at]))
  }

  claim if 0 <= at < text.size and text.is_boundary(at) {
    @index(text, at + utf8_width(text[at])) == @index(text, at + 1)
      and text.bytes.decode_char(at) is some((char, _))
      and @symbol_at(text, at) == @symbol(char)
      and (text[at] >= 0x80 or @symbol_at(text, at) == @direct[text[at]])
  }

  if at >= 0 {
    @symbols_grow(text, min(at + 1, text.size), text.size)
    if at < text.size and text.is_boundary(at) {
      utf8.code_point_at(text, at)
      @passes_byte(text, at + 1)
    }
  }
}

// Bytes and symbols are in the same order.
pub proof fn Alphabet.keeps_order(self, text: Str, start: Int, end: Int) {
  require 0 <= start <= end <= text.size
  claim @index(text, start) <= @index(text, end) <= @symbols(text).size and @index(text, 0) == 0
  claim if @has_symbol_at(text, start) and start < end { @index(text, start) < @index(text, end) }

  @symbols_grow(text, end, text.size)
}

// An ordinary byte is one symbol.
pub proof fn Alphabet.reads_ascii(self, text: Str, at: Int) {
  require 0 <= at < text.size and is_ordinary(text[at])
  claim @has_symbol_at(text, at) and @index(text, at + 1) == @index(text, at) + 1
  claim nth(@symbols(text), @index(text, at)) == @of_ascii(text[at])
}

// Each symbol starts at some byte.
pub proof fn Alphabet.has_byte_for(self, text: Str, index: Int, end: Int) {
  require 0 <= index < @index(text, end) and end <= text.size
  decreases max(end, 0)
  claim any at in 0..end { @has_symbol_at(text, at) and @index(text, at) == index }

  if end > 0 {
    if index < @index(text, end - 1) { @has_byte_for(text, index, end - 1) }
  }
}

pub proof fn Alphabet.reads_all_ascii(self, text: Str, start: Int, end: Int) {
  require 0 <= start <= end <= text.size and every at in start..end { is_ordinary(text[at]) }
  decreases end - start
  claim every at in start..end + 1 { @index(text, at) == @index(text, start) + at - start }
  claim every at in start..end { @has_symbol_at(text, at) }
  claim every index in @index(text, start)..@index(text, start) + end - start {
    nth(@symbols(text), index) == @of_ascii(text[start + index - @index(text, start)])
  }

  claim @index(text, end) <= @symbols(text).size

  @keeps_order(text, start, end)
  if start < end { @reads_all_ascii(text, start, end - 1) }
}

pub proof fn Alphabet.pairs_plain(self, first: Symbol, a: Letter, second: Symbol, b: Letter) {
  require @is_plain(first) and @is_plain(second)
  claim first != other and not @is_separator(first)
  claim if @stands_for(first, a) and @stands_for(second, b) { (a == b) == (first == second) }
}

pub proof fn Alphabet.compares(self, text: Str, a: Int, b: Int) {
  require 0 <= a <= text.size and 0 <= b <= text.size
  claim @index(text, a) <= @symbols(text).size and @index(text, b) <= @symbols(text).size
  claim if a < b {
    @index(text, a) + Int(@has_symbol_at(text, a)) <= @index(text, b)
  } else {
    @index(text, a) >= @index(text, b)
  }
}

proof fn Alphabet.reads_part_up_to(self, text: Str, start: Int, end: Int, size: Int) {
  require text.is_boundary(start) and text.is_boundary(end) and 0 <= size <= end - start
  decreases size
  claim @symbols_before(text, start + size)
    == @symbols_before(text, start) + @symbols_before(text[start..end], size)

  if size > 0 {
    at = start + size - 1
    @reads_part_up_to(text, start, end, size - 1)
    if text.is_boundary(at) {
      prove text[start..end].bytes.decode_char(size - 1) == text.bytes.decode_char(at)
    }
  }
}

// A part of a text has the same symbols by itself as it has in the whole.
pub proof fn Alphabet.reads_part(self, text: Str, start: Int, end: Int) {
  require text.is_boundary(start) and text.is_boundary(end) and start <= end
  claim every at in start..end + 1 {
    @index(text[start..end], at - start) == @index(text, at) - @index(text, start)
  } by {
    @reads_part_up_to(text, start, end, at - start)
  }

  claim @index(text, start) <= @index(text, end) <= @symbols(text).size
  claim @symbols(text[start..end]) == @symbols(text)[@index(text, start)..@index(text, end)]

  @reads_part_up_to(text, start, end, end - start)
  @symbols_grow(text, end, text.size)
}

// If it has the symbols that the bytes `from..to` start and end with, it has those bytes.
pub proof fn Alphabet.keeps_edges(self, text: Str, start: Int, end: Int, from: Int, to: Int) {
  require text.is_boundary(start) and text.is_boundary(end) and text.is_boundary(to) and from < to
  require @has_symbol_at(text, from) and @index(text, start) <= @index(text, from)
  require @ends_symbol(text, to) and @index(text, to) <= @index(text, end)
  claim start <= from and to <= end
  claim @has_symbol_at(text[start..end], from - start)
    and @ends_symbol(text[start..end], to - start)

  @compares(text, from, start)
  @reads_part(text, start, end)
  @passes_byte(text, from)
}
