// Stretches of a text that mustn't be cut.

import ./characters { Characters }

data Span { start: Size, end: Size }

// They're in order and don't overlap, and each starts where a character does.
pub type Spans { spans: List<Span> = [] }

pub spec fn Spans.are_in(self, text: Str) -> Bool {
  every span in @spans { text.is_boundary(span.start) }
}

pub inline fn Spans.new() -> Spans { Spans {} }

// Adds the bytes `from..end`. They have to be given in order of their starts.
pub fn Spans.add(edit self, from: Size, end: Size, edit characters: Characters) {
  proved require @are_in(characters.text) and characters.text.is_boundary(from)
  claim characters.text == old characters.text and @are_in(characters.text)
  claim never panics
  claim terminates

  start = characters.round_down(from)
  last = @spans.size - 1
  if last >= 0 and start < @spans[last].end {
    @spans[last].end = max(@spans[last].end, end)
  } else {
    @spans.push(Span { start, end })
  }
}

// Adds all of the text from a byte on, wherever that is among the others.
pub fn Spans.add_rest(edit self, from: Size, text: Str) {
  proved require @are_in(text) and text.is_boundary(from)
  claim @are_in(text)
  claim never panics
  claim terminates

  var characters = Characters.new(text)
  @spans.retain(span => span.start <= from)
  @add(from, text.size, edit characters)
}

// Moves a cut back to the start of the span that it's inside, if there's one.
pub inline fn Spans.round_down(self, cut: Size) -> Size {
  claim result <= cut
  claim every text: Text {
    if @are_in(text) and text.is_boundary(cut) { text.is_boundary(result) }
  }

  claim never panics
  claim terminates

  if @spans.is_empty() { return cut }
  span = @spans.get(@spans.partition_point(each => each.end <= cut)) else return cut
  min(span.start, cut)
}
