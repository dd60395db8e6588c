part of nations

spec fn Nation.agrees_at(self, text: Str, start: Int) -> Bool {
  opaque

  claim if result {
    is_black_flag_at(text, start)
      and every at in start + 1..min(start + flag_size, text.size) { text[at] != 0xf0 }
  }

  is_black_flag_at(text, start)
    and every at in start..min(start + flag_size, text.size) { text[at] == @flag[at - start] }
}

pub spec fn may_start_at(text: Str, at: Int) -> Bool {
  any nation: Nation { nation.agrees_at(text, at) }
}

// A byte that's inside a flag is inside it in a part too, unless that part starts inside it.
pub proof fn is_inside_part(text: Str, start: Int, end: Int, at: Int) {
  require text.is_boundary(start) and text.is_boundary(end) and start <= at <= end
  claim if is_inside(text, at) {
    is_inside(text, start) or is_inside(text[start..end], at - start)
  }
}
