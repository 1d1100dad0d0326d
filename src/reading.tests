// Helpers that let tests read an SVG back.

pub fn between(text: Str, start: Str, end: Str) -> Str {
  rest = text.cut_text(start).1 else panic("the chart has that part")
  rest.cut_text(end).0
}

pub fn number(tag: Str, attribute: Str) -> Int {
  between(tag, " {attribute}='", "'").to_int() else panic("that's a number")
}

pub fn decimal(text: Str, start: Str, end: Str) -> F64 {
  between(text, start, end).to_float() else panic("that's a number")
}

// Returns what follows each opening of a tag with this name, up to the next.
pub fn tags(text: Str, name: Str) -> List<Str> { copy text.split_text("<{name}").list()[1..] }
