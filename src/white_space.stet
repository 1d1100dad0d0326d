// The three kinds of white space in a plan, from the widest to the narrowest.
// - Every kind is *white*, even one with no width. It can't be seen at the end of a line, so it's
//   ignored there. A line with nothing else is blank, which Str's `is_blank` tells.
// - Only ASCII's is *padding*, which indents a row and may surround a setting's value. The other
//   kinds can be threads, so one that starts a row has to be read as a square.
// - Only a space or a tab is *ordinary*, and ends a word. A message names any other by its code.
//
// So a form feed or a lone carriage return is padding, but isn't ordinary. No rule needs it to be
// padding, but plans that have one are read that way.
import unicode

const padding = ascii_set(" \t\r\u{c}")
const ordinary = ascii_set(" \t")

pub fn is_white(letter: Char) -> Bool { "{letter}".is_blank() }

// Removes the white space at the end of `line`, as far back as any that `is_kept`.
pub fn trim_end_except(line: Str, is_kept: fn(Char) -> Bool) -> Str {
  unicode.split_suffix_where(line, letter => is_white(letter) and not is_kept(letter)).0
}

pub fn trim_end(line: Str) -> Str { trim_end_except(line, _ => false) }

pub fn trim_padding(text: Str) -> Str { text.trim_chars(padding) }

pub fn is_indented(line: Str) -> Bool { line.get(0) is some(first) and padding.has(first) }

// Returns the padding at the start of `line`, and the rest.
pub fn split_indent(line: Str) -> (Str, Str) {
  end = line.bytes.skip(0, padding)
  (line[..end], line[end..])
}

// Returns the first word, and the rest without its padding.
pub fn first_word(text: Str) -> (Str, Str) {
  end = text.find_in(ordinary) else text.size
  (text[..end], trim_padding(text[end..]))
}

pub fn code_of(letter: Char) -> Text { "U+{Int(letter).hex(4).upper_ascii()}" }

// Returns a sentence to add to a message, if `text` has a space that only looks like an ordinary
// one.
pub fn about_odd_space(text: Str) -> Text {
  odd = text.chars.first_where(letter => is_white(letter) and not is_ordinary(letter))
    else return ""
  ". {code_of(odd)} isn't an ordinary space"
}

// The same, for all that looks like the line's indentation, whether or not it's padding.
pub fn about_odd_indent(line: Str) -> Text {
  about_odd_space(unicode.split_prefix_where(line, is_white).0)
}

fn is_ordinary(letter: Char) -> Bool { u8.of(Int(letter)) is some(byte) and ordinary.has(byte) }
