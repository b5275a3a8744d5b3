// Splits a note into words, numbers and marks, each of which remembers where it was.
import unicode
import ./catalog { Span }

pub type Shape = capitalized | lower_case | number | mark

pub data Word {
  span: Span,
  shape: Shape,
  key: Text,  // the spelling to compare by, with no case, and one kind of dash and apostrophe
  starts_line: Bool = false,
}

fn is_alphanumeric(c: Char) -> Bool {
  unicode.is_letter(c) or c.is_digit() or unicode.category(c).label.starts_with("M")
}

fn plain_form(c: Char) -> Char {
  match c {
    '\u{2010}'..='\u{2015}' | '\u{2212}' => '-'
    '\u{2018}' | '\u{2019}' => '\''
    '\u{ff1f}' => '?'
    else => c
  }
}

// Returns the position just past the word that begins at `first`. "Christie's", "Jean-Luc" and
// "1820's" are each one word, but "mid-19th", "19th-century" and "BC-AD" are three.
fn word_end(chars: [(Size, Char)], first: Size) -> Size {
  if not is_alphanumeric(chars[first].1) { return first + 1 }
  is_number = chars[first].1.is_digit()
  for at in first + 1..chars.size {
    c = chars[at].1
    if c.is_digit() and not is_number { return at }
    is_hyphen = c is '-' | '\u{2010}' | '\u{2011}'
    joins =
      plain_form(c) == '\'' or (is_hyphen and unicode.is_lower(chars[at - 1].1) and not is_number)
    is_before_letter = chars.get(at + 1) is some(next) and unicode.is_letter(next.1)
    if not (is_alphanumeric(c) or (joins and is_before_letter)) { return at }
  }

  chars.size
}

// "d'Este" is a name, and so is a word in a script that has no capitals.
fn shape_of(word: Str) -> Shape {
  if word[0].is_digit() { return :number }
  if not word.chars.any(unicode.is_letter) { return :mark }
  is_lower = word.chars.any(unicode.is_lower) and not word.chars.any(unicode.is_upper)
  if is_lower { :lower_case } else { :capitalized }
}

fn key_of(word: Str) -> Text {
  if word.is_ascii() { return word.lower_ascii() }
  var plain = ""
  for c in word.chars { plain.push_char(plain_form(c)) }
  unicode.name_key(plain)
}

pub fn split(note: Str) -> List<Word> {
  chars = unicode.char_indices(note).list()
  var words = List<Word>(), at: Size = 0, starts_line = false
  while at < chars.size {
    (start, c) = chars[at]
    if c.is_space() {
      starts_line = starts_line or c is '\n' | '\r'
      at += 1
      continue
    }

    at = word_end(chars, at)
    end = if chars.get(at) is some(next) { next.0 } else { note.size }
    text = note[start..end]
    words.push(Word {
      span: Span { start, end },
      shape: shape_of(text),
      key: key_of(text),
      starts_line,
    })

    starts_line = false
  }

  words
}

// Names with the same key are taken for the same name.
pub fn key(text: Str) -> Text { split(text).map(word => word.key).join(" ") }
