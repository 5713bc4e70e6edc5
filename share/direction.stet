// Keeps what someone typed from reversing or reordering the words around it.

// Everything that was typed goes through this on its way to a screen. Right-to-left text is put
// between U+2068 and U+2069, where it takes its direction from its own first letter. That's done in
// the text and not by <bdi>, since a toast, a question and an option are each just a string.
pub fn isolated(typed: Str) -> Text {
  plain = without_direction_codes(typed)
  if not plain.chars.any(is_right_to_left) { return plain }

  var shown = "\u{2068}"
  for c in plain.chars {
    if ends_paragraph(c) { shown.add("\u{2069}{c}\u{2068}") } else { shown.push_char(c) }
  }

  shown + "\u{2069}"
}

// These invisible codes act on whatever follows them, and some would end an isolate early, or keep
// it from ending.
pub fn without_direction_codes(text: Str) -> Text {
  var plain = ""
  for c in text.chars {
    if c is not ('\u{202a}'..='\u{202e}' | '\u{2066}'..='\u{2069}') { plain.push_char(c) }
  }

  plain
}

// These are the blocks that Unicode keeps for such scripts, and its right-to-left mark.
fn is_right_to_left(c: Char) -> Bool {
  c is '\u{590}'..='\u{8ff}' | '\u{200f}' | '\u{fb1d}'..='\u{fdff}' | '\u{fe70}'..='\u{fefe}'
    | '\u{10800}'..='\u{10fff}' | '\u{1e800}'..='\u{1efff}'
}

// An isolate doesn't last past one of these.
fn ends_paragraph(c: Char) -> Bool {
  c is '\n' | '\r' | '\u{1c}'..='\u{1e}' | '\u{85}' | '\u{2029}'
}

expect isolated("José O’Neil\n12 Elm") == "José O’Neil\n12 Elm"
expect isolated("Bob\u{202e}") == "Bob"
expect isolated("שרה\nלוי") == "\u{2068}שרה\u{2069}\n\u{2068}לוי\u{2069}"
