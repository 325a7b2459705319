// Compares titles and names by how they look on the page.
import calls
import unicode

// Two texts have the same key if they differ only in their capitals, in how their accents were
// typed, in the spaces between their words, or in characters that aren't drawn.
pub fn key(text: Str) -> Text {
  var drawn = ""
  for letter in text.chars {
    if not unicode.is_default_ignorable(letter) { drawn.push_char(letter) }
  }

  unicode.name_key(unicode.words(drawn).join(" "))
}

expect key("Ann Lee") != key("Annlee") and key("Zoë") != key("Zoe")

// Whether it has a character that `key` keeps, but that fonts are known to leave blank. That's the
// empty Braille cell, the marks for annotations and objects, and any control but white space.
pub fn has_blank(text: Str) -> Bool {
  for letter in text.chars {
    if letter is '\u{2800}' | '\u{fff9}'..='\u{fffc}' { return true }
    if unicode.category(letter) is :control and letter is not '\t'..='\r' | '\u{85}' { return true }
  }

  false
}

// A name or a title may stay as it was, since an earlier release may have saved it with a blank.
pub fn check_adds_no_blank(was: Str?, now: Str, field: Str? = none) {
  claim fails == (was != now and has_blank(now))

  if was != now and has_blank(now) { fail calls.invalid(blank_advice, field: field) }
}

const blank_advice =
  "That has a character that can't be seen. Clear it and type it again, without pasting."
