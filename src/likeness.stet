// Compares titles and names by how they look on the page.
import unicode

// Two texts have the same key if they differ only in their capitals, in how their accents were
// typed, in the spaces between their words, or in characters that aren't drawn.
pub fn key(text: Str) -> Text {
  var drawn = ""
  for letter in text.chars {
    if not unicode.is_default_ignorable(letter) { drawn.push_char(letter) }
  }

  unicode.name_key(unicode.words(drawn).join(" "))
}

expect key("Ann Lee") != key("Annlee") and key("Zoë") != key("Zoe")
