// A term is everything that's settled together.

pub type TermName = Text
  where not it.is_blank() and it.char_count() <= 60, "Enter a name of up to 60 characters."

pub data Term { name: TermName }
