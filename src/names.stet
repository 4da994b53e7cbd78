// The names that the crew gives to things, which are printed on the sheet.

pub type Name = Text where is_name(it), "has to be one line of text, and not blank"

fn is_name(text: Str) -> Bool {
  for character in text.chars {
    if character.is_unsafe_to_print() { return false }
  }

  not text.is_blank()
}

pub fn are_distinct(names: [Text]) -> Bool { Set.of(names).size == names.size }
