// Every record goes by a name that people chose, which is also its key and the end of its path.

pub type Name = Text
  where is_name(it),
    "must be 1 to 100 characters, with no slash or control character, and no space or dot at its start"

fn is_name(text: Str) -> Bool {
  1 <= text.char_count() <= 100
    and not text.starts_with(" ")
    and not text.starts_with(".")
    and text.char_list().all(char => char != '/' and not char.is_unsafe_to_print())
}

expect ["Náměstí Svobody", "32", "tř. Kpt. Jaroše", "ž".repeat(100)].all(text => is_name(text))
expect not ["", " ", "..", "32/A", "a\nb", "a\0", "ž".repeat(101)].any(text => is_name(text))
