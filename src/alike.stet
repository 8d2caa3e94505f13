// When two students' names, or two tables' names, are too alike to tell apart.
import unicode

// Two names are alike if they have the same key.
pub fn key(name: Str) -> Text { unicode.name_key(unicode.words(name).join(" ")) }

expect key(" sam  k ") == key("Sam K") and key("ÉVA\u{a0}\tWEISS") == key("Éva Weiß")
expect key("SamK") != key("Sam K") and key("Eva") != key("Éva")
