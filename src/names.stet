// Decides which ways of typing a name count as the same one in a search.
import unicode

// A Japanese name may be typed with a full-width space, any other kind or none.
pub fn name_key(name: Str) -> Text { unicode.words(unicode.name_key(name)).join("") }
