// Characters that can't be seen, which often come along when text is pasted.
import unicode

fn is_unseen(c: Char) -> Bool { c.is_space() or unicode.category(c) is :control | :format }

// Whether a text has nothing but unseen characters.
pub fn is_blank(text: Str) -> Bool { text.chars.all(c => is_unseen(c)) }

pub fn trim(text: Str) -> Str { unicode.trim_where(text, c => is_unseen(c)) }
