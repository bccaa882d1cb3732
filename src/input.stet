// What the readers of a timeline and of its progress share: names, and how a file is refused.
import unicode

pub type Name = Text
  where not it.is_blank(), "can't be blank",
    it.chars.all(char => not char.is_unsafe_to_print()), "can't have control characters",
    is_trimmed(it), "can't begin or end with white space"

// `is_blank` knows the spaces that have no width, and `unicode.trim` doesn't.
fn is_trimmed(name: Str) -> Bool {
  unicode.trim_where(name, char => "{char}".is_blank()).size == name.size
}

pub data Invalid { message: Text }

// Says what's wrong with the activity that has this name.
pub fn invalid(name: Str, problem: Str) -> Invalid { Invalid { message: "\"{name}\" {problem}" } }
