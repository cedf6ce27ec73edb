// The names of people and of roles. Each has one spelling, and is safe to put in a line of text.

pub type Name = Text where is_name(it)
pub type Person = Name
pub type RoleName = Name

fn is_name(text: Str) -> Bool {
  1 <= text.size <= 40
    and text[0] is 'a'..='z'
    and text.bytes.all(c => c is 'a'..='z' | '0'..='9' | '-' | '.' | '_')
}
