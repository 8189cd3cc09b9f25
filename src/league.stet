// A league as it's saved.

pub type Name = Text where not it.is_blank() and it.char_count() <= 60

pub data League {
  name: Name,
  commissioner: Text,  // a member's id
}
