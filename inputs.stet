// What an organizer supplies for a draw, and the ways in which it can be refused.

// How many tickets an entry has.
pub type Weight = Int where it >= 1

pub data Entry {
  id: Text,
  weight: Weight = 1,
  // The categories whose reserved places this entry qualifies for.
  categories: List<Text> = [],
  // The ids of entries that win or lose with this one. A link binds both sides, and links chain.
  links: List<Text> = [],
}

pub type DrawError = duplicate_id(Text) | unknown_link(id: Text, link: Text)

DrawError is Shown {
  fn text(self) -> Text {
    match self {
      :duplicate_id(id) => "two entries have the id \"{id}\""
      :unknown_link(id, link) => "entry \"{id}\" is linked to \"{link}\", which wasn't entered"
    }
  }
}
