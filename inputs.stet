// What an organizer supplies for a draw, and the ways in which it can be refused.

// How many tickets an entry has.
pub type Weight = Int where it >= 1

pub data Entry {
  id: Text,
  weight: Weight = 1,
  // The categories whose reserved places this entry qualifies for.
  categories: List<Text> = [],
  // The ids of entries that win or lose with this one. A link binds both sides, and links chain.
  links: List<Text> = [],
}

// The draw's only source of chance. Each value has to be drawn evenly from 0 up to, but not
// including, `below`. Each party uses one, and a few may be skipped, so supply some spares.
pub data RandomNumbers { values: List<Int>, below: Int }

pub type DrawError =
  | duplicate_id(Text)
  | unknown_link(id: Text, link: Text)
  | number_out_of_range(index: Size)
  | more_tickets_than_range
  | too_few_numbers

DrawError is Shown {
  fn text(self) -> Text {
    match self {
      :duplicate_id(id) => "two entries have the id \"{id}\""
      :unknown_link(id, link) => "entry \"{id}\" is linked to \"{link}\", which wasn't entered"
      :number_out_of_range(index) => "the random number at index {index} is outside the given range"
      :more_tickets_than_range => "the random numbers' range is smaller than the number of tickets"
      :too_few_numbers => "the random numbers ran out before every party was ranked"
    }
  }
}
