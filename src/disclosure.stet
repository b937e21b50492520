// Which of a variety's records and names may be made public at the fair.
import ./book { Book, Harvest, Records }
import ./variety { Variety }

// The harvests that may be made public.
pub fn open_harvests(records: Records) -> List<Harvest> {
  claim every harvest in result { not records.private_to.has(harvest.family) }

  records.harvests.filter(harvest => not records.private_to.has(harvest.family))
}

pub fn open_title(book: Book, variety: Variety) -> Text { open_names(book, variety).join(" = ") }

// Leaves out any name that's only used by families who keep the variety private.
fn open_names(book: Book, variety: Variety) -> List<Text> {
  claim every name in result {
    private_to = variety.records.private_to
    book.harvests_of(name).any(harvest => not private_to.has(harvest.family))
      or book.gifts_of(name).any(gift => not private_to.has(gift.receiver))
  }

  variety.names.filter(name => {
    records = book.names[name]
    users =
      records.harvests.map(harvest => harvest.family) + records.gifts.map(gift => gift.receiver)
    users.any(family => not variety.records.private_to.has(family))
  })
}
