// What the replies mean for a fair. A family with no reply is coming, and has no limit.
import ./book { Book, Records, Year }
import ./variety { varieties }

pub fn absentees(book: Book, season: Year) -> Set<Text> {
  Set.of(book.replies.keys().filter(family => book.reply(family, season)?.is_coming == false))
}

// How many more varieties each family that has a limit can plant. It's negative if the family has
// already taken more than it had room for.
pub fn room_left(book: Book, season: Year) -> Map<Text, Int> {
  newcomers = varieties(book).map(variety => new_growers(variety.records, season))
  var left = Map<Text, Int>()
  for family, _ in book.replies {
    room = book.reply(family, season)?.room else continue
    left[family] = room - newcomers.count(families => families.has(family))
  }

  left
}

// The families that have been given the variety since that harvest, and counted none at it.
fn new_growers(records: Records, season: Year) -> Set<Text> {
  receivers = records.gifts.filter(gift => gift.year >= season).map(gift => gift.receiver)
  Set.of(receivers.filter(family => {
    not records.harvests.any(row => row.year == season and row.family == family and row.tubers > 0)
  }))
}
