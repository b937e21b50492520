// What the replies mean for a fair. A family with no reply is coming, and has no limit.
import ./book { Book, Records, Year }
import ./variety { varieties }

pub spec fn stays_home(book: Book, season: Year, family: Text) -> Bool {
  book.reply(family, season) is some(reply) and not reply.is_coming
}

// The family has been given the variety since that harvest, and counted none at it.
spec fn is_new_to(records: Records, season: Year, family: Text) -> Bool {
  records.gifts.any(gift => gift.receiver == family and gift.year >= season)
    and records.harvests.all(row => row.family != family or row.year != season or row.tubers == 0)
}

pub spec fn places_taken(book: Book, season: Year, family: Text) -> Int {
  varieties(book).count(variety => is_new_to(variety.records, season, family))
}

pub fn absentees(book: Book, season: Year) -> Set<Text> {
  claim every family: Text { result.has(family) == stays_home(book, season, family) }

  Set.of(book.replies.keys().filter(family => book.reply(family, season)?.is_coming == false))
}

// How many more varieties each family that has a limit can plant. It's negative if the family has
// already taken more than it had room for.
pub fn room_left(book: Book, season: Year) -> Map<Text, Int> {
  claim every family: Text {
    if book.reply(family, season)?.room is some(room) {
      result.get(family) is some(left) and left == room - places_taken(book, season, family)
    } else {
      not result.has(family)
    }
  }

  newcomers = varieties(book).map(variety => new_growers(variety.records, season))
  var left = Map<Text, Int>()
  for family, _ in book.replies {
    invariant every done: Text {
      if not _rest.has(done) and book.reply(done, season)?.room is some(room) {
        left.get(done) is some(places) and places == room - places_taken(book, season, done)
      } else {
        not left.has(done)
      }
    }

    room = book.reply(family, season)?.room else continue
    taken = newcomers.count(families => families.has(family))
    prove taken == places_taken(book, season, family)
    left[family] = room - taken
  }

  left
}

// The families that have been given the variety since that harvest, and counted none at it.
fn new_growers(records: Records, season: Year) -> Set<Text> {
  claim every family: Text { result.has(family) == is_new_to(records, season, family) }

  receivers = records.gifts.filter(gift => gift.year >= season).map(gift => gift.receiver)
  Set.of(receivers.filter(family => {
    not records.harvests.any(row => row.year == season and row.family == family and row.tubers > 0)
  }))
}
