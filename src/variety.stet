// A variety is a set of local names that growers have joined, with the records of them all.
import ./book { Book, Join, Records }

pub data Variety {
  names: List<Text>,
  records: Records,             // Those of all the names together.
  by_name: Map<Text, Records>,  // Those of each name by itself.
}

pub fn Variety.title(self) -> Text { @names.join(" = ") }

// The names are the same, or a chain of these joins leads from one to the other.
pub spec fn linked(joins: [Join], a: Text, b: Text) -> Bool {
  join = joins.last() else return a == b
  earlier = joins[..joins.size - 1]
  linked(earlier, a, b)
    or (linked(earlier, a, join.first) and linked(earlier, join.second, b))
    or (linked(earlier, a, join.second) and linked(earlier, join.first, b))
}

// The names of the variety that has this one, each once.
pub spec fn names_linked_to(book: Book, name: Text) -> [Text] {
  book.names.keys().filter(other => linked(book.joins, name, other))
}

// The variety has just the names that confirmed joins link, and just their records.
pub spec fn is_whole(book: Book, variety: Variety) -> Bool {
  holds_records(book, variety) and every name in variety.names {
    every other, _ in book.names { variety.names.has(other) == linked(book.joins, name, other) }
  }
}

pub fn varieties(book: Book) -> List<Variety> {
  claim every variety in result { is_whole(book, variety) }

  // No variety is left out or listed twice, and none has a name twice.
  claim every name, _ in book.names { result.count(variety => variety.names.has(name)) == 1 }
  claim every variety in result {
    variety.names.size > 0
      and every name in variety.names { variety.names == names_linked_to(book, name) }
  }

  name_groups(book).map(names => gather(book, names))
}

// Each group has just the names that are linked to any one of them.
pub spec fn are_name_groups(groups: [List<Text>], book: Book) -> Bool {
  every names in groups {
    every name in names {
      every other, _ in book.names {
        names.has(other) == linked(book.joins, name, other)
          and names.has(other) == linked(book.joins, other, name)
      }
    }
  }
}

// Returns the names of each variety.
pub fn name_groups(book: Book) -> List<List<Text>> {
  claim every name, _ in book.names { result.count(names => names.has(name)) == 1 }
  claim every names in result {
    names.size > 0 and every name in names {
      book.names.has(name) and names == names_linked_to(book, name)
    }
  }

  claim are_name_groups(result, book)

  labels = label_names(book)
  all = book.names.keys()
  groups = all.group_by(name => copy labels.get(name))
  prove every label, names in groups {
    every name in names {
      book.names.has(name) and names == names_linked_to(book, name)
    }
  } by {
    prove names == all.filter(other => labels.get(other) == label)
    prove book.names.has(name) and labels.get(name) == label
    filter_same(all, other => labels.get(other) == label, other => linked(book.joins, name, other))
  }

  prove every name in all { groups.values().count(names => names.has(name)) == 1 } by {
    prove every label, names in groups { names.has(name) == (label == labels.get(name)) }
  }

  groups.values()
}

pub fn variety_named(book: Book, name: Str) -> Variety {
  require book.names.has(name)
  claim result.names.has(name) and is_whole(book, result)

  varieties(book).first_where(variety => variety.names.has(name))
    else panic("every name is in a variety")
}

// Gives the same label to all the names of one variety.
fn label_names(book: Book) -> Map<Text, Text> {
  claim every name, _ in book.names { result.has(name) }
  claim every a, _ in book.names {
    every b, _ in book.names { (result[a] == result[b]) == linked(book.joins, a, b) }
  }

  var labels = Map.of(book.names.keys(), name => (name, name))
  for at, join in book.joins {
    invariant every name, _ in book.names { labels.has(name) }
    invariant every a, _ in book.names {
      every b, _ in book.names { (labels[a] == labels[b]) == linked(book.joins[..at], a, b) }
    }

    kept = labels[join.first]
    dropped = labels[join.second]
    for _, edit label in labels {
      if label == dropped { label = kept }
    }
  }

  labels
}

spec fn holds_records(book: Book, variety: Variety) -> Bool {
  names = variety.names
  records = variety.records
  names.all(name => book.names.has(name) and variety.by_name.has(name))
    and every name, own in variety.by_name { names.has(name) and own == book.names[name] }
    and records.harvests == names.flat_map(name => book.names[name].harvests)
    and records.gifts == names.flat_map(name => book.names[name].gifts)
    and records.private_to == names.flat_map(name => book.names[name].private_to)
    and every name in names {
      every family in book.names[name].private_to { records.private_to.has(family) }
    }
}

fn gather(book: Book, names: [Text]) -> Variety {
  require names.all(name => book.names.has(name))
  claim result.names == names and holds_records(book, result)

  records = Records {
    harvests: names.flat_map(name => book.names[name].harvests),
    gifts: names.flat_map(name => book.names[name].gifts),
    private_to: names.flat_map(name => book.names[name].private_to),
  }

  Variety { names, records, by_name: Map.of(names, name => (name, book.names[name])) }
}
