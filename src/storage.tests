import json { Json }
import ./book { Gift, Harvest, Home, Join, Records }
import ./diary { Step }
import ./playing { play }

// The book as anyone can edit it in the file.
data File { families: Map<Text, Home>, names: Map<Text, Records>, joins: List<Join> }

File is Json

// Each way to copy one of a name's records, or to change whose it is to a stranger.
fn slips(records: Records) -> List<Records> {
  var slips = List<Records>()
  for row in records.harvests {
    slips.push(Records { ..records, harvests: records.harvests + [row] })
    slips.push(Records { ..records, harvests: [Harvest { ..row, family: "Apaza" }] })
  }

  for gift in records.gifts {
    slips.push(Records { ..records, gifts: records.gifts + [gift] })
    slips.push(Records { ..records, gifts: [Gift { ..gift, giver: "Apaza" }] })
    slips.push(Records { ..records, gifts: [Gift { ..gift, receiver: "Apaza" }] })
  }

  slips + [Records { ..records, private_to: ["Apaza"] }]
}

test "any book reads back, but not with a record that's copied or a stranger's" (
  steps: List<Step>,
) {
  (book, _) = play(steps)
  file = File { families: book.families, names: book.names, joins: book.joins }
  expect decode(json.encode(file)).names == book.names
  for name, records in book.names {
    for slip in slips(records) {
      var edited = copy file
      edited.names[name] = slip
      expect decode(json.encode(edited)) fails _
    }
  }
}
