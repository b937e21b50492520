// The book's file, when it's damaged, used by two runs at once or on a failing disk.
import server/scenarios { check_all_or_nothing, check_concurrent, read_file, write_file }
import ./helpers { families, gift_columns, harvest, papa, refused, replies, with_families }

// One use of each command that writes.
table Change     | arguments: Str                           | input: Str {
  new_family     | "families -"                             | "family,valley,altitude\nCcori,Lares,3600"
  moved          | "families - --correct"                   | "family,valley,altitude\nQuispe,Pisac,3600"
  harvest        | "harvest 2022 -"                         | "family,variety,tubers,offered,fared\nQuispe,Puka,40,10,good"
  gifts          | "gifts 2021 -"                           | "{gift_columns}\nQuispe,Mamani,Puka,5"
  replies        | "replies 2021 -"                         | "family,coming,room\nCondori,no,\nMamani,yes,1"
  join           | "join Puka Yana --by Quispe --by Huaman" | ""
  split          | "split Puka Wila"                        | ""
  private        | "private Quispe Puka"                    | ""
  share          | "share Huaman Yana"                      | ""
  forget_harvest | "forget harvest 2021 Huaman Yana"        | ""
  forget_family  | "forget family Condori"                  | ""
}

// Runs a test's commands on a book in which each of those changes can be made.
fn with_records(scene: fn()) {
  with_families(() => {
    harvest(2021, "Quispe,Puka,40,10,,\nMamani,Wila,9,,,\nHuaman,Yana,9,private,,")
    _ = papa("join Puka Wila --by Quispe --by Mamani")
    scene()
  })
}

test "a damaged book is never written over" with scenarios {
  with_families(() => {
    write_file("potatoes.json", each("", "\{}", `{"families":{"Quispe"`))
    expect refused("families -", families).starts_with("the book can't be read")
  })
}

test "a book that was wrongly edited by hand is refused" with scenarios {
  with_families(() => {
    harvest(2022, "Quispe,Puka,50,10,,\nHuaman,Puka,9,private,,")
    saved = read_file("potatoes.json") else panic("it was just saved")
    row = `{"year":2022,"family":"Quispe","tubers":50,"offered":10,"altitude":3900}`
    write_file("potatoes.json", saved.replace(row, "{row},{row}"))
    expect refused("fair") == "the book can't be read: Quispe's Puka of 2022 is there twice"

    write_file("potatoes.json", saved.replace(`["Huaman"]`, `["Waman"]`))
    expect refused("fair") == "the book can't be read: Puka is private to Waman, who isn't a member"

    write_file("potatoes.json", saved)
    replies(2022, "Huaman,no,")
    replied = read_file("potatoes.json") else panic("it was just saved")
    reply = `[2022,{"is_coming":false}]`
    for slip in [`"Waman":[` + reply, `"Huaman":[[2022,{"is_coming":true}],` + reply] {
      write_file("potatoes.json", replied.replace(`"Huaman":[` + reply, slip))
      expect refused("fair").starts_with("the book can't be read")
    }
  })
}

test "two commands at once act as if one ran after the other" (first: Change, second: Change)
    with scenarios {
  with_records(
    () => check_concurrent(
      first.arguments,
      second.arguments,
      first_input: first.input,
      second_input: second.input,
    )
  )
}

test "whatever fails, the book is the old one or the new one" with scenarios {
  change = each(Change.all)
  with_records(() => check_all_or_nothing(change.arguments, input: change.input))
}
