// These tests run the real main on a simulated machine.
import server/scenarios {
  CommandResult, check_all_or_nothing, check_concurrent, read_file, run_command, start_command,
  write_file,
}
import ./scenes/helpers {
  families, gift_columns, harvest, papa, refused, replies, reply_columns, with_busy_season,
  with_families,
}

// The records of with_busy_season, as they were saved before there were replies.
const older_book = """
  \{"families":\{
    "Quispe":\{"valley":"Lares","altitude":3900},
    "Huaman":\{"valley":"Lares","altitude":3800},
    "Mamani":\{"valley":"Pisac","altitude":3850},
    "Condori":\{"valley":"Pisac","altitude":3300},
    "Ccori":\{"valley":"Ocongate","altitude":3950},
    "Yupanqui":\{"valley":"Ocongate","altitude":4100}
  },"names":\{
    "Runtu":\{"private_to":["Yupanqui"],"harvests":[
      \{"year":2025,"family":"Condori","tubers":40,"offered":0,"altitude":3300,"fared":"good"},
      \{"year":2025,"family":"Yupanqui","tubers":10,"offered":0,"altitude":4100,"fared":"good",
        "tip":"Secret spot"},
      \{"year":2026,"family":"Condori","tubers":40,"offered":20,"altitude":3300,"fared":"fair",
        "tip":"Store it dry."},
      \{"year":2026,"family":"Yupanqui","tubers":0,"offered":0,"altitude":4100,"fared":"frost"}
    ],"gifts":[]},
    "Puka":\{"private_to":[],"harvests":[
      \{"year":2026,"family":"Quispe","tubers":60,"offered":14,"altitude":3900,"fared":"good",
        "tip":"Hill it twice."},
      \{"year":2026,"family":"Huaman","tubers":80,"offered":30,"altitude":3800,"fared":"fair"}
    ],"gifts":[]},
    "Maki":\{"private_to":[],"harvests":[
      \{"year":2026,"family":"Huaman","tubers":18,"offered":6,"altitude":3800,"fared":"good"}
    ],"gifts":[]},
    "Yana":\{"private_to":[],"harvests":[
      \{"year":2026,"family":"Mamani","tubers":20,"offered":0,"altitude":3850,"fared":"good"}
    ],"gifts":[]},
    "Suytu":\{"private_to":[],"harvests":[
      \{"year":2026,"family":"Mamani","tubers":40,"offered":10,"altitude":3850,"fared":"good"},
      \{"year":2026,"family":"Ccori","tubers":100,"offered":0,"altitude":3950,"fared":"good"},
      \{"year":2026,"family":"Yupanqui","tubers":50,"offered":10,"altitude":4100,"fared":"good"}
    ],"gifts":[
      \{"year":2026,"giver":"Mamani","receiver":"Quispe","tubers":5},
      \{"year":2026,"giver":"Yupanqui","receiver":"Ccori","tubers":5}
    ]}
  },"joins":[]}
  """

// Takes replies, corrects one, and returns all that's printed along the way.
fn run_a_fair() -> List<Text> {
  rows = "Huaman,no,\nQuispe,yes,1\nMamani,yes,1\nCcori,yes,1\nYupanqui,yes,0"
  [
    papa("status --all"),
    papa("variety Runtu"),
    papa("fair"),
    papa("replies 2026 -", "{reply_columns}\n{rows}"),
    papa("fair"),
    papa("slips"),
    papa("replies 2026 - --correct", "{reply_columns}\nHuaman,yes,1\nCondori,yes,"),
    papa("slips"),
  ]
}

test "a book from before replies opens, and does just what a new one does" with scenarios {
  with_busy_season(() => {
    expected = run_a_fair()
    write_file("potatoes.json", older_book)
    expect run_a_fair() == expected
  })
}

test "a family's replies are forgotten with it" with scenarios {
  with_families(() => {
    harvest(2021, "Quispe,Puka,40,10,,")
    before = read_file("potatoes.json")
    _ = papa("families -", "family,valley,altitude\nKispe,Lares,3900")
    replies(2021, "Kispe,no,")
    harvest(2022, "Quispe,Puka,40,10,,")
    replies(2022, "Kispe,yes,1")
    expect papa("forget family Kispe") == "Forgot Kispe."
    _ = papa("forget harvest 2022 Quispe Puka")
    expect read_file("potatoes.json") == before
  })
}

test "a misspelled name or family can be forgotten without a trace" with scenarios {
  with_families(() => {
    harvest(2022, "Quispe,Puka,60,,,")
    before = read_file("potatoes.json")
    _ = papa("families -", "family,valley,altitude\nKispe,Lares,3900")
    harvest(2022, "Kispe,Puca,5,,,")
    expect refused("forget family Kispe") == "Kispe has records, so it has to stay"
    expect refused("forget harvest 2021 Kispe Puca") == "Kispe's Puca isn't recorded for 2021"
    expect papa("forget harvest 2022 kispe puca") == "Forgot Kispe's 5 Puca of 2022."
    expect papa("forget family kispe") == "Forgot Kispe."
    expect read_file("potatoes.json") == before
  })
}

test "forgetting a name's last row neither loses the variety nor ends its privacy" with scenarios {
  with_families(() => {
    harvest(2022, "Mamani,Ruki,60,,,\nQuispe,Puka,60,private,,")
    _ = papa("forget harvest 2022 Quispe Puka")
    expect not papa("status --all").contains("Puka")
    expect refused("variety Puka") == "nothing is recorded about Puka"
    harvest(2022, "Quispe,Puka,60,20,,")
    expect not papa("fair").contains("Puka")
  })
}

test "a damaged book is never written over" with scenarios {
  with_families(() => {
    write_file("potatoes.json", each("", "\{}", `{"families":{"Quispe"`))
    expect refused("families -", families).starts_with("the book can't be read")
  })
}

test "a book that was wrongly edited by hand is refused" with scenarios {
  with_families(() => {
    harvest(2022, "Quispe,Puka,50,10,,\nHuaman,Puka,9,private,,")
    saved = read_file("potatoes.json") else panic("it was just saved")
    row = `{"year":2022,"family":"Quispe","tubers":50,"offered":10,"altitude":3900}`
    write_file("potatoes.json", saved.replace(row, "{row},{row}"))
    expect refused("fair") == "the book can't be read: Quispe's Puka of 2022 is there twice"

    write_file("potatoes.json", saved.replace(`["Huaman"]`, `["Waman"]`))
    expect refused("fair") == "the book can't be read: Puka is private to Waman, who isn't a member"

    write_file("potatoes.json", saved)
    replies(2022, "Huaman,no,")
    replied = read_file("potatoes.json") else panic("it was just saved")
    reply = `[2022,{"is_coming":false}]`
    for slip in [`"Waman":[` + reply, `"Huaman":[[2022,{"is_coming":true}],` + reply] {
      write_file("potatoes.json", replied.replace(`"Huaman":[` + reply, slip))
      expect refused("fair").starts_with("the book can't be read")
    }
  })
}

test "--book chooses another file" with scenarios {
  with_families(() => {
    expect papa("--book other.json families -", "family,valley,altitude\nCcori,Lares,3600")
      == "Recorded 1 family. The book now has:\n  Lares: 1 family"
  })
}

test "a missing file or a wrong command exits with 2" with scenarios {
  with_families(() => {
    expect run_command("families x")
      == CommandResult { exit_code: 2, stderr: "papa: \"x\": no such file or folder\n" }
    expect run_command("plant").exit_code == 2
  })
}

test "a reader that goes away ends the tool with 141" with scenarios {
  with_families(() => {
    write_file("families.csv", families)
    process = start_command("families families.csv")
    process.close_output()
    expect process.wait_for_exit(1m) == 141
  })
}

// One use of each command that writes.
table Change     | arguments: Str                           | input: Str {
  new_family     | "families -"                             | "family,valley,altitude\nCcori,Lares,3600"
  moved          | "families - --correct"                   | "family,valley,altitude\nQuispe,Pisac,3600"
  harvest        | "harvest 2022 -"                         | "family,variety,tubers,offered,fared\nQuispe,Puka,40,10,good"
  gifts          | "gifts 2021 -"                           | "{gift_columns}\nQuispe,Mamani,Puka,5"
  replies        | "replies 2021 -"                         | "family,coming,room\nCondori,no,\nMamani,yes,1"
  join           | "join Puka Yana --by Quispe --by Huaman" | ""
  split          | "split Puka Wila"                        | ""
  private        | "private Quispe Puka"                    | ""
  share          | "share Huaman Yana"                      | ""
  forget_harvest | "forget harvest 2021 Huaman Yana"        | ""
  forget_family  | "forget family Condori"                  | ""
}

// Runs a test's commands on a book in which each of those changes can be made.
fn with_records(scene: fn()) {
  with_families(() => {
    harvest(2021, "Quispe,Puka,40,10,,\nMamani,Wila,9,,,\nHuaman,Yana,9,private,,")
    _ = papa("join Puka Wila --by Quispe --by Mamani")
    scene()
  })
}

test "two commands at once act as if one ran after the other" (first: Change, second: Change)
    with scenarios {
  with_records(
    () => check_concurrent(
      first.arguments,
      second.arguments,
      first_input: first.input,
      second_input: second.input,
    )
  )
}

test "whatever fails, the book is the old one or the new one" with scenarios {
  change = each(Change.all)
  with_records(() => check_all_or_nothing(change.arguments, input: change.input))
}
