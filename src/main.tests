// These tests run the real main on a simulated machine.
import server/scenarios {
  CommandResult, check_all_or_nothing, check_concurrent, read_file, run_command, start_command,
  write_file,
}
import ./scenes/helpers {
  families, gift_columns, gifts, harvest, papa, refused, replies, reply_columns, with_busy_season,
  with_families, with_six_families,
}

// The lines of a fair's list that has no gifts, and nothing to fetch.
fn grower_lines() -> List<Text> {
  lines = papa("fair").lines().map(line => copy line)
  expect lines[..3].join("\n") == """
    Seed fair after the 2026 harvest: 0 gifts suggested.

    At risk, with no gift to suggest:
    """
  copy lines[3..]
}

test "a variety with no gift has its three largest growers, and a count of the rest"
    with scenarios {
  with_six_families(() => {
    harvest(2026, """
      Mamani,Yana,7,,,
      Quispe,Runtu,2,,,
      Condori,Runtu,2,,,
      Yupanqui,Runtu,6,,,
      Quispe,Wila,3,,,
      Mamani,Wila,3,,,
      Huaman,Wila,3,,,
      Ccori,Wila,3,,,
      Quispe,Maki,4,,,
      Huaman,Maki,10,,,
      Mamani,Maki,1,,,
      Ccori,Maki,9,,,
      Condori,Maki,2,,,
      """)
    expect grower_lines() == [
      "  Yana: Mamani (Pisac)",
      "  Runtu: Yupanqui (Ocongate), Condori (Pisac), Quispe (Lares)",
      "  Wila: Ccori (Ocongate), Huaman (Lares), Mamani (Pisac) and 1 more",
      "  Maki: Huaman (Lares), Ccori (Ocongate), Quispe (Lares) and 2 more",
    ]
  })
}

test "a grower's tubers under joined names count together" with scenarios {
  with_six_families(() => {
    harvest(2026, "Quispe,Puka,5,,,\nCcori,Puka,6,,,\nQuispe,Wila,5,,,\nMamani,Wila,8,,,")
    _ = papa("join Puka Wila --by Quispe --by Mamani")
    expect grower_lines() == ["  Puka = Wila: Quispe (Lares), Mamani (Pisac), Ccori (Ocongate)"]
  })
}

test "a family that has run out, or only had some in an earlier year, is no grower" with scenarios {
  with_six_families(() => {
    harvest(2025, "Quispe,Maki,5,,,\nHuaman,Maki,3,,,\nCondori,Maki,20,,,\nCcori,Maki,20,,,")
    harvest(2026, "Quispe,Maki,9,,,\nHuaman,Maki,0,,,\nCcori,Yana,40,,,")
    expect grower_lines() == ["  Maki: Quispe (Lares)", "  Yana: Ccori (Ocongate)"]
  })
}

test "the gifts recorded since the latest harvest count toward a grower's tubers" with scenarios {
  with_six_families(() => {
    harvest(2025, "Quispe,Maki,12,,,\nHuaman,Maki,3,,,")
    gifts(2025, "Quispe,Mamani,Maki,5")
    harvest(2026, "Quispe,Maki,12,,,\nHuaman,Maki,3,,,\nMamani,Maki,6,,,")
    gifts(2026, "Quispe,Yupanqui,Maki,7\nHuaman,Yupanqui,Maki,3")
    expect grower_lines() == ["  Maki: Yupanqui (Ocongate), Mamani (Pisac), Quispe (Lares)"]
  })
}

test "a grower is named whether or not it's coming, or has offered any" with scenarios {
  with_six_families(() => {
    harvest(2026, """
      Huaman,Yana,9,,,
      Mamani,Yana,4,,,
      Huaman,Maki,18,6,,
      Quispe,Puka,20,8,,
      Quispe,Runtu,24,5,,
      Ccori,Runtu,1,,,
      """)
    replies(2026, "Huaman,no,\nMamani,yes,1\nCcori,yes,0")
    expect papa("fair") == """
      Seed fair after the 2026 harvest: 1 gift suggested.

      Puka (known in only one valley, few tubers)
        Quispe (Lares) gives 8 Puka to Mamani (Pisac, 3850 m)
          Results at 3800-3999 m: none yet

      At risk, with no gift to suggest:
        Yana: Huaman (Lares), Mamani (Pisac)
        Runtu: Quispe (Lares), Ccori (Ocongate)

      Only families that aren't coming can spare:
        Maki: Huaman
      """
    expect papa("slips") == """
      Quispe (Lares), for the fair after the 2026 harvest
        Bring 8 Puka: 8 for Mamani (Pisac)

      Mamani (Pisac), for the fair after the 2026 harvest
        Take home 8 Puka from Quispe (Lares)
          Results at 3800-3999 m: none yet
      """
  })
}

test "the list has no part for growers when no variety is at risk" with scenarios {
  with_six_families(() => {
    harvest(2026, "Quispe,Puka,40,,,\nMamani,Puka,40,,,")
    expect papa("fair") == "Seed fair after the 2026 harvest: 0 gifts suggested."
  })
}

test "a family that keeps a variety private is neither named nor counted" with scenarios {
  with_six_families(() => {
    harvest(2026, """
      Quispe,Sunqu,9,private,,
      Huaman,Maki,4,,,
      Mamani,Maki,3,,,
      Condori,Maki,2,,,
      Ccori,Maki,1,,,
      Yupanqui,Yana,5,private,,
      """)
    _ = papa("join Maki Sunqu --by Huaman --by Quispe")
    expect grower_lines() == ["  Maki: Huaman (Lares), Mamani (Pisac), Condori (Pisac) and 1 more"]

    _ = papa("private Mamani Maki")
    expect grower_lines() == ["  Maki: Huaman (Lares), Condori (Pisac), Ccori (Ocongate)"]

    _ = papa("share Quispe Sunqu")
    expect grower_lines()
      == ["  Sunqu = Maki: Quispe (Lares), Huaman (Lares), Condori (Pisac) and 1 more"]
  })
}

// The records of with_busy_season, as they were saved before there were replies.
const older_book = """
  \{"families":\{
    "Quispe":\{"valley":"Lares","altitude":3900},
    "Huaman":\{"valley":"Lares","altitude":3800},
    "Mamani":\{"valley":"Pisac","altitude":3850},
    "Condori":\{"valley":"Pisac","altitude":3300},
    "Ccori":\{"valley":"Ocongate","altitude":3950},
    "Yupanqui":\{"valley":"Ocongate","altitude":4100}
  },"names":\{
    "Runtu":\{"private_to":["Yupanqui"],"harvests":[
      \{"year":2025,"family":"Condori","tubers":40,"offered":0,"altitude":3300,"fared":"good"},
      \{"year":2025,"family":"Yupanqui","tubers":10,"offered":0,"altitude":4100,"fared":"good",
        "tip":"Secret spot"},
      \{"year":2026,"family":"Condori","tubers":40,"offered":20,"altitude":3300,"fared":"fair",
        "tip":"Store it dry."},
      \{"year":2026,"family":"Yupanqui","tubers":0,"offered":0,"altitude":4100,"fared":"frost"}
    ],"gifts":[]},
    "Puka":\{"private_to":[],"harvests":[
      \{"year":2026,"family":"Quispe","tubers":60,"offered":14,"altitude":3900,"fared":"good",
        "tip":"Hill it twice."},
      \{"year":2026,"family":"Huaman","tubers":80,"offered":30,"altitude":3800,"fared":"fair"}
    ],"gifts":[]},
    "Maki":\{"private_to":[],"harvests":[
      \{"year":2026,"family":"Huaman","tubers":18,"offered":6,"altitude":3800,"fared":"good"}
    ],"gifts":[]},
    "Yana":\{"private_to":[],"harvests":[
      \{"year":2026,"family":"Mamani","tubers":20,"offered":0,"altitude":3850,"fared":"good"}
    ],"gifts":[]},
    "Suytu":\{"private_to":[],"harvests":[
      \{"year":2026,"family":"Mamani","tubers":40,"offered":10,"altitude":3850,"fared":"good"},
      \{"year":2026,"family":"Ccori","tubers":100,"offered":0,"altitude":3950,"fared":"good"},
      \{"year":2026,"family":"Yupanqui","tubers":50,"offered":10,"altitude":4100,"fared":"good"}
    ],"gifts":[
      \{"year":2026,"giver":"Mamani","receiver":"Quispe","tubers":5},
      \{"year":2026,"giver":"Yupanqui","receiver":"Ccori","tubers":5}
    ]}
  },"joins":[]}
  """

// Takes replies, corrects one, and returns all that's printed along the way.
fn run_a_fair() -> List<Text> {
  rows = "Huaman,no,\nQuispe,yes,1\nMamani,yes,1\nCcori,yes,1\nYupanqui,yes,0"
  [
    papa("status --all"),
    papa("variety Runtu"),
    papa("fair"),
    papa("replies 2026 -", "{reply_columns}\n{rows}"),
    papa("fair"),
    papa("slips"),
    papa("replies 2026 - --correct", "{reply_columns}\nHuaman,yes,1\nCondori,yes,"),
    papa("slips"),
  ]
}

test "a book from before replies opens, and does just what a new one does" with scenarios {
  with_busy_season(() => {
    expected = run_a_fair()
    write_file("potatoes.json", older_book)
    expect run_a_fair() == expected
  })
}

test "the fair follows the replies, and each family gets its slip" with scenarios {
  with_busy_season(() => {
    sheet =
      "family,coming,room\nHuaman,No,\nquispe,yes,1\nMamani,yes,1\nCcori,YES,1\nYupanqui,yes,0\n"
    expect papa("replies 2026 -", sheet) == """
      Recorded 5 replies for the fair after the 2026 harvest.
      No reply yet: Condori
      """
    expect papa("fair") == """
      Seed fair after the 2026 harvest: 3 gifts suggested.

      Runtu (known in only one valley)
        Condori (Pisac) gives 10 Runtu to Ccori (Ocongate, 3950 m)
          Results at 3800-3999 m: none yet
        Tip from Condori (3300 m, 2026): Store it dry.

      Puka (known in only one valley)
        Quispe (Lares) gives 10 Puka to Mamani (Pisac, 3850 m)
          Results at 3800-3999 m: 1 good, 1 fair
        Quispe (Lares) gives 4 Puka to Condori (Pisac, 3300 m)
          Results at 3200-3399 m: none yet
        Tip from Quispe (3900 m, 2026): Hill it twice.

      At risk, with no gift to suggest:
        Yana: Mamani (Pisac)

      Only families that aren't coming can spare:
        Maki: Huaman
      """
    expect papa("slips") == """
      Quispe (Lares), for the fair after the 2026 harvest
        Bring 14 Puka: 10 for Mamani (Pisac), 4 for Condori (Pisac)

      Ccori (Ocongate), for the fair after the 2026 harvest
        Take home 10 Runtu from Condori (Pisac)
          Results at 3800-3999 m: none yet
          Tip from Condori (3300 m, 2026): Store it dry.

      Condori (Pisac), for the fair after the 2026 harvest
        Bring 10 Runtu: 10 for Ccori (Ocongate)
        Take home 4 Puka from Quispe (Lares)
          Results at 3200-3399 m: none yet
          Tip from Quispe (3900 m, 2026): Hill it twice.

      Mamani (Pisac), for the fair after the 2026 harvest
        Take home 10 Puka from Quispe (Lares)
          Results at 3800-3999 m: 1 good, 1 fair
          Tip from Quispe (3900 m, 2026): Hill it twice.
      """

    changed = "family,coming,room\nHuaman,yes,1\nCondori,yes,\n"
    expect refused("replies 2026 -", changed).contains("--correct")
    expect papa("slips Huaman") == "Nothing to bring or take home."
    expect papa("replies 2026 - --correct", changed)
      == "Recorded 2 replies for the fair after the 2026 harvest."
    expect papa("slips huaman") == """
      Huaman (Lares), for the fair after the 2026 harvest
        Bring 6 Maki: 6 for Ccori (Ocongate)
        Bring 20 Puka: 10 for Mamani (Pisac), 10 for Condori (Pisac)
        Take home 10 Runtu from Condori (Pisac)
          Results at 3800-3999 m: none yet
          Tip from Condori (3300 m, 2026): Store it dry.
      """
    expect refused("replies 2025 -", "family,coming,room\nCondori,no,\n").contains("latest harvest")
  })
}

test "a slip has a line for each name to bring, and nothing that's private" with scenarios {
  with_families(() => {
    harvest(2022, """
      Quispe,Puka,12,11,good,Plant early.
      Quispe,Wila,100,10,,
      Huaman,Sunqu,30,private,frost,Our secret.
      Mamani,Ruki,0,,,
      Yupanqui,Ruki,0,,,
      """)
    _ = papa("join Puka Sunqu --by Quispe --by Huaman")
    _ = papa("join Wila Sunqu --by Quispe --by Huaman")
    expect papa("slips") == """
      Quispe (Lares), for the fair after the 2022 harvest
        Bring 10 Wila: 10 for Mamani (Pisac)
        Bring 6 Puka: 6 for Yupanqui (Ocongate)

      Yupanqui (Ocongate), for the fair after the 2022 harvest
        Take home 6 Puka from Quispe (Lares)
          Results at 4000-4199 m: none yet
          Tip from Quispe (3900 m, 2022): Plant early.

      Mamani (Pisac), for the fair after the 2022 harvest
        Take home 10 Wila from Quispe (Lares)
          Results at 3800-3999 m: 1 good
          Tip from Quispe (3900 m, 2022): Plant early.
      """
  })
}

test "slips need a harvest and a known family, and say when there are none" with scenarios {
  with_families(() => {
    for command in ["slips", "slips Quispe", "slips Apaza"] {
      expect refused(command) == refused("fair")
    }

    harvest(2022, "Quispe,Puka,40,10,,")
    expect papa("slips") == "Nothing to bring or take home."
    expect refused("slips Apaza") == `no family is called "Apaza"`
  })
}

test "a family's replies are forgotten with it" with scenarios {
  with_families(() => {
    harvest(2021, "Quispe,Puka,40,10,,")
    before = read_file("potatoes.json")
    _ = papa("families -", "family,valley,altitude\nKispe,Lares,3900")
    replies(2021, "Kispe,no,")
    harvest(2022, "Quispe,Puka,40,10,,")
    replies(2022, "Kispe,yes,1")
    expect papa("forget family Kispe") == "Forgot Kispe."
    _ = papa("forget harvest 2022 Quispe Puka")
    expect read_file("potatoes.json") == before
  })
}

test "a misspelled name or family can be forgotten without a trace" with scenarios {
  with_families(() => {
    harvest(2022, "Quispe,Puka,60,,,")
    before = read_file("potatoes.json")
    _ = papa("families -", "family,valley,altitude\nKispe,Lares,3900")
    harvest(2022, "Kispe,Puca,5,,,")
    expect refused("forget family Kispe") == "Kispe has records, so it has to stay"
    expect refused("forget harvest 2021 Kispe Puca") == "Kispe's Puca isn't recorded for 2021"
    expect papa("forget harvest 2022 kispe puca") == "Forgot Kispe's 5 Puca of 2022."
    expect papa("forget family kispe") == "Forgot Kispe."
    expect read_file("potatoes.json") == before
  })
}

test "forgetting a name's last row neither loses the variety nor ends its privacy" with scenarios {
  with_families(() => {
    harvest(2022, "Mamani,Ruki,60,,,\nQuispe,Puka,60,private,,")
    _ = papa("forget harvest 2022 Quispe Puka")
    expect not papa("status --all").contains("Puka")
    expect refused("variety Puka") == "nothing is recorded about Puka"
    harvest(2022, "Quispe,Puka,60,20,,")
    expect not papa("fair").contains("Puka")
  })
}

test "a damaged book is never written over" with scenarios {
  with_families(() => {
    write_file("potatoes.json", each("", "\{}", `{"families":{"Quispe"`))
    expect refused("families -", families).starts_with("the book can't be read")
  })
}

test "a book that was wrongly edited by hand is refused" with scenarios {
  with_families(() => {
    harvest(2022, "Quispe,Puka,50,10,,\nHuaman,Puka,9,private,,")
    saved = read_file("potatoes.json") else panic("it was just saved")
    row = `{"year":2022,"family":"Quispe","tubers":50,"offered":10,"altitude":3900}`
    write_file("potatoes.json", saved.replace(row, "{row},{row}"))
    expect refused("fair") == "the book can't be read: Quispe's Puka of 2022 is there twice"

    write_file("potatoes.json", saved.replace(`["Huaman"]`, `["Waman"]`))
    expect refused("fair") == "the book can't be read: Puka is private to Waman, who isn't a member"

    write_file("potatoes.json", saved)
    replies(2022, "Huaman,no,")
    replied = read_file("potatoes.json") else panic("it was just saved")
    reply = `[2022,{"is_coming":false}]`
    for slip in [`"Waman":[` + reply, `"Huaman":[[2022,{"is_coming":true}],` + reply] {
      write_file("potatoes.json", replied.replace(`"Huaman":[` + reply, slip))
      expect refused("fair").starts_with("the book can't be read")
    }
  })
}

test "--book chooses another file" with scenarios {
  with_families(() => {
    expect papa("--book other.json families -", "family,valley,altitude\nCcori,Lares,3600")
      == "Recorded 1 family. The book now has:\n  Lares: 1 family"
  })
}

test "a missing file or a wrong command exits with 2" with scenarios {
  with_families(() => {
    expect run_command("families x")
      == CommandResult { exit_code: 2, stderr: "papa: \"x\": no such file or folder\n" }
    expect run_command("plant").exit_code == 2
  })
}

test "a reader that goes away ends the tool with 141" with scenarios {
  with_families(() => {
    write_file("families.csv", families)
    process = start_command("families families.csv")
    process.close_output()
    expect process.wait_for_exit(1m) == 141
  })
}

// One use of each command that writes.
table Change     | arguments: Str                           | input: Str {
  new_family     | "families -"                             | "family,valley,altitude\nCcori,Lares,3600"
  moved          | "families - --correct"                   | "family,valley,altitude\nQuispe,Pisac,3600"
  harvest        | "harvest 2022 -"                         | "family,variety,tubers,offered,fared\nQuispe,Puka,40,10,good"
  gifts          | "gifts 2021 -"                           | "{gift_columns}\nQuispe,Mamani,Puka,5"
  replies        | "replies 2021 -"                         | "family,coming,room\nCondori,no,\nMamani,yes,1"
  join           | "join Puka Yana --by Quispe --by Huaman" | ""
  split          | "split Puka Wila"                        | ""
  private        | "private Quispe Puka"                    | ""
  share          | "share Huaman Yana"                      | ""
  forget_harvest | "forget harvest 2021 Huaman Yana"        | ""
  forget_family  | "forget family Condori"                  | ""
}

// Runs a test's commands on a book in which each of those changes can be made.
fn with_records(scene: fn()) {
  with_families(() => {
    harvest(2021, "Quispe,Puka,40,10,,\nMamani,Wila,9,,,\nHuaman,Yana,9,private,,")
    _ = papa("join Puka Wila --by Quispe --by Mamani")
    scene()
  })
}

test "two commands at once act as if one ran after the other" (first: Change, second: Change)
    with scenarios {
  with_records(
    () => check_concurrent(
      first.arguments,
      second.arguments,
      first_input: first.input,
      second_input: second.input,
    )
  )
}

test "whatever fails, the book is the old one or the new one" with scenarios {
  change = each(Change.all)
  with_records(() => check_all_or_nothing(change.arguments, input: change.input))
}
