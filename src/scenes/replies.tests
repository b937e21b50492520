// Recording replies. What they do to the fair is in attendance.tests.
import server/scenarios { read_file }
import ./helpers { harvest, line_break, papa, refused, replies, reply_columns, with_families }

test "replies are counted, and the families that reported and haven't replied are named"
    with scenarios {
  with_families(() => {
    harvest(2021, "Condori,Puka,9,,,\nQuispe,Puka,9,,,")
    replies(2021, "Quispe,no,")
    harvest(2022, "Quispe,Puka,40,10,,\nMamani,Ruki,0,,,\nHuaman,Ruki,5,,,")
    reports = (papa("status --all"), papa("variety Puka"))
    expect papa("replies 2022 -", "\u{feff}Room;Family;Coming\r\n0; yupanqui ;YES\r\n;;\r\n") == """
      Recorded 1 reply for the fair after the 2022 harvest.
      No reply yet: Huaman, Mamani, Quispe
      """
    expect papa("replies 2022 -", "{reply_columns}\nQuispe,No,\nMamani,yes,\nHuaman,yes,5000000000")
      == "Recorded 3 replies for the fair after the 2022 harvest."
    expect (papa("status --all"), papa("variety Puka")) == reports
  })
}

test "a sheet of replies with a mistake is refused whole" with scenarios {
  with_families(() => {
    harvest(2022, "Quispe,Puka,40,10,,")
    start = "{reply_columns}\nQuispe,no,\n"
    expect refused("replies 2022 -", "{start}Apaza,yes,") == `row 3: no family is called "Apaza"`
    expect refused("replies 2022 - --correct", "{start}QUISPE,no,")
      == "row 3: Quispe is listed twice"
    for coming in ["", "maybe", "y"] {
      expect refused("replies 2022 -", "{start}Mamani,{coming},1")
        == "row 3: coming must be yes or no, not \"{coming}\""
    }

    for room in ["-1", "1.5", "two"] {
      expect refused("replies 2022 -", "{start}Mamani,no,{room}")
        == "row 3: room must be blank or a whole number from 0, not \"{room}\""
    }

    expect refused("replies 2022 -", "{start}Mamani,\"yes\n\",1") == "row 3: {line_break}"
    expect refused("replies 2022 -", "family,coming\nQuispe,no") == `the sheet has no "room" column`
  })
}

test "a recorded reply changes only with --correct" with scenarios {
  changed = "{reply_columns}\nQuispe,{each("no,0", "yes,1", "yes,")}"
  with_families(() => {
    harvest(2022, "Quispe,Puka,40,10,,")
    replies(2022, "Quispe,yes,0\nMamani,no,")
    before = read_file("potatoes.json")
    replies(2022, "quispe,Yes,0")
    expect read_file("potatoes.json") == before

    expect refused("replies 2022 -", changed)
      == "row 2: Quispe's reply is already recorded for 2022. To change it, add --correct"
    _ = papa("replies 2022 - --correct", changed)
    _ = papa("replies 2022 -", changed)
  })
}

test "replies are only for the latest harvest" with scenarios {
  with_families(() => {
    sheet = "{reply_columns}\nQuispe,no,"
    expect refused("replies 2022 -", sheet)
      == "replies are for the latest harvest, and no harvest is recorded yet"
    harvest(2021, "Quispe,Puka,40,10,,")
    harvest(2022, "Quispe,Puka,40,10,,")
    for year in [22, 2021, 2023, 9999] {
      expect refused("replies {year} - --correct", sheet)
        == "replies are for the latest harvest, which is 2022"
    }
  })
}
