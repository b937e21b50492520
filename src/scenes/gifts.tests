// Recording gifts.
import server/scenarios { read_file, write_file }
import ./helpers { gift_columns, gifts, harvest, papa, refused, with_families }

fn no_harvest(year: Int) -> Text {
  "no {year} harvest is recorded. Give the year that the tubers were harvested"
}

test "a gift counts once, and a correction can take it back" with scenarios {
  with_families(() => {
    harvest(2022, "Quispe,Puka,40,10,,")
    gifts(2022, "Quispe,Mamani,puka,10\nQuispe,Yupanqui,Puka,0")
    gifts(2022, "Quispe,Mamani,Puka,10")
    expect papa("status --all").contains("Puka         40         2        0        2  secure")

    sheet = "{gift_columns}\nQuispe,Mamani,Puka,0"
    expect refused("gifts 2022 -", sheet)
      == "row 2: Quispe's gift of Puka to Mamani is already recorded as 10. To change it, add --correct"
    expect papa("gifts 2022 - --correct", sheet) == "Recorded 0 gifts from the 2022 harvest."
    expect papa("status").contains("known only in Lares")
  })
}

test "a gift can't be given again, changed or taken back under its other name" with scenarios {
  command = each("gifts 2026 -", "gifts 2026 - --correct")
  with_families(() => {
    harvest(2026, "Quispe,Yana,40,20,,\nHuaman,Puka,6,,,")
    _ = papa("join Yana Puka --by Quispe --by Huaman")
    gifts(2026, "Quispe,Mamani,Yana,10")
    for tubers in [0, 6, 10] {
      expect refused(command, "{gift_columns}\nQuispe,Mamani,Puka,{tubers}")
        == "row 2: Quispe's gift of Puka to Mamani is recorded under Yana, so use that name"
    }

    expect refused(command, "{gift_columns}\nQuispe,Yupanqui,Yana,4\nQuispe,Yupanqui,Puka,4")
      == "row 3: Quispe's gift of Puka to Yupanqui is recorded under Yana, so use that name"

    // One sheet can move a gift to the other name, if it takes it back first.
    _ = papa("gifts 2026 - --correct", "{gift_columns}\nQuispe,Mamani,Yana,0\nQuispe,Mamani,Puka,6")
    expect papa("variety Yana").ends_with("Gifts\n  2026: Quispe gave Mamani 6 tubers")
  })
}

test "gifts that were recorded under both names can each be lowered or taken back" with scenarios {
  with_families(() => {
    harvest(2026, "Quispe,Yana,40,20,,\nHuaman,Puka,6,,,")
    gifts(2026, "Quispe,Mamani,Yana,10\nQuispe,Mamani,Puka,6")
    _ = papa("join Yana Puka --by Quispe --by Huaman")
    _ = papa("gifts 2026 - --correct", "{gift_columns}\nQuispe,Mamani,Yana,9\nQuispe,Mamani,Puka,5")
    _ = papa("gifts 2026 - --correct", "{gift_columns}\nQuispe,Mamani,Yana,0\nQuispe,Mamani,Puka,0")
    expect not papa("variety Yana").contains("Gifts")
  })
}

test "a family can't give more than it counted and was given" with scenarios {
  command = each("gifts 2026 -", "gifts 2026 - --correct")
  with_families(() => {
    harvest(2026, "Quispe,Yana,12,5,,\nHuaman,Yana,4,,,\nMamani,Puka,50,,,")
    limit =
      "but the most that it can give from the 2026 harvest is 12: what it counted, and was given"
    expect refused(command, "{gift_columns}\nQuispe,Mamani,Yana,50")
      == "Quispe's gifts of Yana come to 50, {limit}"
    expect refused(command, "{gift_columns}\nQuispe,Mamani,Yana,8\nQuispe,Yupanqui,Yana,5")
      == "Quispe's gifts of Yana come to 13, {limit}"

    // Huaman passes on what a later row gives it, Quispe exceeds its offer, and Yupanqui has no
    // row.
    rows =
      "Huaman,Mamani,Yana,7\nQuispe,Huaman,Yana,3\nQuispe,Mamani,Yana,9\nYupanqui,Mamani,Yana,50"
    expect papa(command, "{gift_columns}\n{rows}") == "Recorded 4 gifts from the 2026 harvest."
    expect refused(command, "{gift_columns}\nHuaman,Condori,Yana,1").starts_with(
      "Huaman's gifts of Yana come to 8, but the most that it can give from the 2026 harvest is 7:"
    )
  })
}

test "a giver's joined names count together" with scenarios {
  with_families(() => {
    harvest(2026, "Quispe,Yana,12,,,\nQuispe,Puka,3,,,\nHuaman,Puka,0,,,\nMamani,Puka,50,,,")
    _ = papa("join Yana Puka --by Quispe --by Mamani")
    gifts(2026, "Quispe,Mamani,Puka,15")
    expect refused("gifts 2026 -", "{gift_columns}\nQuispe,Condori,Yana,1").starts_with(
      "Quispe's gifts of Yana = Puka come to 16, but the most that it can give from the 2026 harvest is 15:"
    )
    expect refused("gifts 2026 -", "{gift_columns}\nHuaman,Condori,Yana,1")
      .contains("harvest is 0:")
  })
}

test "a book with too large a gift opens, and the gift can be lowered or taken back"
    with scenarios {
  with_families(() => {
    harvest(2026, "Quispe,Yana,12,5,,\nMamani,Yana,0,,,")
    saved = read_file("potatoes.json") else panic("it was just saved")
    gift = `{"year":2026,"giver":"Quispe","receiver":"Mamani","tubers":50}`
    write_file("potatoes.json", saved.replace(`"gifts":[]`, "\"gifts\":[{gift}]"))
    gifts(2026, "Quispe,Mamani,Yana,50\nMamani,Condori,Yana,45")

    // Mamani is left having given more than it got, but this sheet doesn't raise its gifts.
    row = "{gift_columns}\nQuispe,Mamani,Yana"
    _ = papa("gifts 2026 - --correct", "{row},40")
    expect refused("gifts 2026 - --correct", "{row},41")
      .starts_with("Quispe's gifts of Yana come to 41")
    _ = papa("gifts 2026 - --correct", "{row},0\nMamani,Condori,Yana,0")
    expect read_file("potatoes.json") == saved
  })
}

test "a sheet of gifts with a mistake is refused whole" with scenarios {
  with_families(() => {
    harvest(2021, "Quispe,Puka,40,10,,")
    start = "{gift_columns}\nQuispe,Mamani,Puka,5\n"
    expect refused("gifts 2021 -", "{start}Quispe,Apaza,Puka,5")
      == `row 3: no family is called "Apaza"`
    expect refused("gifts 2021 -", "{start}Quispe,Huaman,Puca,5")
      == `row 3: no variety is called "Puca"`
    expect refused("gifts 2021 -", "{start}Quispe,quispe,Puka,5")
      == "row 3: Quispe can't give to itself"
    expect refused("gifts 2021 -", "{start}Quispe,Mamani,Puka,2")
      == "row 3: Quispe's gift of Puka to Mamani is listed twice"
    expect refused("gifts 2022 -", start) == no_harvest(2022)
  })
}

test "a gift needs a harvest in its year, but a row of 0 doesn't" with scenarios {
  year = each(2016, 2025, 2027)
  with_families(() => {
    nothing = "{gift_columns}\nQuispe,Huaman,Puka,0"
    gift = "{gift_columns}\nQuispe,Mamani,Puka,10"
    expect refused("gifts {year} -", gift) == no_harvest(year)

    harvest(2024, "Quispe,Puka,40,10,good,")
    harvest(2026, "Quispe,Puka,40,10,good,")
    expect refused("gifts {year} -", gift) == no_harvest(year)
    expect refused("gifts {year} - --correct", "{nothing}\nQuispe,Mamani,Puka,1")
      == no_harvest(year)
    expect papa("gifts {year} -", nothing) == "Recorded 0 gifts from the {year} harvest."
  })
}

test "in a year with no harvest, only a row of 0 or a bad count is refused by its row"
    with scenarios {
  with_families(() => {
    harvest(2026, "Quispe,Puka,40,10,,")
    start = "{gift_columns}\nApaza,Mamani,Puca,5\n"
    expect refused("gifts 2025 -", start) == no_harvest(2025)
    expect refused("gifts 2025 -", "{start}Apaza,Mamani,Puka,0")
      == `row 3: no family is called "Apaza"`
    expect refused("gifts 2025 -", "{start}Apaza,Mamani,Puka,x").starts_with("row 3: tubers must")
    expect refused("gifts 2026 -", "{gift_columns}\nApaza,Mamani,Puka,x")
      == `row 2: no family is called "Apaza"`
  })
}

test "a book with misfiled gifts opens, and they can be taken back" with scenarios {
  with_families(() => {
    harvest(2026, "Quispe,Puka,40,10,,")
    saved = read_file("potatoes.json") else panic("it was just saved")
    gift = `{"year":2016,"giver":"Quispe","receiver":"Mamani","tubers":10}`
    write_file("potatoes.json", saved.replace(`"gifts":[]`, "\"gifts\":[{gift}]"))
    expect papa("variety Puka").ends_with("2016: Quispe gave Mamani 10 tubers")

    row = "{gift_columns}\nQuispe,Mamani,Puka"
    for tubers in [5, 10] {
      expect refused("gifts 2016 -", "{row},{tubers}") == no_harvest(2016)
    }

    expect refused("gifts 2016 -", "{row},0").ends_with("add --correct")
    expect papa("gifts 2016 - --correct", "{row},0") == "Recorded 0 gifts from the 2016 harvest."
    expect read_file("potatoes.json") == saved
  })
}

test "gifts from an earlier harvest are said not to count against the latest" with scenarios {
  with_families(() => {
    harvest(2025, "Huaman,Yana,0,,,")
    harvest(2026, "Quispe,Puka,40,10,good,")
    row = "{gift_columns}\nQuispe,Mamani,Puka"
    expect papa("gifts 2025 -", "{row},0") == "Recorded 0 gifts from the 2025 harvest."
    expect papa("gifts 2025 -", "{row},10") == """
      Recorded 1 gift from the 2025 harvest.
      The latest harvest is 2026, so these don't count against its offers.
      """
    expect papa("gifts 2026 -", "{row},10") == "Recorded 1 gift from the 2026 harvest."
  })
}
