// Recording a harvest.
import server/scenarios { read_file }
import ./helpers {
  gift_columns, harvest, harvest_columns, line_break, papa, refused, with_families,
}

table BadHarvest | row: Str             | reason: Str {
  stranger       | "Apaza,Puka,5,,,"    | `no family is called "Apaza"`
  twice          | "Quispe,puka,5,,,"   | "Quispe's Puka is listed twice"
  generous       | "Mamani,Puka,5,6,,"  | "Mamani offers 6 tubers, but has only 5"
  uncounted      | "Mamani,Puka,,,,"    | `tubers must be a whole number from 0 to 1000000000, not ""`
  negative       | "Mamani,Puka,5,-1,," | `offered must be a whole number from 0 to 1000000000, not "-1"`
}

test "a harvest sheet points out the names that are new" with scenarios {
  with_families(() => {
    harvest(2021, "Quispe,Puka,40,,,")
    expect papa("harvest 2022 -", "{harvest_columns}\nquispe,PUKA,9,,Good,\nMamani,Puca,5,1,,")
      == "Recorded 2 rows for 2022.\nNew names (check the spelling): Puca"
  })
}

test "a recorded harvest changes only with --correct" with scenarios {
  with_families(() => {
    harvest(2022, "Quispe,Puka,40,,,")
    before = read_file("potatoes.json")
    harvest(2022, "Quispe,Puka,40,,,")
    expect read_file("potatoes.json") == before

    sheet = "{harvest_columns}\nQuispe,Puka,45,,,"
    expect refused("harvest 2022 -", sheet)
      == "row 2: Quispe's Puka is already recorded for 2022. To change it, add --correct"
    expect papa("harvest 2022 - --correct", sheet) == "Recorded 1 row for 2022."
    expect read_file("potatoes.json") == before?.replace(":40,", ":45,")
  })
}

test "a harvest keeps its altitude when the family moves" with scenarios {
  with_families(() => {
    harvest(2021, "Quispe,Puka,40,,good,")
    _ = papa("families - --correct", "family,valley,altitude\nQuispe,Pisac,3000")
    harvest(2021, "Quispe,Puka,40,,good,\nHuaman,Puka,9,,,")
    _ = papa("harvest 2021 - --correct", "{harvest_columns}\nQuispe,Puka,45,,good,")
    harvest(2022, "Quispe,Puka,50,,pests,")
    expect papa("variety Puka").ends_with("3000-3199 m: 1 pests\n  3800-3999 m: 1 good")

    _ = papa("harvest 2021 - --correct", "{harvest_columns},altitude\nQuispe,Puka,45,,good,,4000")
    expect papa("variety Puka").ends_with("3000-3199 m: 1 pests\n  4000-4199 m: 1 good")
  })
}

test "a sheet with no tip column leaves the recorded tips alone" with scenarios {
  with_families(() => {
    harvest(2022, "Quispe,Puka,40,,,Plant early.")
    columns = "family,variety,tubers,offered,fared"
    _ = papa("harvest 2022 - --correct", "{columns}\nQuispe,Puka,45,,")
    expect papa("variety Puka").ends_with("Quispe (3900 m, 2022): Plant early.")
    _ = papa("harvest 2022 -", "{columns}\nQuispe,Puka,45,,")

    _ = papa("harvest 2022 - --correct", "{harvest_columns}\nQuispe,Puka,45,,,")
    expect not papa("variety Puka").contains("Plant early.")
  })
}

test "a harvest with a mistake is refused whole" with scenarios {
  with_families(() => {
    start = "{harvest_columns}\nQuispe,Puka,40,,,\n"
    for bad in BadHarvest.all {
      expect refused("harvest 2022 -", "{start}{bad.row}") == "row 3: {bad.reason}"
    }

    expect refused("harvest 2022 -", "{start}Mamani,Puka,5,,so-so,")
      .starts_with("row 3: fared must be blank or one of good, fair, poor, frost")
    expect refused("harvest 2962 -", start) == "2962 hasn't begun yet"
  })
}

test "a stray quote can't make the rows after it part of a tip" with scenarios {
  with_families(() => {
    sheet = """
      {harvest_columns}
      Quispe,Puka,40,10,good,"Hill it twice
      Mamani,Wila,40,private,good,Secret spot
      Condori,Yana,20,5,,Plant 4"
      """
    expect refused("harvest 2026 -", sheet) == "row 2: {line_break}"
  })
}

test "every kind of sheet is refused for a line break, but not for other quotes" with scenarios {
  with_families(() => {
    harvest(2022, "Quispe,Puka,40,10,,\"Plant 4\"\" deep, and hill it.\"")
    expect refused("families -", "family;valley;altitude\r\n\r\nCcori;\"Upper\nLares\";3600")
      == "row 3: {line_break}"
    expect refused("families -", "family\t\"valley\taltitude\nCcori\tLares\t3600")
      == "row 1: {line_break}"
    expect refused("gifts 2022 -", "{gift_columns}\nQuispe,Mamani,\"Puka\n\",5")
      == "row 2: {line_break}"
    expect refused("harvest 2022 -", "{harvest_columns}\nHuaman,Puka,9,,,Plant 4\"")
      .starts_with("an unquoted cell contains a quote, on line 2")
  })
}
