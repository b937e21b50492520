// Recording the families.
import server/scenarios { read_file, write_file }
import ./helpers { harvest, papa, refused, with_families }

test "families are added and updated, however a spreadsheet saved them" with scenarios {
  with_families(() => {
    sheet =
      "\u{feff}Valley; Family ;Altitude;\r\nPISAC;quispe;3700;\r\n;;;\r\nlares;Ccori;3600;\r\n"
    expect papa("families - --correct", sheet) == """
      Recorded 2 families. The book now has:
        Pisac: 3 families
        Lares: 2 families
        Ocongate: 1 family
      """
  })
}

test "a family moves only with --correct" with scenarios {
  with_families(() => {
    start = "family,valley,altitude\nMamani,pisac,3850\nCcori,Lares,3000\n"
    for home in ["Ocongate,4000", "Ocongate,3900", "Lares,3901", "Láres,3900"] {
      expect refused("families -", "{start}quispe,{home}")
        == "row 4: Quispe is already recorded in Lares, at 3900 m. To change that, add --correct"
    }

    expect papa("families -", "{start}quispe, LARES ,3900").starts_with("Recorded 3 families.")
    expect papa("families - --correct", "{start}Quispe,Ocongate,4000") == """
      Recorded 3 families. The book now has:
        Ocongate: 2 families
        Lares: 2 families
        Pisac: 2 families
      """
  })
}

test "either of an older book's two spellings of a valley is no move" with scenarios {
  with_families(() => {
    saved = read_file("potatoes.json") else panic("it was just saved")
    twins = saved.replace(`"Lares","altitude":3800`, "\"Lares\u{200b}\",\"altitude\":3800")
    write_file("potatoes.json", twins)
    sheet = "family,valley,altitude\nHuaman,{each("Lares", "lares")},3800"
    expect papa("families -", sheet).contains("Lares: 1 family")
    expect read_file("potatoes.json") == twins

    _ = papa("families - --correct", sheet)
    expect read_file("potatoes.json") == saved
  })
}

test "a sheet with a mistake is refused whole" with scenarios {
  with_families(() => {
    start = "family,valley,altitude\nCcori,Lares,3600\n"
    expect refused("families -", "{start}CCORI,Pisac,3500") == "row 3: Ccori is listed twice"
    expect refused("families -", "{start}Apaza, ,3500") == "row 3: valley is blank"
    expect refused("families -", "{start}Apaza,\u{200b},3500") == "row 3: valley is blank"
    expect refused("families -", "{start}Apaza,Pisac,3.500")
      == `row 3: altitude must be a whole number from 0 to 7000, not "3.500"`
    expect refused("families -", "{start}Apaza,Pisac")
      == "a row has a different number of cells than the header, on line 3"
    expect refused("families -", "") == `the sheet has no "family" column`
    expect refused("families -", "family,valley,altitude,private")
      == `the sheet has an unknown column, "private"`
    expect refused("families -", "family,valley,altitude,\nApaza,Pisac,3,500")
      == `row 2: "500" is in a column with no heading`
    expect refused("families -", [0xf1]) == `the sheet isn't UTF-8. Save it as "CSV UTF-8"`
  })
}

test "a character that can't be seen doesn't make a second valley" with scenarios {
  with_families(() => {
    _ = papa("families -", "family,valley,altitude\nHuaman,Lares\u{200b},3800")
    harvest(2022, "Quispe,Puka,40,,,\nHuaman,Puka,40,,,")
    expect papa("status").contains("known only in Lares")
  })
}
