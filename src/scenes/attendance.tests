// How the replies change the fair.
import server/scenarios
import ./helpers { gifts, harvest, papa, replies, reply_columns, suggested, with_families }

test "a family that isn't coming neither gives nor receives, though `gifts` lets it"
    with scenarios {
  with_families(() => {
    harvest(2022, "Quispe,Puka,60,14,,\nHuaman,Puka,80,30,,\nMamani,Ruki,0,,,\nCondori,Ruki,0,,,")
    expect suggested() == ["Huaman,Mamani,Puka,10", "Huaman,Condori,Puka,10"]

    // Yupanqui is coming, but didn't report.
    replies(2022, "Huaman,no,\nMamani,no,5\nYupanqui,yes,\nQuispe,yes,0")
    expect suggested() == ["Quispe,Condori,Puka,10"]
    gifts(2022, "Huaman,Mamani,Puka,5\nHuaman,Quispe,Ruki,5")
  })
}

test "scarce room goes to two varieties before one gets a second gift" with scenarios {
  with_families(() => {
    harvest(2022, "Quispe,Puka,40,20,,\nQuispe,Wila,50,20,,\nMamani,Ruki,0,,,\nCondori,Ruki,0,,,")
    replies(2022, "Mamani,yes,1\nCondori,yes,1")
    expect suggested() == ["Quispe,Mamani,Puka,10", "Quispe,Condori,Wila,10"]
  })
}

test "each new variety that a family has been given takes one place of its room" with scenarios {
  // What Mamani reported in 2022, and how many places the gifts of Wila and Yana then take.
  (row, places) = each(("Ruki,0", 1), ("Wila,0", 1), ("Wila,3", 0), ("Sani,3", 0))
  with_families(() => {
    harvest(
      2021,
      "Mamani,Wila,9,,,\nQuispe,Wila,90,,,\nHuaman,Yana,90,,,\nCondori,Sani,9,,,\nQuispe,Maki,9,,,",
    )
    gifts(2021, "Quispe,Mamani,Maki,2")
    harvest(2022, "Quispe,Puka,40,10,,\nMamani,{row},,,")
    _ = papa("join Wila Yana --by Quispe --by Huaman")
    _ = papa("join Wila Sani --by Quispe --by Condori")
    gifts(2022, "Quispe,Mamani,Wila,5\nHuaman,Mamani,Yana,5")
    replies(2022, "Mamani,yes,{places}")
    expect suggested() == []
    _ = papa("replies 2022 - --correct", "{reply_columns}\nMamani,yes,{places + 1}")
    expect suggested() == ["Quispe,Mamani,Puka,10"]
  })
}

test "replies count only while their harvest is the latest" with scenarios {
  with_families(() => {
    rows = "Quispe,Puka,40,10,,\nMamani,Ruki,0,,,"
    harvest(2021, rows)
    replies(2021, "Quispe,no,\nMamani,yes,0")
    harvest(2022, rows)
    expect suggested() == ["Quispe,Mamani,Puka,10"]

    replies(2022, "Quispe,yes,\nMamani,yes,")
    _ = papa("forget harvest 2022 Quispe Puka")
    _ = papa("forget harvest 2022 Mamani Ruki")
    expect suggested() == []
  })
}

test "the list ends with the seed that only absent families can spare" with scenarios {
  with_families(() => {
    harvest(2022, """
      Quispe,Maki,20,5,,
      Quispe,Sani,10,5,,
      Huaman,Sani,10,5,,
      Condori,Ruki,1,1,,
      Huaman,Yana,12,5,,
      Mamani,Yana,12,5,,
      Quispe,Wila,9,4,,
      Mamani,Sunqu,8,4,,
      Huaman,Wila,6,3,,
      Quispe,Puka,25,10,,
      """)
    _ = papa("join Maki Sani --by Quispe --by Huaman")
    _ = papa("join Wila Sunqu --by Quispe --by Mamani")
    _ = papa("private Mamani Sunqu")
    _ = papa("private Huaman Wila")
    gifts(2022, "Quispe,Mamani,Puka,1\nQuispe,Condori,Puka,1")
    replies(2022, "Quispe,no,\nHuaman,no,\nCondori,no,\nMamani,yes,0")

    // Nobody can spare Ruki, Mamani could bring Yana, and Puka has had its two gifts.
    expect papa("fair") == """
      Seed fair after the 2022 harvest: 0 gifts suggested.

      At risk, with no gift to suggest:
        Ruki: Condori (Pisac)
        Yana: Huaman (Lares), Mamani (Pisac)
        Puka: Quispe (Lares), Condori (Pisac), Mamani (Pisac)

      Only families that aren't coming can spare:
        Wila: Quispe
        Maki = Sani: Huaman, Quispe
      """
  })
}
