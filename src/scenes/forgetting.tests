// Taking back a mistake.
import server/scenarios { read_file }
import ./helpers { harvest, papa, refused, replies, with_families }

test "a family's replies are forgotten with it" with scenarios {
  with_families(() => {
    harvest(2021, "Quispe,Puka,40,10,,")
    before = read_file("potatoes.json")
    _ = papa("families -", "family,valley,altitude\nKispe,Lares,3900")
    replies(2021, "Kispe,no,")
    harvest(2022, "Quispe,Puka,40,10,,")
    replies(2022, "Kispe,yes,1")
    expect papa("forget family Kispe") == "Forgot Kispe."
    _ = papa("forget harvest 2022 Quispe Puka")
    expect read_file("potatoes.json") == before
  })
}

test "a misspelled name or family can be forgotten without a trace" with scenarios {
  with_families(() => {
    harvest(2022, "Quispe,Puka,60,,,")
    before = read_file("potatoes.json")
    _ = papa("families -", "family,valley,altitude\nKispe,Lares,3900")
    harvest(2022, "Kispe,Puca,5,,,")
    expect refused("forget family Kispe") == "Kispe has records, so it has to stay"
    expect refused("forget harvest 2021 Kispe Puca") == "Kispe's Puca isn't recorded for 2021"
    expect papa("forget harvest 2022 kispe puca") == "Forgot Kispe's 5 Puca of 2022."
    expect papa("forget family kispe") == "Forgot Kispe."
    expect read_file("potatoes.json") == before
  })
}

test "forgetting a name's last row neither loses the variety nor ends its privacy" with scenarios {
  with_families(() => {
    harvest(2022, "Mamani,Ruki,60,,,\nQuispe,Puka,60,private,,")
    _ = papa("forget harvest 2022 Quispe Puka")
    expect not papa("status --all").contains("Puka")
    expect refused("variety Puka") == "nothing is recorded about Puka"
    harvest(2022, "Quispe,Puka,60,20,,")
    expect not papa("fair").contains("Puka")
  })
}
