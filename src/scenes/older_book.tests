// A book that an earlier version saved.
import server/scenarios { write_file }
import ./helpers { papa, reply_columns, with_busy_season }

// The records of with_busy_season, as they were saved before there were replies.
const older_book = """
  \{"families":\{
    "Quispe":\{"valley":"Lares","altitude":3900},
    "Huaman":\{"valley":"Lares","altitude":3800},
    "Mamani":\{"valley":"Pisac","altitude":3850},
    "Condori":\{"valley":"Pisac","altitude":3300},
    "Ccori":\{"valley":"Ocongate","altitude":3950},
    "Yupanqui":\{"valley":"Ocongate","altitude":4100}
  },"names":\{
    "Runtu":\{"private_to":["Yupanqui"],"harvests":[
      \{"year":2025,"family":"Condori","tubers":40,"offered":0,"altitude":3300,"fared":"good"},
      \{"year":2025,"family":"Yupanqui","tubers":10,"offered":0,"altitude":4100,"fared":"good",
        "tip":"Secret spot"},
      \{"year":2026,"family":"Condori","tubers":40,"offered":20,"altitude":3300,"fared":"fair",
        "tip":"Store it dry."},
      \{"year":2026,"family":"Yupanqui","tubers":0,"offered":0,"altitude":4100,"fared":"frost"}
    ],"gifts":[]},
    "Puka":\{"private_to":[],"harvests":[
      \{"year":2026,"family":"Quispe","tubers":60,"offered":14,"altitude":3900,"fared":"good",
        "tip":"Hill it twice."},
      \{"year":2026,"family":"Huaman","tubers":80,"offered":30,"altitude":3800,"fared":"fair"}
    ],"gifts":[]},
    "Maki":\{"private_to":[],"harvests":[
      \{"year":2026,"family":"Huaman","tubers":18,"offered":6,"altitude":3800,"fared":"good"}
    ],"gifts":[]},
    "Yana":\{"private_to":[],"harvests":[
      \{"year":2026,"family":"Mamani","tubers":20,"offered":0,"altitude":3850,"fared":"good"}
    ],"gifts":[]},
    "Suytu":\{"private_to":[],"harvests":[
      \{"year":2026,"family":"Mamani","tubers":40,"offered":10,"altitude":3850,"fared":"good"},
      \{"year":2026,"family":"Ccori","tubers":100,"offered":0,"altitude":3950,"fared":"good"},
      \{"year":2026,"family":"Yupanqui","tubers":50,"offered":10,"altitude":4100,"fared":"good"}
    ],"gifts":[
      \{"year":2026,"giver":"Mamani","receiver":"Quispe","tubers":5},
      \{"year":2026,"giver":"Yupanqui","receiver":"Ccori","tubers":5}
    ]}
  },"joins":[]}
  """

// Takes replies, corrects one, and returns all that's printed along the way.
fn run_a_fair() -> List<Text> {
  rows = "Huaman,no,\nQuispe,yes,1\nMamani,yes,1\nCcori,yes,1\nYupanqui,yes,0"
  [
    papa("status --all"),
    papa("variety Runtu"),
    papa("fair"),
    papa("replies 2026 -", "{reply_columns}\n{rows}"),
    papa("fair"),
    papa("slips"),
    papa("replies 2026 - --correct", "{reply_columns}\nHuaman,yes,1\nCondori,yes,"),
    papa("slips"),
  ]
}

test "a book from before replies opens, and does just what a new one does" with scenarios {
  with_busy_season(() => {
    expected = run_a_fair()
    write_file("potatoes.json", older_book)
    expect run_a_fair() == expected
  })
}
