// Builds records for the tests.
import ./book { Gift, Harvest, Home, Records, Tubers, Year }
import ./variety { Variety }

pub fn homes() -> Map<Text, Home> {
  Map.of_pairs([
    ("Quispe", Home { valley: "Lares", altitude: 3900 }),
    ("Huaman", Home { valley: "Lares", altitude: 3800 }),
    ("Mamani", Home { valley: "Pisac", altitude: 3850 }),
    ("Condori", Home { valley: "Pisac", altitude: 3300 }),
    ("Yupanqui", Home { valley: "Ocongate", altitude: 4100 }),
  ])
}

pub fn grew(year: Year, family: Str, tubers: Tubers, offered: Tubers = 0) -> Harvest {
  altitude = homes()[family].altitude
  Harvest { year, family, tubers, offered, altitude, fared: none, tip: none }
}

pub fn gave(year: Year, giver: Str, receiver: Str, tubers: Tubers) -> Gift {
  Gift { year, giver, receiver, tubers }
}

// A variety that has just the one name.
pub fn puka(records: Records) -> Variety {
  Variety { names: ["Puka"], records, by_name: Map.of_pairs([("Puka", records)]) }
}
