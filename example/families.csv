family,valley,altitude
Quispe,Lares,3900
Huamán,Lares,3800
Mamani,Pisac,3850
Condori,Pisac,3300
Ccori,Ocongate,3950
Yupanqui,Ocongate,4100
