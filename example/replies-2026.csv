family,coming,room
Quispe,yes,
Mamani,yes,2
Ccori,yes,1
Yupanqui,no,
