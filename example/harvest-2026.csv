family,variety,tubers,offered,fared,tip
Quispe,Puka Mama,110,14,good,
Huamán,Puka Mama,55,,fair,
Huamán,Yana Imilla,95,10,good,
Huamán,Puma Maki,18,private,good,
Mamani,Ch'iyar Imilla,85,,good,
Condori,Q'ello Runtu,70,10,pests,
Ccori,Ruk'i,0,,hail,
