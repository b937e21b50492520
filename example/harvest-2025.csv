family,variety,tubers,offered,fared,tip
Quispe,Puka Mama,120,30,good,Plant after the first rains and hill it twice.
Huamán,Puka Mama,60,,good,
Huamán,Yana Imilla,90,,good,
Mamani,Ch'iyar Imilla,80,,fair,
Condori,Q'ello Runtu,150,20,good,Store the seed with muña to keep moths away.
Ccori,Ruk'i,25,,fair,
Yupanqui,Suytu,40,,good,
