from,to
Wiawso,Asawinso
Wiawso,Dwinase
Dwinase,Anyinabrim
Asawinso,Boako
Boako,Punikrom
Asawinso,Surano
Surano,Bekwai
Wiawso,Bodi
Bodi,Juaboso
