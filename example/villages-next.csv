village,sacks,cooperative
Wiawso,210,
Asawinso,180,
Boako,150,Nkabom
Punikrom,90,Nkabom
Dwinase,180,Adom
Anyinabrim,150,Adom
Bekwai,600,
Surano,140,
Juaboso,420,
Bodi,330,
