village,sacks,cooperative
Wiawso,300,
Asawinso,180,
Boako,150,Nkabom
Punikrom,90,Nkabom
Dwinase,260,Adom
Anyinabrim,220,Adom
Bekwai,340,
Surano,110,
Juaboso,420,
Bodi,330,
