WORKLOAD GAP
Old plan: 750 sacks
New plan: 120 sacks

EXPECTED SACKS
Officer      Depot    Old plan  New plan
Ama Owusu    Wiawso       1200       780
Kofi Mensah  Bekwai        450       870
Yaw Boateng  Juaboso       750       750

CHANGED ASSIGNMENTS
Village   Sacks  Old officer  New officer
Asawinso    180  Ama Owusu    Kofi Mensah
Boako       150  Ama Owusu    Kofi Mensah
Punikrom     90  Ama Owusu    Kofi Mensah

NEW TERRITORIES
Officer      Village     Sacks  Cooperative
Ama Owusu    Wiawso        300
Ama Owusu    Dwinase       260  Adom
Ama Owusu    Anyinabrim    220  Adom
Kofi Mensah  Asawinso      180
Kofi Mensah  Boako         150  Nkabom
Kofi Mensah  Punikrom       90  Nkabom
Kofi Mensah  Bekwai        340
Kofi Mensah  Surano        110
Yaw Boateng  Juaboso       420
Yaw Boateng  Bodi          330
