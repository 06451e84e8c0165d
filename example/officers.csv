officer,depot
Ama Owusu,Wiawso
Kofi Mensah,Bekwai
Yaw Boateng,Juaboso
