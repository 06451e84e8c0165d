// The districts and reports that the tests of several options share.
import ../main { Sheets, ama_and_kofi }

pub const kofi_and_ama: Str = "Kofi Mensah,Bekwai\nAma Owusu,Wiawso"

pub const ama_kofi_and_yaw: Str = "Ama Owusu,Wiawso\nKofi Mensah,Bekwai\nYaw Boateng,Juaboso"

// Ama could hand over Dwinase, or Asawinso and the two villages behind it.
pub fn uneven_season() -> Sheets {
  Sheets {
    villages: "Wiawso,700,\nAsawinso,120,\nBoako,100,Nkabom\nPunikrom,80,Nkabom\nDwinase,90,\n"
      + "Surano,110,\nBekwai,340,",
    roads: "Wiawso,Asawinso\nAsawinso,Boako\nBoako,Punikrom\nAsawinso,Surano\nSurano,Bekwai\n"
      + "Wiawso,Dwinase\nDwinase,Bekwai",
    current: "Bekwai,Kofi Mensah\nSURANO,kofi mensah\nWiawso,Ama Owusu\nAsawinso,Ama Owusu\n"
      + "Boako,Ama Owusu\nPunikrom,Ama Owusu\nDwinase,Ama Owusu",
  }
}

pub const asawinso_report: Str = """
  WORKLOAD GAP
  Old plan: 640 sacks
  New plan: 40 sacks

  EXPECTED SACKS
  Officer      Depot   Old plan  New plan
  Ama Owusu    Wiawso      1090       790
  Kofi Mensah  Bekwai       450       750

  CHANGED ASSIGNMENTS
  Village   Sacks  Old officer  New officer
  Asawinso    120  Ama Owusu    Kofi Mensah
  Boako       100  Ama Owusu    Kofi Mensah
  Punikrom     80  Ama Owusu    Kofi Mensah

  NEW TERRITORIES
  Officer      Village   Sacks  Cooperative
  Ama Owusu    Wiawso      700
  Ama Owusu    Dwinase      90
  Kofi Mensah  Asawinso    120
  Kofi Mensah  Boako       100  Nkabom
  Kofi Mensah  Punikrom     80  Nkabom
  Kofi Mensah  Surano      110
  Kofi Mensah  Bekwai      340

  """

pub const dwinase_report: Str = """
  WORKLOAD GAP
  Old plan: 640 sacks
  New plan: 460 sacks

  EXPECTED SACKS
  Officer      Depot   Old plan  New plan
  Ama Owusu    Wiawso      1090      1000
  Kofi Mensah  Bekwai       450       540

  CHANGED ASSIGNMENTS
  Village  Sacks  Old officer  New officer
  Dwinase     90  Ama Owusu    Kofi Mensah

  NEW TERRITORIES
  Officer      Village   Sacks  Cooperative
  Ama Owusu    Wiawso      700
  Ama Owusu    Asawinso    120
  Ama Owusu    Boako       100  Nkabom
  Ama Owusu    Punikrom     80  Nkabom
  Kofi Mensah  Dwinase      90
  Kofi Mensah  Surano      110
  Kofi Mensah  Bekwai      340

  """

// Ama has Boako, and Kofi the rest of its cooperative.
pub fn split_season() -> Sheets {
  Sheets {
    villages: "Wiawso,200,\nBoako,150,Kuapa Adom\nPunikrom,90,Kuapa Adom\nSurano,50,Kuapa Adom\n"
      + "Bekwai,320,",
    roads: "Wiawso,Boako\nBoako,Punikrom\nPunikrom,Surano\nSurano,Bekwai",
    current: "Wiawso,Ama Owusu\nBoako,Ama Owusu\nPunikrom,Kofi Mensah\nSurano,Kofi Mensah\n"
      + "Bekwai,Kofi Mensah",
  }
}

// Yaw Boateng has left, but the current plan still gives him Juaboso and Bodi.
pub fn yaw_has_left() -> Sheets { juaboso_season("Yaw Boateng", ama_and_kofi) }

// Yaw Boateng is new, and his depot is Juaboso. The current plan gives Ama that and Bodi.
pub fn yaw_has_joined() -> Sheets { juaboso_season("Ama Owusu", ama_kofi_and_yaw) }

fn juaboso_season(holder: Str, officers: Str) -> Sheets {
  Sheets {
    villages: "Wiawso,300,\nBoako,150,\nBekwai,420,\nDwinase,160,\nJuaboso,180,\nBodi,100,",
    roads: "Bodi,Juaboso\nJuaboso,Dwinase\nDwinase,Wiawso\nWiawso,Boako\nBoako,Bekwai",
    officers,
    current: "Wiawso,Ama Owusu\nBoako,Ama Owusu\nBekwai,Kofi Mensah\nDwinase,Ama Owusu\n"
      + "Juaboso,{holder}\nBodi,{holder}",
  }
}

pub const juaboso_report: Str = """
  WORKLOAD GAP
  Old plan: 890 sacks (not valid: Yaw Boateng loses their depot)
  New plan: 30 sacks

  EXPECTED SACKS
  Officer      Depot    Old plan  New plan
  Ama Owusu    Wiawso        890       450
  Kofi Mensah  Bekwai        420       420
  Yaw Boateng  Juaboso         0       440

  CHANGED ASSIGNMENTS
  Village  Sacks  Old officer  New officer
  Dwinase    160  Ama Owusu    Yaw Boateng
  Juaboso    180  Ama Owusu    Yaw Boateng
  Bodi       100  Ama Owusu    Yaw Boateng

  NEW TERRITORIES
  Officer      Village  Sacks  Cooperative
  Ama Owusu    Wiawso     300
  Ama Owusu    Boako      150
  Kofi Mensah  Bekwai     420
  Yaw Boateng  Dwinase    160
  Yaw Boateng  Juaboso    180
  Yaw Boateng  Bodi       100

  """

// Both depots are in one cooperative, so there's no valid plan.
pub fn depots_together() -> Sheets {
  Sheets {
    villages: "Wiawso,1,Adom\nBekwai,1,Adom",
    roads: "Wiawso,Bekwai",
    current: "Bekwai,Ama Owusu",
  }
}
