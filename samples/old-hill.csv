section,year,Cherub,Death's head,Granite block,Marble tablet,Obelisk,Urn and willow
Brook Side,,,,3,41,22,9
Chapel Yard,1768,44,39,,,,2
East Wall,,38,4,,2,,31
Elm Row,,61,17,,,,9
Founders' Knoll,1722,3,71,,,,
Hearse House,,,,24,17,25,
Lower Meadow,,,,5,36,25,5
New Ground,1895,,,88,9,17,
North Gate,,14,52,,,,
Old Orchard,,9,,,13,1,68
Parsonage Lot,,4,,,7,,27
Pine Walk,1838,,,,55,9,33
Strangers' Corner,,8,3,,,,1
Well Path,,13,37,,,,
