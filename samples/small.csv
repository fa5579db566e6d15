section,year,Skull,Cherub,Urn
Brook Side,1830-1845,,6,54
Chapel Yard,1768,40,41,
Elm Row,,9,48,18
Knoll,1722,71,3,
Well Path,,26,24,
