states: R, Ra, Rb, Rab, T, Ta, Tb, Tab
product: P
R + S <-> Ra : k1, k-1
R + S <-> Rb : k1, k-1
Ra + S <-> Rab : k1, k-1
Rb + S <-> Rab : k1, k-1
Ra <-> R + P : k2, k-2
Rb <-> R + P : k2, k-2
Rab <-> Ra + P : k2, k-2
Rab <-> Rb + P : k2, k-2
T + S <-> Ta : k1, c*k-1
T + S <-> Tb : k1, c*k-1
Ta + S <-> Tab : k1, c*k-1
Tb + S <-> Tab : k1, c*k-1
Ta <-> T + P : k2, k-2
Tb <-> T + P : k2, k-2
Tab <-> Ta + P : k2, k-2
Tab <-> Tb + P : k2, k-2
R <-> T : kt, kr
Ra <-> Ta : c*kt, kr
Rb <-> Tb : c*kt, kr
Rab <-> Tab : c*c*kt, kr
