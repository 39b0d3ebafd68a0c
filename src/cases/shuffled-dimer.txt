states: Rab, T, Ta, Tb, R, Tab, Rb, Ra
product: P
Ra <-> Ta : c*kt, kr
Rab <-> Tab : c*c*kt, kr
Ta + S <-> Tab : k1, c*k-1
Tab <-> Ta + P : k2, k-2
Rb <-> R + P : k2, k-2
Rb <-> Tb : c*kt, kr
R <-> T : kt, kr
Tb + S <-> Tab : k1, c*k-1
Ra <-> R + P : k2, k-2
T + S <-> Ta : k1, c*k-1
Rab <-> Ra + P : k2, k-2
R + S <-> Ra : k1, k-1
Tb <-> T + P : k2, k-2
R + S <-> Rb : k1, k-1
Ra + S <-> Rab : k1, k-1
Tab <-> Tb + P : k2, k-2
Ta <-> T + P : k2, k-2
Rb + S <-> Rab : k1, k-1
T + S <-> Tb : k1, c*k-1
Rab <-> Rb + P : k2, k-2
