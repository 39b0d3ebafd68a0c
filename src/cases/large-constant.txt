states: E0, E1, E2, E3, E4, E5, E6
product: P
E0 <-> E1 + Q : 1, 1
E3 + I <-> E4 + P : 1, 1
E1 + B <-> E3 : 2147483647, 1
E6 + B <-> E4 + Q : 2147483647, 2
E0 <-> E1 : 1, 1
E5 + I <-> E6 + P : 2, 1
E1 + I <-> E2 : 1, 1
E2 <-> E5 : 1, 1
E6 + I <-> E0 + P : 2147483647, 1
