states: E, Xa, Xb, Ya, Yb, Za, Zb
product: P
Za + S <-> E + P : k1, k-1
Zb + S <-> E + P : k1, k-1
Za + B <-> Xb : 2*k2, k-2
Zb + B <-> Xa : 2*k2, k-2
E + S <-> Ya : 2*k1, k-1
E + S <-> Yb : 2*k1, k-1
Za + S <-> Ya : k2, k-2
Zb + S <-> Yb : k2, k-2
E + S <-> Xa : k2, k-2
E + S <-> Xb : k2, k-2
Ya + B <-> Zb : k1, k-1
Yb + B <-> Za : k1, k-1
Xa + S <-> Ya + P : k2, k-2
Xb + S <-> Yb + P : k2, k-2
