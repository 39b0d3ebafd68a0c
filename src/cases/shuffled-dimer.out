Rate law (v is the net release of P, and [E]t is the total enzyme)

           2 k1 k2 (c^4 kt^3 k-1 + c^4 kt^2 kr k-1 + c^4 kt kr k-1^2
               + c^3 kt^3 k2 + c^3 kt^2 kr k-1 + c^3 kt^2 kr k2 + c^3 kt^2 k-1^2
               + c^3 kt^2 k-1 k2 + c^3 kt kr^2 k-1 + 2 c^3 kt kr k-1 k2
               + c^2 kt^2 kr k2 + 2 c^2 kt^2 k-1^2 + 3 c^2 kt^2 k-1 k2
               + c^2 kt^2 k2^2 + c^2 kt kr^2 k2 + 2 c^2 kt kr k-1^2
               + 2 c^2 kt kr k-1 k2 + c^2 kt kr k2^2 + 2 c^2 kr k-1^3
               + 2 c^2 kr k-1^2 k2 + c kt^2 kr k-1 + c kt^2 kr k2
               + 2 c kt^2 k-1 k2 + 2 c kt^2 k2^2 + c kt kr^2 k-1 + c kt kr^2 k2
               + 2 c kt kr k-1^2 + 4 c kt kr k-1 k2 + 2 c kt kr k2^2
               + 2 c kt k-1^3 + 4 c kt k-1^2 k2 + 2 c kt k-1 k2^2
               + 3 c kr^2 k-1^2 + 3 c kr^2 k-1 k2 + 4 c kr k-1^2 k2
               + 4 c kr k-1 k2^2 + kt kr^2 k-1 + kt kr^2 k2 + kt kr k-1^2
               + 4 kt kr k-1 k2 + 3 kt kr k2^2 + 2 kt k-1^2 k2 + 4 kt k-1 k2^2
               + 2 kt k2^3 + kr^3 k-1 + kr^3 k2 + 3 kr^2 k-1 k2 + 3 kr^2 k2^2
               + 2 kr k-1 k2^2 + 2 kr k2^3) [S]
           - 2 k-1 k-2 (c^5 kt^3 k-1 + c^5 kt^2 kr k-1 + c^4 kt^3 k2
               + c^4 kt^2 kr k2 + c^4 kt^2 k-1^2 + c^4 kt^2 k-1 k2
               + c^4 kt kr k-1^2 + c^3 kt^2 kr k-1 + 2 c^3 kt^2 k-1^2
               + 3 c^3 kt^2 k-1 k2 + c^3 kt^2 k2^2 + c^3 kt kr^2 k-1
               + 2 c^3 kt kr k-1^2 + 4 c^3 kt kr k-1 k2 + c^2 kt^2 kr k-1
               + 2 c^2 kt^2 kr k2 + 2 c^2 kt^2 k-1 k2 + 2 c^2 kt^2 k2^2
               + c^2 kt kr^2 k-1 + 2 c^2 kt kr^2 k2 + 2 c^2 kt kr k-1 k2
               + 3 c^2 kt kr k2^2 + 2 c^2 kt k-1^3 + 4 c^2 kt k-1^2 k2
               + 2 c^2 kt k-1 k2^2 + 2 c^2 kr k-1^3 + 2 c^2 kr k-1^2 k2
               + 3 c kt kr k-1^2 + 4 c kt kr k-1 k2 + c kt kr k2^2
               + 2 c kt k-1^2 k2 + 4 c kt k-1 k2^2 + 2 c kt k2^3
               + 3 c kr^2 k-1^2 + 3 c kr^2 k-1 k2 + 4 c kr k-1^2 k2
               + 4 c kr k-1 k2^2 + kt kr^2 k-1 + kt kr^2 k2 + 2 kt kr k-1 k2
               + 2 kt kr k2^2 + kr^3 k-1 + kr^3 k2 + 3 kr^2 k-1 k2 + 3 kr^2 k2^2
               + 2 kr k-1 k2^2 + 2 kr k2^3) [P]
           + 2 k1^2 k2 (2 c^4 kt^2 k-1 + c^3 kt^3 + c^3 kt^2 kr + c^3 kt^2 k-1
               + 2 c^3 kt^2 k2 + 4 c^3 kt kr k-1 + c^2 kt^2 kr + c^2 kt^2 k-1
               + 2 c^2 kt^2 k2 + c^2 kt kr^2 + 4 c^2 kt kr k2 + 4 c^2 kt k-1^2
               + 4 c^2 kt k-1 k2 + 2 c^2 kr k-1^2 + c kt^2 kr + 2 c kt^2 k-1
               + 2 c kt^2 k2 + c kt kr^2 + 6 c kt kr k-1 + 4 c kt kr k2
               + 4 c kt k-1 k2 + 4 c kt k2^2 + 3 c kr^2 k-1 + 4 c kr k-1^2
               + 8 c kr k-1 k2 + kt kr^2 + 2 kt kr k-1 + 4 kt kr k2 + 2 kt k-1^2
               + 4 kt k-1 k2 + 2 kt k2^2 + kr^3 + 3 kr^2 k-1 + 6 kr^2 k2
               + 4 kr k-1 k2 + 6 kr k2^2) [S]^2
           + 2 k1 k-2 (c^3 kt^3 k2 + c^3 kt^2 kr k2 + 2 c^3 kt^2 k2^2
               + 2 c^3 kt kr k-1 k2 + c^2 kt^2 kr k2 + 2 c^2 kt^2 k2^2
               + c^2 kt kr^2 k2 + 4 c^2 kt kr k2^2 + 2 c^2 kr k-1^2 k2
               + c kt^2 kr k2 + 2 c kt^2 k-1 k2 + 2 c kt^2 k2^2 + c kt kr^2 k2
               + 6 c kt kr k-1 k2 + 4 c kt kr k2^2 + 2 c kt k-1 k2^2
               + 4 c kt k2^3 + 3 c kr^2 k-1 k2 + 8 c kr k-1 k2^2 + kt kr^2 k2
               + 4 kt kr k2^2 + 2 kt k-1^2 k2 + 4 kt k-1 k2^2 + 2 kt k2^3
               + kr^3 k2 + 6 kr^2 k2^2 + 6 kr k2^3 - 2 c^5 kt^2 k-1^2
               - c^4 kt^3 k-1 - c^4 kt^2 kr k-1 - c^4 kt^2 k-1^2
               - 2 c^4 kt kr k-1^2 - c^3 kt^2 kr k-1 - c^3 kt^2 k-1^2
               - c^3 kt^2 k-1 k2 - c^3 kt kr^2 k-1 - 2 c^3 kt kr k-1^2
               - 4 c^3 kt k-1^3 - 4 c^3 kt k-1^2 k2 - 2 c^2 kt^2 k-1^2
               - c^2 kt^2 k-1 k2 - 4 c^2 kt kr k-1^2 - 6 c^2 kt kr k-1 k2
               - 2 c^2 kr k-1^3 - c kt^2 kr k-1 - c kt kr^2 k-1
               - 2 c kt kr k-1^2 - 2 c kt k-1^3 - 4 c kt k-1^2 k2
               - 3 c kr^2 k-1^2 - 4 c kr k-1^3 - 4 c kr k-1^2 k2 - kt kr^2 k-1
               - 2 kt kr k-1^2 - 2 kt kr k-1 k2 - kr^3 k-1 - 3 kr^2 k-1^2
               - 3 kr^2 k-1 k2 - 4 kr k-1^2 k2 - 2 kr k-1 k2^2) [S] [P]
           - 2 k-1 k-2^2 (2 c^5 kt^2 k-1 + c^4 kt^3 + c^4 kt^2 kr + c^4 kt^2 k-1
               + 2 c^4 kt^2 k2 + 2 c^4 kt kr k-1 + c^3 kt^2 kr + c^3 kt^2 k-1
               + 2 c^3 kt^2 k2 + c^3 kt kr^2 + 2 c^3 kt kr k-1 + 2 c^3 kt kr k2
               + 4 c^3 kt k-1^2 + 4 c^3 kt k-1 k2 + 2 c^2 kt^2 k-1
               + 2 c^2 kt^2 k2 + 4 c^2 kt kr k-1 + 6 c^2 kt kr k2
               + 4 c^2 kt k-1 k2 + 4 c^2 kt k2^2 + 2 c^2 kr k-1^2 + c kt^2 kr
               + c kt kr^2 + 2 c kt kr k-1 + 2 c kt k-1^2 + 4 c kt k-1 k2
               + 2 c kt k2^2 + 3 c kr^2 k-1 + 4 c kr k-1^2 + 8 c kr k-1 k2
               + kt kr^2 + 2 kt kr k-1 + 4 kt kr k2 + kr^3 + 3 kr^2 k-1
               + 6 kr^2 k2 + 4 kr k-1 k2 + 6 kr k2^2) [P]^2
           + 2 k1^3 k2 (2 c^3 kt^2 + 2 c^3 kt k-1 + c^2 kt^2 + 3 c^2 kt kr
               + 2 c^2 kt k2 + 2 c kt kr + 4 c kt k-1 + 4 c kt k2 + 4 c kr k-1
               + kt kr + 3 kr^2 + 2 kr k-1 + 6 kr k2) [S]^3
           + 2 k1^2 k-2 (4 c^3 kt^2 k2 + 2 c^3 kt k-1 k2 + 2 c^2 kt^2 k2
               + 6 c^2 kt kr k2 + 4 c^2 kt k2^2 + 4 c kt kr k2 + 8 c kt k-1 k2
               + 8 c kt k2^2 + 8 c kr k-1 k2 + 2 kt kr k2 + 6 kr^2 k2
               + 12 kr k2^2 - 2 c^4 kt^2 k-1 - 2 c^4 kt k-1^2 - c^3 kt^2 k-1
               - 3 c^3 kt kr k-1 - 4 c^2 kt k-1^2 - 4 c^2 kt k-1 k2
               - 2 c kt kr k-1 - 4 c kr k-1^2 - kt kr k-1 - 3 kr^2 k-1
               - 2 kr k-1^2 - 2 kr k-1 k2) [S]^2 [P]
           + 2 k1 k-2^2 (2 c^3 kt^2 k2 + c^2 kt^2 k2 + 3 c^2 kt kr k2
               + 2 c^2 kt k2^2 + 2 c kt kr k2 + 4 c kt k-1 k2 + 4 c kt k2^2
               + 4 c kr k-1 k2 + kt kr k2 + 3 kr^2 k2 + 6 kr k2^2
               - 4 c^4 kt^2 k-1 - 4 c^4 kt k-1^2 - 2 c^3 kt^2 k-1
               - 6 c^3 kt kr k-1 - 2 c^3 kt k-1 k2 - 8 c^2 kt k-1^2
               - 8 c^2 kt k-1 k2 - 4 c kt kr k-1 - 8 c kr k-1^2 - 2 kt kr k-1
               - 6 kr^2 k-1 - 4 kr k-1^2 - 10 kr k-1 k2) [S] [P]^2
           - 2 k-1 k-2^3 (2 c^4 kt^2 + 2 c^4 kt k-1 + c^3 kt^2 + 3 c^3 kt kr
               + 2 c^3 kt k2 + 4 c^2 kt k-1 + 4 c^2 kt k2 + 2 c kt kr
               + 4 c kr k-1 + kt kr + 3 kr^2 + 2 kr k-1 + 6 kr k2) [P]^3
           + 4 k1^4 k2 (c^2 kt + kr) [S]^4
           + 4 k1^3 k-2 (3 c^2 kt k2 + 3 kr k2 - c^3 kt k-1 - kr k-1) [S]^3 [P]
           + 12 k1^2 k-2^2 (c^2 kt k2 + kr k2 - c^3 kt k-1 - kr k-1) [S]^2 [P]^2
           + 4 k1 k-2^3 (c^2 kt k2 + kr k2 - 3 c^3 kt k-1 - 3 kr k-1) [S] [P]^3
           - 4 k-1 k-2^4 (c^3 kt + kr) [P]^4
  v/[E]t = ---------------------------------------------------------------------
           (c^5 kt^3 k-1^2 + c^5 kt^2 kr k-1^2 + 2 c^4 kt^3 k-1 k2
               + 2 c^4 kt^2 kr k-1 k2 + c^4 kt^2 k-1^3 + c^4 kt^2 k-1^2 k2
               + c^4 kt kr k-1^3 + c^4 kt kr k-1^2 k2 + c^3 kt^3 k2^2
               + c^3 kt^2 kr k-1^2 + c^3 kt^2 kr k-1 k2 + c^3 kt^2 kr k2^2
               + 2 c^3 kt^2 k-1^3 + 4 c^3 kt^2 k-1^2 k2 + 2 c^3 kt^2 k-1 k2^2
               + c^3 kt kr^2 k-1^2 + c^3 kt kr^2 k-1 k2 + 2 c^3 kt kr k-1^3
               + 4 c^3 kt kr k-1^2 k2 + 2 c^3 kt kr k-1 k2^2 + c^2 kt^2 kr k-1^2
               + 2 c^2 kt^2 kr k-1 k2 + c^2 kt^2 kr k2^2 + 4 c^2 kt^2 k-1^2 k2
               + 5 c^2 kt^2 k-1 k2^2 + c^2 kt^2 k2^3 + c^2 kt kr^2 k-1^2
               + 2 c^2 kt kr^2 k-1 k2 + c^2 kt kr^2 k2^2 + 4 c^2 kt kr k-1^2 k2
               + 5 c^2 kt kr k-1 k2^2 + c^2 kt kr k2^3 + 2 c^2 kt k-1^4
               + 4 c^2 kt k-1^3 k2 + 2 c^2 kt k-1^2 k2^2 + 2 c^2 kr k-1^4
               + 4 c^2 kr k-1^3 k2 + 2 c^2 kr k-1^2 k2^2 + c kt^2 kr k-1 k2
               + c kt^2 kr k2^2 + 2 c kt^2 k-1 k2^2 + 2 c kt^2 k2^3
               + c kt kr^2 k-1 k2 + c kt kr^2 k2^2 + 3 c kt kr k-1^3
               + 6 c kt kr k-1^2 k2 + 5 c kt kr k-1 k2^2 + 2 c kt kr k2^3
               + 4 c kt k-1^3 k2 + 8 c kt k-1^2 k2^2 + 4 c kt k-1 k2^3
               + 3 c kr^2 k-1^3 + 6 c kr^2 k-1^2 k2 + 3 c kr^2 k-1 k2^2
               + 4 c kr k-1^3 k2 + 8 c kr k-1^2 k2^2 + 4 c kr k-1 k2^3
               + kt kr^2 k-1^2 + 2 kt kr^2 k-1 k2 + kt kr^2 k2^2
               + 3 kt kr k-1^2 k2 + 6 kt kr k-1 k2^2 + 3 kt kr k2^3
               + 2 kt k-1^2 k2^2 + 4 kt k-1 k2^3 + 2 kt k2^4 + kr^3 k-1^2
               + 2 kr^3 k-1 k2 + kr^3 k2^2 + 3 kr^2 k-1^2 k2 + 6 kr^2 k-1 k2^2
               + 3 kr^2 k2^3 + 2 kr k-1^2 k2^2 + 4 kr k-1 k2^3 + 2 kr k2^4)
           + k1 (2 c^5 kt^2 k-1^2 + 2 c^4 kt^3 k-1 + 2 c^4 kt^2 kr k-1
               + c^4 kt^2 k-1^2 + 4 c^4 kt^2 k-1 k2 + 3 c^4 kt kr k-1^2
               + 2 c^3 kt^3 k2 + 2 c^3 kt^2 kr k-1 + 2 c^3 kt^2 kr k2
               + 2 c^3 kt^2 k-1^2 + 4 c^3 kt^2 k-1 k2 + 2 c^3 kt^2 k2^2
               + 2 c^3 kt kr^2 k-1 + 2 c^3 kt kr k-1^2 + 8 c^3 kt kr k-1 k2
               + 4 c^3 kt k-1^3 + 4 c^3 kt k-1^2 k2 + 2 c^2 kt^2 kr k2
               + 4 c^2 kt^2 k-1^2 + 6 c^2 kt^2 k-1 k2 + 3 c^2 kt^2 k2^2
               + 2 c^2 kt kr^2 k2 + 6 c^2 kt kr k-1^2 + 8 c^2 kt kr k-1 k2
               + 5 c^2 kt kr k2^2 + 8 c^2 kt k-1^2 k2 + 8 c^2 kt k-1 k2^2
               + 4 c^2 kr k-1^3 + 4 c^2 kr k-1^2 k2 + 2 c kt^2 kr k-1
               + 2 c kt^2 kr k2 + 4 c kt^2 k-1 k2 + 4 c kt^2 k2^2
               + 2 c kt kr^2 k-1 + 2 c kt kr^2 k2 + 4 c kt kr k-1^2
               + 10 c kt kr k-1 k2 + 6 c kt kr k2^2 + 4 c kt k-1^3
               + 8 c kt k-1^2 k2 + 8 c kt k-1 k2^2 + 4 c kt k2^3
               + 6 c kr^2 k-1^2 + 6 c kr^2 k-1 k2 + 4 c kr k-1^3
               + 16 c kr k-1^2 k2 + 12 c kr k-1 k2^2 + 2 kt kr^2 k-1
               + 2 kt kr^2 k2 + 3 kt kr k-1^2 + 10 kt kr k-1 k2 + 7 kt kr k2^2
               + 4 kt k-1^2 k2 + 8 kt k-1 k2^2 + 4 kt k2^3 + 2 kr^3 k-1
               + 2 kr^3 k2 + 3 kr^2 k-1^2 + 12 kr^2 k-1 k2 + 9 kr^2 k2^2
               + 4 kr k-1^2 k2 + 12 kr k-1 k2^2 + 8 kr k2^3) [S]
           + k-2 (2 c^5 kt^2 k-1^2 + 2 c^4 kt^3 k-1 + 2 c^4 kt^2 kr k-1
               + c^4 kt^2 k-1^2 + 4 c^4 kt^2 k-1 k2 + 3 c^4 kt kr k-1^2
               + 2 c^3 kt^3 k2 + 2 c^3 kt^2 kr k-1 + 2 c^3 kt^2 kr k2
               + 2 c^3 kt^2 k-1^2 + 4 c^3 kt^2 k-1 k2 + 2 c^3 kt^2 k2^2
               + 2 c^3 kt kr^2 k-1 + 2 c^3 kt kr k-1^2 + 8 c^3 kt kr k-1 k2
               + 4 c^3 kt k-1^3 + 4 c^3 kt k-1^2 k2 + 2 c^2 kt^2 kr k2
               + 4 c^2 kt^2 k-1^2 + 6 c^2 kt^2 k-1 k2 + 3 c^2 kt^2 k2^2
               + 2 c^2 kt kr^2 k2 + 6 c^2 kt kr k-1^2 + 8 c^2 kt kr k-1 k2
               + 5 c^2 kt kr k2^2 + 8 c^2 kt k-1^2 k2 + 8 c^2 kt k-1 k2^2
               + 4 c^2 kr k-1^3 + 4 c^2 kr k-1^2 k2 + 2 c kt^2 kr k-1
               + 2 c kt^2 kr k2 + 4 c kt^2 k-1 k2 + 4 c kt^2 k2^2
               + 2 c kt kr^2 k-1 + 2 c kt kr^2 k2 + 4 c kt kr k-1^2
               + 10 c kt kr k-1 k2 + 6 c kt kr k2^2 + 4 c kt k-1^3
               + 8 c kt k-1^2 k2 + 8 c kt k-1 k2^2 + 4 c kt k2^3
               + 6 c kr^2 k-1^2 + 6 c kr^2 k-1 k2 + 4 c kr k-1^3
               + 16 c kr k-1^2 k2 + 12 c kr k-1 k2^2 + 2 kt kr^2 k-1
               + 2 kt kr^2 k2 + 3 kt kr k-1^2 + 10 kt kr k-1 k2 + 7 kt kr k2^2
               + 4 kt k-1^2 k2 + 8 kt k-1 k2^2 + 4 kt k2^3 + 2 kr^3 k-1
               + 2 kr^3 k2 + 3 kr^2 k-1^2 + 12 kr^2 k-1 k2 + 9 kr^2 k2^2
               + 4 kr k-1^2 k2 + 12 kr k-1 k2^2 + 8 kr k2^3) [P]
           + k1^2 (4 c^4 kt^2 k-1 + 2 c^4 kt k-1^2 + c^3 kt^3 + c^3 kt^2 kr
               + 2 c^3 kt^2 k-1 + 4 c^3 kt^2 k2 + 7 c^3 kt kr k-1
               + 4 c^3 kt k-1 k2 + c^2 kt^2 kr + c^2 kt^2 k-1 + 3 c^2 kt^2 k2
               + c^2 kt kr^2 + 7 c^2 kt kr k2 + 8 c^2 kt k-1^2 + 8 c^2 kt k-1 k2
               + 2 c^2 kt k2^2 + 2 c^2 kr k-1^2 + c kt^2 kr + 2 c kt^2 k-1
               + 2 c kt^2 k2 + c kt kr^2 + 8 c kt kr k-1 + 6 c kt kr k2
               + 8 c kt k-1 k2 + 8 c kt k2^2 + 3 c kr^2 k-1 + 8 c kr k-1^2
               + 12 c kr k-1 k2 + kt kr^2 + 3 kt kr k-1 + 5 kt kr k2
               + 2 kt k-1^2 + 4 kt k-1 k2 + 2 kt k2^2 + kr^3 + 6 kr^2 k-1
               + 9 kr^2 k2 + 2 kr k-1^2 + 12 kr k-1 k2 + 12 kr k2^2) [S]^2
           + 2 k1 k-2 (4 c^4 kt^2 k-1 + 2 c^4 kt k-1^2 + c^3 kt^3 + c^3 kt^2 kr
               + 2 c^3 kt^2 k-1 + 4 c^3 kt^2 k2 + 7 c^3 kt kr k-1
               + 4 c^3 kt k-1 k2 + c^2 kt^2 kr + c^2 kt^2 k-1 + 3 c^2 kt^2 k2
               + c^2 kt kr^2 + 7 c^2 kt kr k2 + 8 c^2 kt k-1^2 + 8 c^2 kt k-1 k2
               + 2 c^2 kt k2^2 + 2 c^2 kr k-1^2 + c kt^2 kr + 2 c kt^2 k-1
               + 2 c kt^2 k2 + c kt kr^2 + 8 c kt kr k-1 + 6 c kt kr k2
               + 8 c kt k-1 k2 + 8 c kt k2^2 + 3 c kr^2 k-1 + 8 c kr k-1^2
               + 12 c kr k-1 k2 + kt kr^2 + 3 kt kr k-1 + 5 kt kr k2
               + 2 kt k-1^2 + 4 kt k-1 k2 + 2 kt k2^2 + kr^3 + 6 kr^2 k-1
               + 9 kr^2 k2 + 2 kr k-1^2 + 12 kr k-1 k2 + 12 kr k2^2) [S] [P]
           + k-2^2 (4 c^4 kt^2 k-1 + 2 c^4 kt k-1^2 + c^3 kt^3 + c^3 kt^2 kr
               + 2 c^3 kt^2 k-1 + 4 c^3 kt^2 k2 + 7 c^3 kt kr k-1
               + 4 c^3 kt k-1 k2 + c^2 kt^2 kr + c^2 kt^2 k-1 + 3 c^2 kt^2 k2
               + c^2 kt kr^2 + 7 c^2 kt kr k2 + 8 c^2 kt k-1^2 + 8 c^2 kt k-1 k2
               + 2 c^2 kt k2^2 + 2 c^2 kr k-1^2 + c kt^2 kr + 2 c kt^2 k-1
               + 2 c kt^2 k2 + c kt kr^2 + 8 c kt kr k-1 + 6 c kt kr k2
               + 8 c kt k-1 k2 + 8 c kt k2^2 + 3 c kr^2 k-1 + 8 c kr k-1^2
               + 12 c kr k-1 k2 + kt kr^2 + 3 kt kr k-1 + 5 kt kr k2
               + 2 kt k-1^2 + 4 kt k-1 k2 + 2 kt k2^2 + kr^3 + 6 kr^2 k-1
               + 9 kr^2 k2 + 2 kr k-1^2 + 12 kr k-1 k2 + 12 kr k2^2) [P]^2
           + k1^3 (2 c^3 kt^2 + 4 c^3 kt k-1 + c^2 kt^2 + 3 c^2 kt kr
               + 4 c^2 kt k2 + 2 c kt kr + 4 c kt k-1 + 4 c kt k2 + 4 c kr k-1
               + kt kr + 3 kr^2 + 4 kr k-1 + 8 kr k2) [S]^3
           + 3 k1^2 k-2 (2 c^3 kt^2 + 4 c^3 kt k-1 + c^2 kt^2 + 3 c^2 kt kr
               + 4 c^2 kt k2 + 2 c kt kr + 4 c kt k-1 + 4 c kt k2 + 4 c kr k-1
               + kt kr + 3 kr^2 + 4 kr k-1 + 8 kr k2) [S]^2 [P]
           + 3 k1 k-2^2 (2 c^3 kt^2 + 4 c^3 kt k-1 + c^2 kt^2 + 3 c^2 kt kr
               + 4 c^2 kt k2 + 2 c kt kr + 4 c kt k-1 + 4 c kt k2 + 4 c kr k-1
               + kt kr + 3 kr^2 + 4 kr k-1 + 8 kr k2) [S] [P]^2
           + k-2^3 (2 c^3 kt^2 + 4 c^3 kt k-1 + c^2 kt^2 + 3 c^2 kt kr
               + 4 c^2 kt k2 + 2 c kt kr + 4 c kt k-1 + 4 c kt k2 + 4 c kr k-1
               + kt kr + 3 kr^2 + 4 kr k-1 + 8 kr k2) [P]^3
           + 2 k1^4 (c^2 kt + kr) [S]^4
           + 8 k1^3 k-2 (c^2 kt + kr) [S]^3 [P]
           + 12 k1^2 k-2^2 (c^2 kt + kr) [S]^2 [P]^2
           + 8 k1 k-2^3 (c^2 kt + kr) [S] [P]^3
           + 2 k-2^4 (c^2 kt + kr) [P]^4

Share of the enzyme in each state

  Rab = (kr k1^2 (2 c^2 k-1^2 + c kt^2 + c kt kr + 2 c kt k-1 + 3 c kr k-1
            + 4 c k-1 k2 + kt kr + kt k-1 + 3 kt k2 + kr^2 + 3 kr k2
            + 2 k2^2) [S]^2
        + 2 kr k1 k-2 (2 c^2 k-1^2 + c kt^2 + c kt kr + 2 c kt k-1 + 3 c kr k-1
            + 4 c k-1 k2 + kt kr + kt k-1 + 3 kt k2 + kr^2 + 3 kr k2
            + 2 k2^2) [S] [P]
        + kr k-2^2 (2 c^2 k-1^2 + c kt^2 + c kt kr + 2 c kt k-1 + 3 c kr k-1
            + 4 c k-1 k2 + kt kr + kt k-1 + 3 kt k2 + kr^2 + 3 kr k2
            + 2 k2^2) [P]^2
        + kr k1^3 (2 c kt + 4 c k-1 + kt + 3 kr + 4 k2) [S]^3
        + 3 kr k1^2 k-2 (2 c kt + 4 c k-1 + kt + 3 kr + 4 k2) [S]^2 [P]
        + 3 kr k1 k-2^2 (2 c kt + 4 c k-1 + kt + 3 kr + 4 k2) [S] [P]^2
        + kr k-2^3 (2 c kt + 4 c k-1 + kt + 3 kr + 4 k2) [P]^3
        + 2 kr k1^4 [S]^4
        + 8 kr k1^3 k-2 [S]^3 [P]
        + 12 kr k1^2 k-2^2 [S]^2 [P]^2
        + 8 kr k1 k-2^3 [S] [P]^3
        + 2 kr k-2^4 [P]^4) / D
  T   = (kt (c^5 kt^2 k-1^2 + 2 c^4 kt^2 k-1 k2 + c^4 kt k-1^3 + c^4 kt k-1^2 k2
            + c^3 kt^2 k2^2 + c^3 kt kr k-1^2 + c^3 kt kr k-1 k2
            + 2 c^3 kt k-1^3 + 4 c^3 kt k-1^2 k2 + 2 c^3 kt k-1 k2^2
            + c^2 kt kr k-1^2 + 2 c^2 kt kr k-1 k2 + c^2 kt kr k2^2
            + 4 c^2 kt k-1^2 k2 + 5 c^2 kt k-1 k2^2 + c^2 kt k2^3 + 2 c^2 k-1^4
            + 4 c^2 k-1^3 k2 + 2 c^2 k-1^2 k2^2 + c kt kr k-1 k2 + c kt kr k2^2
            + 2 c kt k-1 k2^2 + 2 c kt k2^3 + 3 c kr k-1^3 + 6 c kr k-1^2 k2
            + 3 c kr k-1 k2^2 + 4 c k-1^3 k2 + 8 c k-1^2 k2^2 + 4 c k-1 k2^3
            + kr^2 k-1^2 + 2 kr^2 k-1 k2 + kr^2 k2^2 + 3 kr k-1^2 k2
            + 6 kr k-1 k2^2 + 3 kr k2^3 + 2 k-1^2 k2^2 + 4 k-1 k2^3 + 2 k2^4)
        + kt k1 (2 c^5 kt k-1^2 + c^4 kt k-1^2 + 4 c^4 kt k-1 k2
            + 2 c^3 kt k-1 k2 + 2 c^3 kt k2^2 + 4 c^3 k-1^3 + 4 c^3 k-1^2 k2
            + c^2 kt k2^2 + 2 c^2 kr k-1^2 + 2 c^2 kr k-1 k2 + 8 c^2 k-1^2 k2
            + 8 c^2 k-1 k2^2 + 2 c kr k-1 k2 + 2 c kr k2^2 + 4 c k-1 k2^2
            + 4 c k2^3 + kr k-1^2 + 2 kr k-1 k2 + kr k2^2) [S]
        + kt k-2 (2 c^5 kt k-1^2 + c^4 kt k-1^2 + 4 c^4 kt k-1 k2
            + 2 c^3 kt k-1 k2 + 2 c^3 kt k2^2 + 4 c^3 k-1^3 + 4 c^3 k-1^2 k2
            + c^2 kt k2^2 + 2 c^2 kr k-1^2 + 2 c^2 kr k-1 k2 + 8 c^2 k-1^2 k2
            + 8 c^2 k-1 k2^2 + 2 c kr k-1 k2 + 2 c kr k2^2 + 4 c k-1 k2^2
            + 4 c k2^3 + kr k-1^2 + 2 kr k-1 k2 + kr k2^2) [P]
        + 2 c^2 kt k1^2 (c^2 k-1^2 + 2 c k-1 k2 + k2^2) [S]^2
        + 4 c^2 kt k1 k-2 (c^2 k-1^2 + 2 c k-1 k2 + k2^2) [S] [P]
        + 2 c^2 kt k-2^2 (c^2 k-1^2 + 2 c k-1 k2 + k2^2) [P]^2) / D
  Ta  = (kt k1 (c^4 kt^2 k-1 + c^4 kt kr k-1 + c^3 kt^2 k2 + c^3 kt kr k2
            + c^3 kt k-1^2 + c^3 kt k-1 k2 + 2 c^2 kt k-1^2 + 3 c^2 kt k-1 k2
            + c^2 kt k2^2 + 2 c^2 kr k-1^2 + 2 c^2 kr k-1 k2 + c kt kr k-1
            + c kt kr k2 + 2 c kt k-1 k2 + 2 c kt k2^2 + c kr^2 k-1 + c kr^2 k2
            + 2 c kr k-1 k2 + 2 c kr k2^2 + 2 c k-1^3 + 4 c k-1^2 k2
            + 2 c k-1 k2^2 + kr k-1^2 + 2 kr k-1 k2 + kr k2^2 + 2 k-1^2 k2
            + 4 k-1 k2^2 + 2 k2^3) [S]
        + kt k-2 (c^4 kt^2 k-1 + c^4 kt kr k-1 + c^3 kt^2 k2 + c^3 kt kr k2
            + c^3 kt k-1^2 + c^3 kt k-1 k2 + 2 c^2 kt k-1^2 + 3 c^2 kt k-1 k2
            + c^2 kt k2^2 + 2 c^2 kr k-1^2 + 2 c^2 kr k-1 k2 + c kt kr k-1
            + c kt kr k2 + 2 c kt k-1 k2 + 2 c kt k2^2 + c kr^2 k-1 + c kr^2 k2
            + 2 c kr k-1 k2 + 2 c kr k2^2 + 2 c k-1^3 + 4 c k-1^2 k2
            + 2 c k-1 k2^2 + kr k-1^2 + 2 kr k-1 k2 + kr k2^2 + 2 k-1^2 k2
            + 4 k-1 k2^2 + 2 k2^3) [P]
        + c kt k1^2 (2 c^3 kt k-1 + c^2 kt k-1 + 2 c^2 kt k2 + c^2 kr k-1
            + c kt k2 + c kr k2 + 4 c k-1^2 + 4 c k-1 k2 + 2 kr k-1 + 2 kr k2
            + 4 k-1 k2 + 4 k2^2) [S]^2
        + 2 c kt k1 k-2 (2 c^3 kt k-1 + c^2 kt k-1 + 2 c^2 kt k2 + c^2 kr k-1
            + c kt k2 + c kr k2 + 4 c k-1^2 + 4 c k-1 k2 + 2 kr k-1 + 2 kr k2
            + 4 k-1 k2 + 4 k2^2) [S] [P]
        + c kt k-2^2 (2 c^3 kt k-1 + c^2 kt k-1 + 2 c^2 kt k2 + c^2 kr k-1
            + c kt k2 + c kr k2 + 4 c k-1^2 + 4 c k-1 k2 + 2 kr k-1 + 2 kr k2
            + 4 k-1 k2 + 4 k2^2) [P]^2
        + 2 c^2 kt k1^3 (c k-1 + k2) [S]^3
        + 6 c^2 kt k1^2 k-2 (c k-1 + k2) [S]^2 [P]
        + 6 c^2 kt k1 k-2^2 (c k-1 + k2) [S] [P]^2
        + 2 c^2 kt k-2^3 (c k-1 + k2) [P]^3) / D
  Tb  = (kt k1 (c^4 kt^2 k-1 + c^4 kt kr k-1 + c^3 kt^2 k2 + c^3 kt kr k2
            + c^3 kt k-1^2 + c^3 kt k-1 k2 + 2 c^2 kt k-1^2 + 3 c^2 kt k-1 k2
            + c^2 kt k2^2 + 2 c^2 kr k-1^2 + 2 c^2 kr k-1 k2 + c kt kr k-1
            + c kt kr k2 + 2 c kt k-1 k2 + 2 c kt k2^2 + c kr^2 k-1 + c kr^2 k2
            + 2 c kr k-1 k2 + 2 c kr k2^2 + 2 c k-1^3 + 4 c k-1^2 k2
            + 2 c k-1 k2^2 + kr k-1^2 + 2 kr k-1 k2 + kr k2^2 + 2 k-1^2 k2
            + 4 k-1 k2^2 + 2 k2^3) [S]
        + kt k-2 (c^4 kt^2 k-1 + c^4 kt kr k-1 + c^3 kt^2 k2 + c^3 kt kr k2
            + c^3 kt k-1^2 + c^3 kt k-1 k2 + 2 c^2 kt k-1^2 + 3 c^2 kt k-1 k2
            + c^2 kt k2^2 + 2 c^2 kr k-1^2 + 2 c^2 kr k-1 k2 + c kt kr k-1
            + c kt kr k2 + 2 c kt k-1 k2 + 2 c kt k2^2 + c kr^2 k-1 + c kr^2 k2
            + 2 c kr k-1 k2 + 2 c kr k2^2 + 2 c k-1^3 + 4 c k-1^2 k2
            + 2 c k-1 k2^2 + kr k-1^2 + 2 kr k-1 k2 + kr k2^2 + 2 k-1^2 k2
            + 4 k-1 k2^2 + 2 k2^3) [P]
        + c kt k1^2 (2 c^3 kt k-1 + c^2 kt k-1 + 2 c^2 kt k2 + c^2 kr k-1
            + c kt k2 + c kr k2 + 4 c k-1^2 + 4 c k-1 k2 + 2 kr k-1 + 2 kr k2
            + 4 k-1 k2 + 4 k2^2) [S]^2
        + 2 c kt k1 k-2 (2 c^3 kt k-1 + c^2 kt k-1 + 2 c^2 kt k2 + c^2 kr k-1
            + c kt k2 + c kr k2 + 4 c k-1^2 + 4 c k-1 k2 + 2 kr k-1 + 2 kr k2
            + 4 k-1 k2 + 4 k2^2) [S] [P]
        + c kt k-2^2 (2 c^3 kt k-1 + c^2 kt k-1 + 2 c^2 kt k2 + c^2 kr k-1
            + c kt k2 + c kr k2 + 4 c k-1^2 + 4 c k-1 k2 + 2 kr k-1 + 2 kr k2
            + 4 k-1 k2 + 4 k2^2) [P]^2
        + 2 c^2 kt k1^3 (c k-1 + k2) [S]^3
        + 6 c^2 kt k1^2 k-2 (c k-1 + k2) [S]^2 [P]
        + 6 c^2 kt k1 k-2^2 (c k-1 + k2) [S] [P]^2
        + 2 c^2 kt k-2^3 (c k-1 + k2) [P]^3) / D
  R   = (kr (c^5 kt^2 k-1^2 + 2 c^4 kt^2 k-1 k2 + c^4 kt k-1^3 + c^4 kt k-1^2 k2
            + c^3 kt^2 k2^2 + c^3 kt kr k-1^2 + c^3 kt kr k-1 k2
            + 2 c^3 kt k-1^3 + 4 c^3 kt k-1^2 k2 + 2 c^3 kt k-1 k2^2
            + c^2 kt kr k-1^2 + 2 c^2 kt kr k-1 k2 + c^2 kt kr k2^2
            + 4 c^2 kt k-1^2 k2 + 5 c^2 kt k-1 k2^2 + c^2 kt k2^3 + 2 c^2 k-1^4
            + 4 c^2 k-1^3 k2 + 2 c^2 k-1^2 k2^2 + c kt kr k-1 k2 + c kt kr k2^2
            + 2 c kt k-1 k2^2 + 2 c kt k2^3 + 3 c kr k-1^3 + 6 c kr k-1^2 k2
            + 3 c kr k-1 k2^2 + 4 c k-1^3 k2 + 8 c k-1^2 k2^2 + 4 c k-1 k2^3
            + kr^2 k-1^2 + 2 kr^2 k-1 k2 + kr^2 k2^2 + 3 kr k-1^2 k2
            + 6 kr k-1 k2^2 + 3 kr k2^3 + 2 k-1^2 k2^2 + 4 k-1 k2^3 + 2 k2^4)
        + kr k1 (c^4 kt k-1^2 + 2 c^3 kt k-1^2 + 4 c^3 kt k-1 k2
            + 2 c^2 kt k-1 k2 + 3 c^2 kt k2^2 + 4 c k-1^3 + 8 c k-1^2 k2
            + 4 c k-1 k2^2 + 3 kr k-1^2 + 6 kr k-1 k2 + 3 kr k2^2 + 4 k-1^2 k2
            + 8 k-1 k2^2 + 4 k2^3) [S]
        + kr k-2 (c^4 kt k-1^2 + 2 c^3 kt k-1^2 + 4 c^3 kt k-1 k2
            + 2 c^2 kt k-1 k2 + 3 c^2 kt k2^2 + 4 c k-1^3 + 8 c k-1^2 k2
            + 4 c k-1 k2^2 + 3 kr k-1^2 + 6 kr k-1 k2 + 3 kr k2^2 + 4 k-1^2 k2
            + 8 k-1 k2^2 + 4 k2^3) [P]
        + 2 kr k1^2 (k-1^2 + 2 k-1 k2 + k2^2) [S]^2
        + 4 kr k1 k-2 (k-1^2 + 2 k-1 k2 + k2^2) [S] [P]
        + 2 kr k-2^2 (k-1^2 + 2 k-1 k2 + k2^2) [P]^2) / D
  Tab = (kt k1^2 (c^3 kt^2 + c^3 kt kr + c^3 kr k-1 + c^2 kt kr + c^2 kt k-1
            + c^2 kt k2 + c^2 kr^2 + c^2 kr k2 + 2 c kt k-1 + 2 c kt k2
            + 2 c kr k-1 + 2 c kr k2 + 2 k-1^2 + 4 k-1 k2 + 2 k2^2) [S]^2
        + 2 kt k1 k-2 (c^3 kt^2 + c^3 kt kr + c^3 kr k-1 + c^2 kt kr
            + c^2 kt k-1 + c^2 kt k2 + c^2 kr^2 + c^2 kr k2 + 2 c kt k-1
            + 2 c kt k2 + 2 c kr k-1 + 2 c kr k2 + 2 k-1^2 + 4 k-1 k2
            + 2 k2^2) [S] [P]
        + kt k-2^2 (c^3 kt^2 + c^3 kt kr + c^3 kr k-1 + c^2 kt kr + c^2 kt k-1
            + c^2 kt k2 + c^2 kr^2 + c^2 kr k2 + 2 c kt k-1 + 2 c kt k2
            + 2 c kr k-1 + 2 c kr k2 + 2 k-1^2 + 4 k-1 k2 + 2 k2^2) [P]^2
        + c kt k1^3 (2 c^2 kt + c kt + 3 c kr + 4 k-1 + 4 k2) [S]^3
        + 3 c kt k1^2 k-2 (2 c^2 kt + c kt + 3 c kr + 4 k-1 + 4 k2) [S]^2 [P]
        + 3 c kt k1 k-2^2 (2 c^2 kt + c kt + 3 c kr + 4 k-1 + 4 k2) [S] [P]^2
        + c kt k-2^3 (2 c^2 kt + c kt + 3 c kr + 4 k-1 + 4 k2) [P]^3
        + 2 c^2 kt k1^4 [S]^4
        + 8 c^2 kt k1^3 k-2 [S]^3 [P]
        + 12 c^2 kt k1^2 k-2^2 [S]^2 [P]^2
        + 8 c^2 kt k1 k-2^3 [S] [P]^3
        + 2 c^2 kt k-2^4 [P]^4) / D
  Rb  = (kr k1 (c^4 kt k-1^2 + c^3 kt^2 k-1 + c^3 kt kr k-1 + 2 c^3 kt k-1 k2
            + c^2 kt^2 k2 + c^2 kt kr k2 + c^2 kt k2^2 + 2 c^2 k-1^3
            + 2 c^2 k-1^2 k2 + 2 c kt k-1^2 + 2 c kt k-1 k2 + 3 c kr k-1^2
            + 3 c kr k-1 k2 + 4 c k-1^2 k2 + 4 c k-1 k2^2 + kt kr k-1 + kt kr k2
            + 2 kt k-1 k2 + 2 kt k2^2 + kr^2 k-1 + kr^2 k2 + 3 kr k-1 k2
            + 3 kr k2^2 + 2 k-1 k2^2 + 2 k2^3) [S]
        + kr k-2 (c^4 kt k-1^2 + c^3 kt^2 k-1 + c^3 kt kr k-1 + 2 c^3 kt k-1 k2
            + c^2 kt^2 k2 + c^2 kt kr k2 + c^2 kt k2^2 + 2 c^2 k-1^3
            + 2 c^2 k-1^2 k2 + 2 c kt k-1^2 + 2 c kt k-1 k2 + 3 c kr k-1^2
            + 3 c kr k-1 k2 + 4 c k-1^2 k2 + 4 c k-1 k2^2 + kt kr k-1 + kt kr k2
            + 2 kt k-1 k2 + 2 kt k2^2 + kr^2 k-1 + kr^2 k2 + 3 kr k-1 k2
            + 3 kr k2^2 + 2 k-1 k2^2 + 2 k2^3) [P]
        + kr k1^2 (2 c^3 kt k-1 + 2 c^2 kt k2 + 4 c k-1^2 + 4 c k-1 k2 + kt k-1
            + kt k2 + 3 kr k-1 + 3 kr k2 + 4 k-1 k2 + 4 k2^2) [S]^2
        + 2 kr k1 k-2 (2 c^3 kt k-1 + 2 c^2 kt k2 + 4 c k-1^2 + 4 c k-1 k2
            + kt k-1 + kt k2 + 3 kr k-1 + 3 kr k2 + 4 k-1 k2 + 4 k2^2) [S] [P]
        + kr k-2^2 (2 c^3 kt k-1 + 2 c^2 kt k2 + 4 c k-1^2 + 4 c k-1 k2 + kt k-1
            + kt k2 + 3 kr k-1 + 3 kr k2 + 4 k-1 k2 + 4 k2^2) [P]^2
        + 2 kr k1^3 (k-1 + k2) [S]^3
        + 6 kr k1^2 k-2 (k-1 + k2) [S]^2 [P]
        + 6 kr k1 k-2^2 (k-1 + k2) [S] [P]^2
        + 2 kr k-2^3 (k-1 + k2) [P]^3) / D
  Ra  = (kr k1 (c^4 kt k-1^2 + c^3 kt^2 k-1 + c^3 kt kr k-1 + 2 c^3 kt k-1 k2
            + c^2 kt^2 k2 + c^2 kt kr k2 + c^2 kt k2^2 + 2 c^2 k-1^3
            + 2 c^2 k-1^2 k2 + 2 c kt k-1^2 + 2 c kt k-1 k2 + 3 c kr k-1^2
            + 3 c kr k-1 k2 + 4 c k-1^2 k2 + 4 c k-1 k2^2 + kt kr k-1 + kt kr k2
            + 2 kt k-1 k2 + 2 kt k2^2 + kr^2 k-1 + kr^2 k2 + 3 kr k-1 k2
            + 3 kr k2^2 + 2 k-1 k2^2 + 2 k2^3) [S]
        + kr k-2 (c^4 kt k-1^2 + c^3 kt^2 k-1 + c^3 kt kr k-1 + 2 c^3 kt k-1 k2
            + c^2 kt^2 k2 + c^2 kt kr k2 + c^2 kt k2^2 + 2 c^2 k-1^3
            + 2 c^2 k-1^2 k2 + 2 c kt k-1^2 + 2 c kt k-1 k2 + 3 c kr k-1^2
            + 3 c kr k-1 k2 + 4 c k-1^2 k2 + 4 c k-1 k2^2 + kt kr k-1 + kt kr k2
            + 2 kt k-1 k2 + 2 kt k2^2 + kr^2 k-1 + kr^2 k2 + 3 kr k-1 k2
            + 3 kr k2^2 + 2 k-1 k2^2 + 2 k2^3) [P]
        + kr k1^2 (2 c^3 kt k-1 + 2 c^2 kt k2 + 4 c k-1^2 + 4 c k-1 k2 + kt k-1
            + kt k2 + 3 kr k-1 + 3 kr k2 + 4 k-1 k2 + 4 k2^2) [S]^2
        + 2 kr k1 k-2 (2 c^3 kt k-1 + 2 c^2 kt k2 + 4 c k-1^2 + 4 c k-1 k2
            + kt k-1 + kt k2 + 3 kr k-1 + 3 kr k2 + 4 k-1 k2 + 4 k2^2) [S] [P]
        + kr k-2^2 (2 c^3 kt k-1 + 2 c^2 kt k2 + 4 c k-1^2 + 4 c k-1 k2 + kt k-1
            + kt k2 + 3 kr k-1 + 3 kr k2 + 4 k-1 k2 + 4 k2^2) [P]^2
        + 2 kr k1^3 (k-1 + k2) [S]^3
        + 6 kr k1^2 k-2 (k-1 + k2) [S]^2 [P]
        + 6 kr k1 k-2^2 (k-1 + k2) [S] [P]^2
        + 2 kr k-2^3 (k-1 + k2) [P]^3) / D

  D   = (c^5 kt^3 k-1^2 + c^5 kt^2 kr k-1^2 + 2 c^4 kt^3 k-1 k2
            + 2 c^4 kt^2 kr k-1 k2 + c^4 kt^2 k-1^3 + c^4 kt^2 k-1^2 k2
            + c^4 kt kr k-1^3 + c^4 kt kr k-1^2 k2 + c^3 kt^3 k2^2
            + c^3 kt^2 kr k-1^2 + c^3 kt^2 kr k-1 k2 + c^3 kt^2 kr k2^2
            + 2 c^3 kt^2 k-1^3 + 4 c^3 kt^2 k-1^2 k2 + 2 c^3 kt^2 k-1 k2^2
            + c^3 kt kr^2 k-1^2 + c^3 kt kr^2 k-1 k2 + 2 c^3 kt kr k-1^3
            + 4 c^3 kt kr k-1^2 k2 + 2 c^3 kt kr k-1 k2^2 + c^2 kt^2 kr k-1^2
            + 2 c^2 kt^2 kr k-1 k2 + c^2 kt^2 kr k2^2 + 4 c^2 kt^2 k-1^2 k2
            + 5 c^2 kt^2 k-1 k2^2 + c^2 kt^2 k2^3 + c^2 kt kr^2 k-1^2
            + 2 c^2 kt kr^2 k-1 k2 + c^2 kt kr^2 k2^2 + 4 c^2 kt kr k-1^2 k2
            + 5 c^2 kt kr k-1 k2^2 + c^2 kt kr k2^3 + 2 c^2 kt k-1^4
            + 4 c^2 kt k-1^3 k2 + 2 c^2 kt k-1^2 k2^2 + 2 c^2 kr k-1^4
            + 4 c^2 kr k-1^3 k2 + 2 c^2 kr k-1^2 k2^2 + c kt^2 kr k-1 k2
            + c kt^2 kr k2^2 + 2 c kt^2 k-1 k2^2 + 2 c kt^2 k2^3
            + c kt kr^2 k-1 k2 + c kt kr^2 k2^2 + 3 c kt kr k-1^3
            + 6 c kt kr k-1^2 k2 + 5 c kt kr k-1 k2^2 + 2 c kt kr k2^3
            + 4 c kt k-1^3 k2 + 8 c kt k-1^2 k2^2 + 4 c kt k-1 k2^3
            + 3 c kr^2 k-1^3 + 6 c kr^2 k-1^2 k2 + 3 c kr^2 k-1 k2^2
            + 4 c kr k-1^3 k2 + 8 c kr k-1^2 k2^2 + 4 c kr k-1 k2^3
            + kt kr^2 k-1^2 + 2 kt kr^2 k-1 k2 + kt kr^2 k2^2 + 3 kt kr k-1^2 k2
            + 6 kt kr k-1 k2^2 + 3 kt kr k2^3 + 2 kt k-1^2 k2^2 + 4 kt k-1 k2^3
            + 2 kt k2^4 + kr^3 k-1^2 + 2 kr^3 k-1 k2 + kr^3 k2^2
            + 3 kr^2 k-1^2 k2 + 6 kr^2 k-1 k2^2 + 3 kr^2 k2^3 + 2 kr k-1^2 k2^2
            + 4 kr k-1 k2^3 + 2 kr k2^4)
        + k1 (2 c^5 kt^2 k-1^2 + 2 c^4 kt^3 k-1 + 2 c^4 kt^2 kr k-1
            + c^4 kt^2 k-1^2 + 4 c^4 kt^2 k-1 k2 + 3 c^4 kt kr k-1^2
            + 2 c^3 kt^3 k2 + 2 c^3 kt^2 kr k-1 + 2 c^3 kt^2 kr k2
            + 2 c^3 kt^2 k-1^2 + 4 c^3 kt^2 k-1 k2 + 2 c^3 kt^2 k2^2
            + 2 c^3 kt kr^2 k-1 + 2 c^3 kt kr k-1^2 + 8 c^3 kt kr k-1 k2
            + 4 c^3 kt k-1^3 + 4 c^3 kt k-1^2 k2 + 2 c^2 kt^2 kr k2
            + 4 c^2 kt^2 k-1^2 + 6 c^2 kt^2 k-1 k2 + 3 c^2 kt^2 k2^2
            + 2 c^2 kt kr^2 k2 + 6 c^2 kt kr k-1^2 + 8 c^2 kt kr k-1 k2
            + 5 c^2 kt kr k2^2 + 8 c^2 kt k-1^2 k2 + 8 c^2 kt k-1 k2^2
            + 4 c^2 kr k-1^3 + 4 c^2 kr k-1^2 k2 + 2 c kt^2 kr k-1
            + 2 c kt^2 kr k2 + 4 c kt^2 k-1 k2 + 4 c kt^2 k2^2 + 2 c kt kr^2 k-1
            + 2 c kt kr^2 k2 + 4 c kt kr k-1^2 + 10 c kt kr k-1 k2
            + 6 c kt kr k2^2 + 4 c kt k-1^3 + 8 c kt k-1^2 k2 + 8 c kt k-1 k2^2
            + 4 c kt k2^3 + 6 c kr^2 k-1^2 + 6 c kr^2 k-1 k2 + 4 c kr k-1^3
            + 16 c kr k-1^2 k2 + 12 c kr k-1 k2^2 + 2 kt kr^2 k-1 + 2 kt kr^2 k2
            + 3 kt kr k-1^2 + 10 kt kr k-1 k2 + 7 kt kr k2^2 + 4 kt k-1^2 k2
            + 8 kt k-1 k2^2 + 4 kt k2^3 + 2 kr^3 k-1 + 2 kr^3 k2 + 3 kr^2 k-1^2
            + 12 kr^2 k-1 k2 + 9 kr^2 k2^2 + 4 kr k-1^2 k2 + 12 kr k-1 k2^2
            + 8 kr k2^3) [S]
        + k-2 (2 c^5 kt^2 k-1^2 + 2 c^4 kt^3 k-1 + 2 c^4 kt^2 kr k-1
            + c^4 kt^2 k-1^2 + 4 c^4 kt^2 k-1 k2 + 3 c^4 kt kr k-1^2
            + 2 c^3 kt^3 k2 + 2 c^3 kt^2 kr k-1 + 2 c^3 kt^2 kr k2
            + 2 c^3 kt^2 k-1^2 + 4 c^3 kt^2 k-1 k2 + 2 c^3 kt^2 k2^2
            + 2 c^3 kt kr^2 k-1 + 2 c^3 kt kr k-1^2 + 8 c^3 kt kr k-1 k2
            + 4 c^3 kt k-1^3 + 4 c^3 kt k-1^2 k2 + 2 c^2 kt^2 kr k2
            + 4 c^2 kt^2 k-1^2 + 6 c^2 kt^2 k-1 k2 + 3 c^2 kt^2 k2^2
            + 2 c^2 kt kr^2 k2 + 6 c^2 kt kr k-1^2 + 8 c^2 kt kr k-1 k2
            + 5 c^2 kt kr k2^2 + 8 c^2 kt k-1^2 k2 + 8 c^2 kt k-1 k2^2
            + 4 c^2 kr k-1^3 + 4 c^2 kr k-1^2 k2 + 2 c kt^2 kr k-1
            + 2 c kt^2 kr k2 + 4 c kt^2 k-1 k2 + 4 c kt^2 k2^2 + 2 c kt kr^2 k-1
            + 2 c kt kr^2 k2 + 4 c kt kr k-1^2 + 10 c kt kr k-1 k2
            + 6 c kt kr k2^2 + 4 c kt k-1^3 + 8 c kt k-1^2 k2 + 8 c kt k-1 k2^2
            + 4 c kt k2^3 + 6 c kr^2 k-1^2 + 6 c kr^2 k-1 k2 + 4 c kr k-1^3
            + 16 c kr k-1^2 k2 + 12 c kr k-1 k2^2 + 2 kt kr^2 k-1 + 2 kt kr^2 k2
            + 3 kt kr k-1^2 + 10 kt kr k-1 k2 + 7 kt kr k2^2 + 4 kt k-1^2 k2
            + 8 kt k-1 k2^2 + 4 kt k2^3 + 2 kr^3 k-1 + 2 kr^3 k2 + 3 kr^2 k-1^2
            + 12 kr^2 k-1 k2 + 9 kr^2 k2^2 + 4 kr k-1^2 k2 + 12 kr k-1 k2^2
            + 8 kr k2^3) [P]
        + k1^2 (4 c^4 kt^2 k-1 + 2 c^4 kt k-1^2 + c^3 kt^3 + c^3 kt^2 kr
            + 2 c^3 kt^2 k-1 + 4 c^3 kt^2 k2 + 7 c^3 kt kr k-1 + 4 c^3 kt k-1 k2
            + c^2 kt^2 kr + c^2 kt^2 k-1 + 3 c^2 kt^2 k2 + c^2 kt kr^2
            + 7 c^2 kt kr k2 + 8 c^2 kt k-1^2 + 8 c^2 kt k-1 k2 + 2 c^2 kt k2^2
            + 2 c^2 kr k-1^2 + c kt^2 kr + 2 c kt^2 k-1 + 2 c kt^2 k2
            + c kt kr^2 + 8 c kt kr k-1 + 6 c kt kr k2 + 8 c kt k-1 k2
            + 8 c kt k2^2 + 3 c kr^2 k-1 + 8 c kr k-1^2 + 12 c kr k-1 k2
            + kt kr^2 + 3 kt kr k-1 + 5 kt kr k2 + 2 kt k-1^2 + 4 kt k-1 k2
            + 2 kt k2^2 + kr^3 + 6 kr^2 k-1 + 9 kr^2 k2 + 2 kr k-1^2
            + 12 kr k-1 k2 + 12 kr k2^2) [S]^2
        + 2 k1 k-2 (4 c^4 kt^2 k-1 + 2 c^4 kt k-1^2 + c^3 kt^3 + c^3 kt^2 kr
            + 2 c^3 kt^2 k-1 + 4 c^3 kt^2 k2 + 7 c^3 kt kr k-1 + 4 c^3 kt k-1 k2
            + c^2 kt^2 kr + c^2 kt^2 k-1 + 3 c^2 kt^2 k2 + c^2 kt kr^2
            + 7 c^2 kt kr k2 + 8 c^2 kt k-1^2 + 8 c^2 kt k-1 k2 + 2 c^2 kt k2^2
            + 2 c^2 kr k-1^2 + c kt^2 kr + 2 c kt^2 k-1 + 2 c kt^2 k2
            + c kt kr^2 + 8 c kt kr k-1 + 6 c kt kr k2 + 8 c kt k-1 k2
            + 8 c kt k2^2 + 3 c kr^2 k-1 + 8 c kr k-1^2 + 12 c kr k-1 k2
            + kt kr^2 + 3 kt kr k-1 + 5 kt kr k2 + 2 kt k-1^2 + 4 kt k-1 k2
            + 2 kt k2^2 + kr^3 + 6 kr^2 k-1 + 9 kr^2 k2 + 2 kr k-1^2
            + 12 kr k-1 k2 + 12 kr k2^2) [S] [P]
        + k-2^2 (4 c^4 kt^2 k-1 + 2 c^4 kt k-1^2 + c^3 kt^3 + c^3 kt^2 kr
            + 2 c^3 kt^2 k-1 + 4 c^3 kt^2 k2 + 7 c^3 kt kr k-1 + 4 c^3 kt k-1 k2
            + c^2 kt^2 kr + c^2 kt^2 k-1 + 3 c^2 kt^2 k2 + c^2 kt kr^2
            + 7 c^2 kt kr k2 + 8 c^2 kt k-1^2 + 8 c^2 kt k-1 k2 + 2 c^2 kt k2^2
            + 2 c^2 kr k-1^2 + c kt^2 kr + 2 c kt^2 k-1 + 2 c kt^2 k2
            + c kt kr^2 + 8 c kt kr k-1 + 6 c kt kr k2 + 8 c kt k-1 k2
            + 8 c kt k2^2 + 3 c kr^2 k-1 + 8 c kr k-1^2 + 12 c kr k-1 k2
            + kt kr^2 + 3 kt kr k-1 + 5 kt kr k2 + 2 kt k-1^2 + 4 kt k-1 k2
            + 2 kt k2^2 + kr^3 + 6 kr^2 k-1 + 9 kr^2 k2 + 2 kr k-1^2
            + 12 kr k-1 k2 + 12 kr k2^2) [P]^2
        + k1^3 (2 c^3 kt^2 + 4 c^3 kt k-1 + c^2 kt^2 + 3 c^2 kt kr + 4 c^2 kt k2
            + 2 c kt kr + 4 c kt k-1 + 4 c kt k2 + 4 c kr k-1 + kt kr + 3 kr^2
            + 4 kr k-1 + 8 kr k2) [S]^3
        + 3 k1^2 k-2 (2 c^3 kt^2 + 4 c^3 kt k-1 + c^2 kt^2 + 3 c^2 kt kr
            + 4 c^2 kt k2 + 2 c kt kr + 4 c kt k-1 + 4 c kt k2 + 4 c kr k-1
            + kt kr + 3 kr^2 + 4 kr k-1 + 8 kr k2) [S]^2 [P]
        + 3 k1 k-2^2 (2 c^3 kt^2 + 4 c^3 kt k-1 + c^2 kt^2 + 3 c^2 kt kr
            + 4 c^2 kt k2 + 2 c kt kr + 4 c kt k-1 + 4 c kt k2 + 4 c kr k-1
            + kt kr + 3 kr^2 + 4 kr k-1 + 8 kr k2) [S] [P]^2
        + k-2^3 (2 c^3 kt^2 + 4 c^3 kt k-1 + c^2 kt^2 + 3 c^2 kt kr
            + 4 c^2 kt k2 + 2 c kt kr + 4 c kt k-1 + 4 c kt k2 + 4 c kr k-1
            + kt kr + 3 kr^2 + 4 kr k-1 + 8 kr k2) [P]^3
        + 2 k1^4 (c^2 kt + kr) [S]^4
        + 8 k1^3 k-2 (c^2 kt + kr) [S]^3 [P]
        + 12 k1^2 k-2^2 (c^2 kt + kr) [S]^2 [P]^2
        + 8 k1 k-2^3 (c^2 kt + kr) [S] [P]^3
        + 2 k-2^4 (c^2 kt + kr) [P]^4

Limiting rate when S is plentiful

  v/[E]t -> 2 k2

Kinetic constants for S

  There are none, since the rate isn't kcat [S] / (Km + [S]).
  For an initial rate, leave out a product with --without.
