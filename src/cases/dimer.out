Rate law (v is the net release of P, and [E]t is the total enzyme)

           2 k1 k2 (2 k-1^3 c^2 kr + 2 k-1^3 c kt + 2 k-1^2 k2 c^2 kr
               + 4 k-1^2 k2 c kt + 4 k-1^2 k2 c kr + 2 k-1^2 k2 kt
               + k-1^2 c^4 kt kr + k-1^2 c^3 kt^2 + 2 k-1^2 c^2 kt^2
               + 2 k-1^2 c^2 kt kr + 2 k-1^2 c kt kr + 3 k-1^2 c kr^2
               + k-1^2 kt kr + 2 k-1 k2^2 c kt + 4 k-1 k2^2 c kr + 4 k-1 k2^2 kt
               + 2 k-1 k2^2 kr + k-1 k2 c^3 kt^2 + 2 k-1 k2 c^3 kt kr
               + 3 k-1 k2 c^2 kt^2 + 2 k-1 k2 c^2 kt kr + 2 k-1 k2 c kt^2
               + 4 k-1 k2 c kt kr + 3 k-1 k2 c kr^2 + 4 k-1 k2 kt kr
               + 3 k-1 k2 kr^2 + k-1 c^4 kt^3 + k-1 c^4 kt^2 kr
               + k-1 c^3 kt^2 kr + k-1 c^3 kt kr^2 + k-1 c kt^2 kr
               + k-1 c kt kr^2 + k-1 kt kr^2 + k-1 kr^3 + 2 k2^3 kt + 2 k2^3 kr
               + k2^2 c^2 kt^2 + k2^2 c^2 kt kr + 2 k2^2 c kt^2 + 2 k2^2 c kt kr
               + 3 k2^2 kt kr + 3 k2^2 kr^2 + k2 c^3 kt^3 + k2 c^3 kt^2 kr
               + k2 c^2 kt^2 kr + k2 c^2 kt kr^2 + k2 c kt^2 kr + k2 c kt kr^2
               + k2 kt kr^2 + k2 kr^3) [S]
           - 2 k-1 k-2 (2 k-1^3 c^2 kt + 2 k-1^3 c^2 kr + 4 k-1^2 k2 c^2 kt
               + 2 k-1^2 k2 c^2 kr + 2 k-1^2 k2 c kt + 4 k-1^2 k2 c kr
               + k-1^2 c^4 kt^2 + k-1^2 c^4 kt kr + 2 k-1^2 c^3 kt^2
               + 2 k-1^2 c^3 kt kr + 3 k-1^2 c kt kr + 3 k-1^2 c kr^2
               + 2 k-1 k2^2 c^2 kt + 4 k-1 k2^2 c kt + 4 k-1 k2^2 c kr
               + 2 k-1 k2^2 kr + k-1 k2 c^4 kt^2 + 3 k-1 k2 c^3 kt^2
               + 4 k-1 k2 c^3 kt kr + 2 k-1 k2 c^2 kt^2 + 2 k-1 k2 c^2 kt kr
               + 4 k-1 k2 c kt kr + 3 k-1 k2 c kr^2 + 2 k-1 k2 kt kr
               + 3 k-1 k2 kr^2 + k-1 c^5 kt^3 + k-1 c^5 kt^2 kr
               + k-1 c^3 kt^2 kr + k-1 c^3 kt kr^2 + k-1 c^2 kt^2 kr
               + k-1 c^2 kt kr^2 + k-1 kt kr^2 + k-1 kr^3 + 2 k2^3 c kt
               + 2 k2^3 kr + k2^2 c^3 kt^2 + 2 k2^2 c^2 kt^2 + 3 k2^2 c^2 kt kr
               + k2^2 c kt kr + 2 k2^2 kt kr + 3 k2^2 kr^2 + k2 c^4 kt^3
               + k2 c^4 kt^2 kr + 2 k2 c^2 kt^2 kr + 2 k2 c^2 kt kr^2
               + k2 kt kr^2 + k2 kr^3) [P]
           + 2 k1^2 k2 (4 k-1^2 c^2 kt + 2 k-1^2 c^2 kr + 4 k-1^2 c kr
               + 2 k-1^2 kt + 4 k-1 k2 c^2 kt + 4 k-1 k2 c kt + 8 k-1 k2 c kr
               + 4 k-1 k2 kt + 4 k-1 k2 kr + 2 k-1 c^4 kt^2 + k-1 c^3 kt^2
               + 4 k-1 c^3 kt kr + k-1 c^2 kt^2 + 2 k-1 c kt^2 + 6 k-1 c kt kr
               + 3 k-1 c kr^2 + 2 k-1 kt kr + 3 k-1 kr^2 + 4 k2^2 c kt
               + 2 k2^2 kt + 6 k2^2 kr + 2 k2 c^3 kt^2 + 2 k2 c^2 kt^2
               + 4 k2 c^2 kt kr + 2 k2 c kt^2 + 4 k2 c kt kr + 4 k2 kt kr
               + 6 k2 kr^2 + c^3 kt^3 + c^3 kt^2 kr + c^2 kt^2 kr + c^2 kt kr^2
               + c kt^2 kr + c kt kr^2 + kt kr^2 + kr^3) [S]^2
           + 2 k1 k-2 (2 k-1^2 k2 c^2 kr + 2 k-1^2 k2 kt + 2 k-1 k2^2 c kt
               + 8 k-1 k2^2 c kr + 4 k-1 k2^2 kt + 2 k-1 k2 c^3 kt kr
               + 2 k-1 k2 c kt^2 + 6 k-1 k2 c kt kr + 3 k-1 k2 c kr^2
               + 4 k2^3 c kt + 2 k2^3 kt + 6 k2^3 kr + 2 k2^2 c^3 kt^2
               + 2 k2^2 c^2 kt^2 + 4 k2^2 c^2 kt kr + 2 k2^2 c kt^2
               + 4 k2^2 c kt kr + 4 k2^2 kt kr + 6 k2^2 kr^2 + k2 c^3 kt^3
               + k2 c^3 kt^2 kr + k2 c^2 kt^2 kr + k2 c^2 kt kr^2 + k2 c kt^2 kr
               + k2 c kt kr^2 + k2 kt kr^2 + k2 kr^3 - 4 k-1^3 c^3 kt
               - 2 k-1^3 c^2 kr - 2 k-1^3 c kt - 4 k-1^3 c kr
               - 4 k-1^2 k2 c^3 kt - 4 k-1^2 k2 c kt - 4 k-1^2 k2 c kr
               - 4 k-1^2 k2 kr - 2 k-1^2 c^5 kt^2 - k-1^2 c^4 kt^2
               - 2 k-1^2 c^4 kt kr - k-1^2 c^3 kt^2 - 2 k-1^2 c^3 kt kr
               - 2 k-1^2 c^2 kt^2 - 4 k-1^2 c^2 kt kr - 2 k-1^2 c kt kr
               - 3 k-1^2 c kr^2 - 2 k-1^2 kt kr - 3 k-1^2 kr^2 - 2 k-1 k2^2 kr
               - k-1 k2 c^3 kt^2 - k-1 k2 c^2 kt^2 - 6 k-1 k2 c^2 kt kr
               - 2 k-1 k2 kt kr - 3 k-1 k2 kr^2 - k-1 c^4 kt^3 - k-1 c^4 kt^2 kr
               - k-1 c^3 kt^2 kr - k-1 c^3 kt kr^2 - k-1 c kt^2 kr
               - k-1 c kt kr^2 - k-1 kt kr^2 - k-1 kr^3) [S] [P]
           - 2 k-1 k-2^2 (4 k-1^2 c^3 kt + 2 k-1^2 c^2 kr + 2 k-1^2 c kt
               + 4 k-1^2 c kr + 4 k-1 k2 c^3 kt + 4 k-1 k2 c^2 kt
               + 4 k-1 k2 c kt + 8 k-1 k2 c kr + 4 k-1 k2 kr + 2 k-1 c^5 kt^2
               + k-1 c^4 kt^2 + 2 k-1 c^4 kt kr + k-1 c^3 kt^2 + 2 k-1 c^3 kt kr
               + 2 k-1 c^2 kt^2 + 4 k-1 c^2 kt kr + 2 k-1 c kt kr + 3 k-1 c kr^2
               + 2 k-1 kt kr + 3 k-1 kr^2 + 4 k2^2 c^2 kt + 2 k2^2 c kt
               + 6 k2^2 kr + 2 k2 c^4 kt^2 + 2 k2 c^3 kt^2 + 2 k2 c^3 kt kr
               + 2 k2 c^2 kt^2 + 6 k2 c^2 kt kr + 4 k2 kt kr + 6 k2 kr^2
               + c^4 kt^3 + c^4 kt^2 kr + c^3 kt^2 kr + c^3 kt kr^2 + c kt^2 kr
               + c kt kr^2 + kt kr^2 + kr^3) [P]^2
           + 2 k1^3 k2 (2 k-1 c^3 kt + 4 k-1 c kt + 4 k-1 c kr + 2 k-1 kr
               + 2 k2 c^2 kt + 4 k2 c kt + 6 k2 kr + 2 c^3 kt^2 + c^2 kt^2
               + 3 c^2 kt kr + 2 c kt kr + kt kr + 3 kr^2) [S]^3
           + 2 k1^2 k-2 (2 k-1 k2 c^3 kt + 8 k-1 k2 c kt + 8 k-1 k2 c kr
               + 4 k2^2 c^2 kt + 8 k2^2 c kt + 12 k2^2 kr + 4 k2 c^3 kt^2
               + 2 k2 c^2 kt^2 + 6 k2 c^2 kt kr + 4 k2 c kt kr + 2 k2 kt kr
               + 6 k2 kr^2 - 2 k-1^2 c^4 kt - 4 k-1^2 c^2 kt - 4 k-1^2 c kr
               - 2 k-1^2 kr - 4 k-1 k2 c^2 kt - 2 k-1 k2 kr - 2 k-1 c^4 kt^2
               - k-1 c^3 kt^2 - 3 k-1 c^3 kt kr - 2 k-1 c kt kr - k-1 kt kr
               - 3 k-1 kr^2) [S]^2 [P]
           + 2 k1 k-2^2 (4 k-1 k2 c kt + 4 k-1 k2 c kr + 2 k2^2 c^2 kt
               + 4 k2^2 c kt + 6 k2^2 kr + 2 k2 c^3 kt^2 + k2 c^2 kt^2
               + 3 k2 c^2 kt kr + 2 k2 c kt kr + k2 kt kr + 3 k2 kr^2
               - 4 k-1^2 c^4 kt - 8 k-1^2 c^2 kt - 8 k-1^2 c kr - 4 k-1^2 kr
               - 2 k-1 k2 c^3 kt - 8 k-1 k2 c^2 kt - 10 k-1 k2 kr
               - 4 k-1 c^4 kt^2 - 2 k-1 c^3 kt^2 - 6 k-1 c^3 kt kr
               - 4 k-1 c kt kr - 2 k-1 kt kr - 6 k-1 kr^2) [S] [P]^2
           - 2 k-1 k-2^3 (2 k-1 c^4 kt + 4 k-1 c^2 kt + 4 k-1 c kr + 2 k-1 kr
               + 2 k2 c^3 kt + 4 k2 c^2 kt + 6 k2 kr + 2 c^4 kt^2 + c^3 kt^2
               + 3 c^3 kt kr + 2 c kt kr + kt kr + 3 kr^2) [P]^3
           + 4 k1^4 k2 (c^2 kt + kr) [S]^4
           + 4 k1^3 k-2 (3 k2 c^2 kt + 3 k2 kr - k-1 c^3 kt - k-1 kr) [S]^3 [P]
           + 12 k1^2 k-2^2 (k2 c^2 kt + k2 kr - k-1 c^3 kt - k-1 kr) [S]^2 [P]^2
           + 4 k1 k-2^3 (k2 c^2 kt + k2 kr - 3 k-1 c^3 kt - 3 k-1 kr) [S] [P]^3
           - 4 k-1 k-2^4 (c^3 kt + kr) [P]^4
  v/[E]t = ---------------------------------------------------------------------
           (2 k-1^4 c^2 kt + 2 k-1^4 c^2 kr + 4 k-1^3 k2 c^2 kt
               + 4 k-1^3 k2 c^2 kr + 4 k-1^3 k2 c kt + 4 k-1^3 k2 c kr
               + k-1^3 c^4 kt^2 + k-1^3 c^4 kt kr + 2 k-1^3 c^3 kt^2
               + 2 k-1^3 c^3 kt kr + 3 k-1^3 c kt kr + 3 k-1^3 c kr^2
               + 2 k-1^2 k2^2 c^2 kt + 2 k-1^2 k2^2 c^2 kr + 8 k-1^2 k2^2 c kt
               + 8 k-1^2 k2^2 c kr + 2 k-1^2 k2^2 kt + 2 k-1^2 k2^2 kr
               + k-1^2 k2 c^4 kt^2 + k-1^2 k2 c^4 kt kr + 4 k-1^2 k2 c^3 kt^2
               + 4 k-1^2 k2 c^3 kt kr + 4 k-1^2 k2 c^2 kt^2
               + 4 k-1^2 k2 c^2 kt kr + 6 k-1^2 k2 c kt kr + 6 k-1^2 k2 c kr^2
               + 3 k-1^2 k2 kt kr + 3 k-1^2 k2 kr^2 + k-1^2 c^5 kt^3
               + k-1^2 c^5 kt^2 kr + k-1^2 c^3 kt^2 kr + k-1^2 c^3 kt kr^2
               + k-1^2 c^2 kt^2 kr + k-1^2 c^2 kt kr^2 + k-1^2 kt kr^2
               + k-1^2 kr^3 + 4 k-1 k2^3 c kt + 4 k-1 k2^3 c kr + 4 k-1 k2^3 kt
               + 4 k-1 k2^3 kr + 2 k-1 k2^2 c^3 kt^2 + 2 k-1 k2^2 c^3 kt kr
               + 5 k-1 k2^2 c^2 kt^2 + 5 k-1 k2^2 c^2 kt kr + 2 k-1 k2^2 c kt^2
               + 5 k-1 k2^2 c kt kr + 3 k-1 k2^2 c kr^2 + 6 k-1 k2^2 kt kr
               + 6 k-1 k2^2 kr^2 + 2 k-1 k2 c^4 kt^3 + 2 k-1 k2 c^4 kt^2 kr
               + k-1 k2 c^3 kt^2 kr + k-1 k2 c^3 kt kr^2 + 2 k-1 k2 c^2 kt^2 kr
               + 2 k-1 k2 c^2 kt kr^2 + k-1 k2 c kt^2 kr + k-1 k2 c kt kr^2
               + 2 k-1 k2 kt kr^2 + 2 k-1 k2 kr^3 + 2 k2^4 kt + 2 k2^4 kr
               + k2^3 c^2 kt^2 + k2^3 c^2 kt kr + 2 k2^3 c kt^2 + 2 k2^3 c kt kr
               + 3 k2^3 kt kr + 3 k2^3 kr^2 + k2^2 c^3 kt^3 + k2^2 c^3 kt^2 kr
               + k2^2 c^2 kt^2 kr + k2^2 c^2 kt kr^2 + k2^2 c kt^2 kr
               + k2^2 c kt kr^2 + k2^2 kt kr^2 + k2^2 kr^3)
           + k1 (4 k-1^3 c^3 kt + 4 k-1^3 c^2 kr + 4 k-1^3 c kt + 4 k-1^3 c kr
               + 4 k-1^2 k2 c^3 kt + 8 k-1^2 k2 c^2 kt + 4 k-1^2 k2 c^2 kr
               + 8 k-1^2 k2 c kt + 16 k-1^2 k2 c kr + 4 k-1^2 k2 kt
               + 4 k-1^2 k2 kr + 2 k-1^2 c^5 kt^2 + k-1^2 c^4 kt^2
               + 3 k-1^2 c^4 kt kr + 2 k-1^2 c^3 kt^2 + 2 k-1^2 c^3 kt kr
               + 4 k-1^2 c^2 kt^2 + 6 k-1^2 c^2 kt kr + 4 k-1^2 c kt kr
               + 6 k-1^2 c kr^2 + 3 k-1^2 kt kr + 3 k-1^2 kr^2
               + 8 k-1 k2^2 c^2 kt + 8 k-1 k2^2 c kt + 12 k-1 k2^2 c kr
               + 8 k-1 k2^2 kt + 12 k-1 k2^2 kr + 4 k-1 k2 c^4 kt^2
               + 4 k-1 k2 c^3 kt^2 + 8 k-1 k2 c^3 kt kr + 6 k-1 k2 c^2 kt^2
               + 8 k-1 k2 c^2 kt kr + 4 k-1 k2 c kt^2 + 10 k-1 k2 c kt kr
               + 6 k-1 k2 c kr^2 + 10 k-1 k2 kt kr + 12 k-1 k2 kr^2
               + 2 k-1 c^4 kt^3 + 2 k-1 c^4 kt^2 kr + 2 k-1 c^3 kt^2 kr
               + 2 k-1 c^3 kt kr^2 + 2 k-1 c kt^2 kr + 2 k-1 c kt kr^2
               + 2 k-1 kt kr^2 + 2 k-1 kr^3 + 4 k2^3 c kt + 4 k2^3 kt
               + 8 k2^3 kr + 2 k2^2 c^3 kt^2 + 3 k2^2 c^2 kt^2
               + 5 k2^2 c^2 kt kr + 4 k2^2 c kt^2 + 6 k2^2 c kt kr
               + 7 k2^2 kt kr + 9 k2^2 kr^2 + 2 k2 c^3 kt^3 + 2 k2 c^3 kt^2 kr
               + 2 k2 c^2 kt^2 kr + 2 k2 c^2 kt kr^2 + 2 k2 c kt^2 kr
               + 2 k2 c kt kr^2 + 2 k2 kt kr^2 + 2 k2 kr^3) [S]
           + k-2 (4 k-1^3 c^3 kt + 4 k-1^3 c^2 kr + 4 k-1^3 c kt + 4 k-1^3 c kr
               + 4 k-1^2 k2 c^3 kt + 8 k-1^2 k2 c^2 kt + 4 k-1^2 k2 c^2 kr
               + 8 k-1^2 k2 c kt + 16 k-1^2 k2 c kr + 4 k-1^2 k2 kt
               + 4 k-1^2 k2 kr + 2 k-1^2 c^5 kt^2 + k-1^2 c^4 kt^2
               + 3 k-1^2 c^4 kt kr + 2 k-1^2 c^3 kt^2 + 2 k-1^2 c^3 kt kr
               + 4 k-1^2 c^2 kt^2 + 6 k-1^2 c^2 kt kr + 4 k-1^2 c kt kr
               + 6 k-1^2 c kr^2 + 3 k-1^2 kt kr + 3 k-1^2 kr^2
               + 8 k-1 k2^2 c^2 kt + 8 k-1 k2^2 c kt + 12 k-1 k2^2 c kr
               + 8 k-1 k2^2 kt + 12 k-1 k2^2 kr + 4 k-1 k2 c^4 kt^2
               + 4 k-1 k2 c^3 kt^2 + 8 k-1 k2 c^3 kt kr + 6 k-1 k2 c^2 kt^2
               + 8 k-1 k2 c^2 kt kr + 4 k-1 k2 c kt^2 + 10 k-1 k2 c kt kr
               + 6 k-1 k2 c kr^2 + 10 k-1 k2 kt kr + 12 k-1 k2 kr^2
               + 2 k-1 c^4 kt^3 + 2 k-1 c^4 kt^2 kr + 2 k-1 c^3 kt^2 kr
               + 2 k-1 c^3 kt kr^2 + 2 k-1 c kt^2 kr + 2 k-1 c kt kr^2
               + 2 k-1 kt kr^2 + 2 k-1 kr^3 + 4 k2^3 c kt + 4 k2^3 kt
               + 8 k2^3 kr + 2 k2^2 c^3 kt^2 + 3 k2^2 c^2 kt^2
               + 5 k2^2 c^2 kt kr + 4 k2^2 c kt^2 + 6 k2^2 c kt kr
               + 7 k2^2 kt kr + 9 k2^2 kr^2 + 2 k2 c^3 kt^3 + 2 k2 c^3 kt^2 kr
               + 2 k2 c^2 kt^2 kr + 2 k2 c^2 kt kr^2 + 2 k2 c kt^2 kr
               + 2 k2 c kt kr^2 + 2 k2 kt kr^2 + 2 k2 kr^3) [P]
           + k1^2 (2 k-1^2 c^4 kt + 8 k-1^2 c^2 kt + 2 k-1^2 c^2 kr
               + 8 k-1^2 c kr + 2 k-1^2 kt + 2 k-1^2 kr + 4 k-1 k2 c^3 kt
               + 8 k-1 k2 c^2 kt + 8 k-1 k2 c kt + 12 k-1 k2 c kr + 4 k-1 k2 kt
               + 12 k-1 k2 kr + 4 k-1 c^4 kt^2 + 2 k-1 c^3 kt^2
               + 7 k-1 c^3 kt kr + k-1 c^2 kt^2 + 2 k-1 c kt^2 + 8 k-1 c kt kr
               + 3 k-1 c kr^2 + 3 k-1 kt kr + 6 k-1 kr^2 + 2 k2^2 c^2 kt
               + 8 k2^2 c kt + 2 k2^2 kt + 12 k2^2 kr + 4 k2 c^3 kt^2
               + 3 k2 c^2 kt^2 + 7 k2 c^2 kt kr + 2 k2 c kt^2 + 6 k2 c kt kr
               + 5 k2 kt kr + 9 k2 kr^2 + c^3 kt^3 + c^3 kt^2 kr + c^2 kt^2 kr
               + c^2 kt kr^2 + c kt^2 kr + c kt kr^2 + kt kr^2 + kr^3) [S]^2
           + 2 k1 k-2 (2 k-1^2 c^4 kt + 8 k-1^2 c^2 kt + 2 k-1^2 c^2 kr
               + 8 k-1^2 c kr + 2 k-1^2 kt + 2 k-1^2 kr + 4 k-1 k2 c^3 kt
               + 8 k-1 k2 c^2 kt + 8 k-1 k2 c kt + 12 k-1 k2 c kr + 4 k-1 k2 kt
               + 12 k-1 k2 kr + 4 k-1 c^4 kt^2 + 2 k-1 c^3 kt^2
               + 7 k-1 c^3 kt kr + k-1 c^2 kt^2 + 2 k-1 c kt^2 + 8 k-1 c kt kr
               + 3 k-1 c kr^2 + 3 k-1 kt kr + 6 k-1 kr^2 + 2 k2^2 c^2 kt
               + 8 k2^2 c kt + 2 k2^2 kt + 12 k2^2 kr + 4 k2 c^3 kt^2
               + 3 k2 c^2 kt^2 + 7 k2 c^2 kt kr + 2 k2 c kt^2 + 6 k2 c kt kr
               + 5 k2 kt kr + 9 k2 kr^2 + c^3 kt^3 + c^3 kt^2 kr + c^2 kt^2 kr
               + c^2 kt kr^2 + c kt^2 kr + c kt kr^2 + kt kr^2 + kr^3) [S] [P]
           + k-2^2 (2 k-1^2 c^4 kt + 8 k-1^2 c^2 kt + 2 k-1^2 c^2 kr
               + 8 k-1^2 c kr + 2 k-1^2 kt + 2 k-1^2 kr + 4 k-1 k2 c^3 kt
               + 8 k-1 k2 c^2 kt + 8 k-1 k2 c kt + 12 k-1 k2 c kr + 4 k-1 k2 kt
               + 12 k-1 k2 kr + 4 k-1 c^4 kt^2 + 2 k-1 c^3 kt^2
               + 7 k-1 c^3 kt kr + k-1 c^2 kt^2 + 2 k-1 c kt^2 + 8 k-1 c kt kr
               + 3 k-1 c kr^2 + 3 k-1 kt kr + 6 k-1 kr^2 + 2 k2^2 c^2 kt
               + 8 k2^2 c kt + 2 k2^2 kt + 12 k2^2 kr + 4 k2 c^3 kt^2
               + 3 k2 c^2 kt^2 + 7 k2 c^2 kt kr + 2 k2 c kt^2 + 6 k2 c kt kr
               + 5 k2 kt kr + 9 k2 kr^2 + c^3 kt^3 + c^3 kt^2 kr + c^2 kt^2 kr
               + c^2 kt kr^2 + c kt^2 kr + c kt kr^2 + kt kr^2 + kr^3) [P]^2
           + k1^3 (4 k-1 c^3 kt + 4 k-1 c kt + 4 k-1 c kr + 4 k-1 kr
               + 4 k2 c^2 kt + 4 k2 c kt + 8 k2 kr + 2 c^3 kt^2 + c^2 kt^2
               + 3 c^2 kt kr + 2 c kt kr + kt kr + 3 kr^2) [S]^3
           + 3 k1^2 k-2 (4 k-1 c^3 kt + 4 k-1 c kt + 4 k-1 c kr + 4 k-1 kr
               + 4 k2 c^2 kt + 4 k2 c kt + 8 k2 kr + 2 c^3 kt^2 + c^2 kt^2
               + 3 c^2 kt kr + 2 c kt kr + kt kr + 3 kr^2) [S]^2 [P]
           + 3 k1 k-2^2 (4 k-1 c^3 kt + 4 k-1 c kt + 4 k-1 c kr + 4 k-1 kr
               + 4 k2 c^2 kt + 4 k2 c kt + 8 k2 kr + 2 c^3 kt^2 + c^2 kt^2
               + 3 c^2 kt kr + 2 c kt kr + kt kr + 3 kr^2) [S] [P]^2
           + k-2^3 (4 k-1 c^3 kt + 4 k-1 c kt + 4 k-1 c kr + 4 k-1 kr
               + 4 k2 c^2 kt + 4 k2 c kt + 8 k2 kr + 2 c^3 kt^2 + c^2 kt^2
               + 3 c^2 kt kr + 2 c kt kr + kt kr + 3 kr^2) [P]^3
           + 2 k1^4 (c^2 kt + kr) [S]^4
           + 8 k1^3 k-2 (c^2 kt + kr) [S]^3 [P]
           + 12 k1^2 k-2^2 (c^2 kt + kr) [S]^2 [P]^2
           + 8 k1 k-2^3 (c^2 kt + kr) [S] [P]^3
           + 2 k-2^4 (c^2 kt + kr) [P]^4

Share of the enzyme in each state

  R   = (kr (2 k-1^4 c^2 + 4 k-1^3 k2 c + 4 k-1^3 k2 c^2 + k-1^3 c^4 kt
            + 2 k-1^3 c^3 kt + 3 k-1^3 c kr + 2 k-1^2 k2^2 + 8 k-1^2 k2^2 c
            + 2 k-1^2 k2^2 c^2 + k-1^2 k2 c^4 kt + 4 k-1^2 k2 c^3 kt
            + 4 k-1^2 k2 c^2 kt + 6 k-1^2 k2 c kr + 3 k-1^2 k2 kr
            + k-1^2 c^5 kt^2 + k-1^2 c^3 kt kr + k-1^2 c^2 kt kr + k-1^2 kr^2
            + 4 k-1 k2^3 + 4 k-1 k2^3 c + 2 k-1 k2^2 c^3 kt + 5 k-1 k2^2 c^2 kt
            + 2 k-1 k2^2 c kt + 3 k-1 k2^2 c kr + 6 k-1 k2^2 kr
            + 2 k-1 k2 c^4 kt^2 + k-1 k2 c^3 kt kr + 2 k-1 k2 c^2 kt kr
            + k-1 k2 c kt kr + 2 k-1 k2 kr^2 + 2 k2^4 + k2^3 c^2 kt
            + 2 k2^3 c kt + 3 k2^3 kr + k2^2 c^3 kt^2 + k2^2 c^2 kt kr
            + k2^2 c kt kr + k2^2 kr^2)
        + k1 kr (4 k-1^3 c + 4 k-1^2 k2 + 8 k-1^2 k2 c + k-1^2 c^4 kt
            + 2 k-1^2 c^3 kt + 3 k-1^2 kr + 8 k-1 k2^2 + 4 k-1 k2^2 c
            + 4 k-1 k2 c^3 kt + 2 k-1 k2 c^2 kt + 6 k-1 k2 kr + 4 k2^3
            + 3 k2^2 c^2 kt + 3 k2^2 kr) [S]
        + k-2 kr (4 k-1^3 c + 4 k-1^2 k2 + 8 k-1^2 k2 c + k-1^2 c^4 kt
            + 2 k-1^2 c^3 kt + 3 k-1^2 kr + 8 k-1 k2^2 + 4 k-1 k2^2 c
            + 4 k-1 k2 c^3 kt + 2 k-1 k2 c^2 kt + 6 k-1 k2 kr + 4 k2^3
            + 3 k2^2 c^2 kt + 3 k2^2 kr) [P]
        + 2 k1^2 kr (k-1^2 + 2 k-1 k2 + k2^2) [S]^2
        + 4 k1 k-2 kr (k-1^2 + 2 k-1 k2 + k2^2) [S] [P]
        + 2 k-2^2 kr (k-1^2 + 2 k-1 k2 + k2^2) [P]^2) / D
  Ra  = (k1 kr (2 k-1^3 c^2 + 4 k-1^2 k2 c + 2 k-1^2 k2 c^2 + k-1^2 c^4 kt
            + 2 k-1^2 c kt + 3 k-1^2 c kr + 2 k-1 k2^2 + 4 k-1 k2^2 c
            + 2 k-1 k2 c^3 kt + 2 k-1 k2 c kt + 3 k-1 k2 c kr + 2 k-1 k2 kt
            + 3 k-1 k2 kr + k-1 c^3 kt^2 + k-1 c^3 kt kr + k-1 kt kr + k-1 kr^2
            + 2 k2^3 + k2^2 c^2 kt + 2 k2^2 kt + 3 k2^2 kr + k2 c^2 kt^2
            + k2 c^2 kt kr + k2 kt kr + k2 kr^2) [S]
        + k-2 kr (2 k-1^3 c^2 + 4 k-1^2 k2 c + 2 k-1^2 k2 c^2 + k-1^2 c^4 kt
            + 2 k-1^2 c kt + 3 k-1^2 c kr + 2 k-1 k2^2 + 4 k-1 k2^2 c
            + 2 k-1 k2 c^3 kt + 2 k-1 k2 c kt + 3 k-1 k2 c kr + 2 k-1 k2 kt
            + 3 k-1 k2 kr + k-1 c^3 kt^2 + k-1 c^3 kt kr + k-1 kt kr + k-1 kr^2
            + 2 k2^3 + k2^2 c^2 kt + 2 k2^2 kt + 3 k2^2 kr + k2 c^2 kt^2
            + k2 c^2 kt kr + k2 kt kr + k2 kr^2) [P]
        + k1^2 kr (4 k-1^2 c + 4 k-1 k2 + 4 k-1 k2 c + 2 k-1 c^3 kt + k-1 kt
            + 3 k-1 kr + 4 k2^2 + 2 k2 c^2 kt + k2 kt + 3 k2 kr) [S]^2
        + 2 k1 k-2 kr (4 k-1^2 c + 4 k-1 k2 + 4 k-1 k2 c + 2 k-1 c^3 kt + k-1 kt
            + 3 k-1 kr + 4 k2^2 + 2 k2 c^2 kt + k2 kt + 3 k2 kr) [S] [P]
        + k-2^2 kr (4 k-1^2 c + 4 k-1 k2 + 4 k-1 k2 c + 2 k-1 c^3 kt + k-1 kt
            + 3 k-1 kr + 4 k2^2 + 2 k2 c^2 kt + k2 kt + 3 k2 kr) [P]^2
        + 2 k1^3 kr (k-1 + k2) [S]^3
        + 6 k1^2 k-2 kr (k-1 + k2) [S]^2 [P]
        + 6 k1 k-2^2 kr (k-1 + k2) [S] [P]^2
        + 2 k-2^3 kr (k-1 + k2) [P]^3) / D
  Rb  = (k1 kr (2 k-1^3 c^2 + 4 k-1^2 k2 c + 2 k-1^2 k2 c^2 + k-1^2 c^4 kt
            + 2 k-1^2 c kt + 3 k-1^2 c kr + 2 k-1 k2^2 + 4 k-1 k2^2 c
            + 2 k-1 k2 c^3 kt + 2 k-1 k2 c kt + 3 k-1 k2 c kr + 2 k-1 k2 kt
            + 3 k-1 k2 kr + k-1 c^3 kt^2 + k-1 c^3 kt kr + k-1 kt kr + k-1 kr^2
            + 2 k2^3 + k2^2 c^2 kt + 2 k2^2 kt + 3 k2^2 kr + k2 c^2 kt^2
            + k2 c^2 kt kr + k2 kt kr + k2 kr^2) [S]
        + k-2 kr (2 k-1^3 c^2 + 4 k-1^2 k2 c + 2 k-1^2 k2 c^2 + k-1^2 c^4 kt
            + 2 k-1^2 c kt + 3 k-1^2 c kr + 2 k-1 k2^2 + 4 k-1 k2^2 c
            + 2 k-1 k2 c^3 kt + 2 k-1 k2 c kt + 3 k-1 k2 c kr + 2 k-1 k2 kt
            + 3 k-1 k2 kr + k-1 c^3 kt^2 + k-1 c^3 kt kr + k-1 kt kr + k-1 kr^2
            + 2 k2^3 + k2^2 c^2 kt + 2 k2^2 kt + 3 k2^2 kr + k2 c^2 kt^2
            + k2 c^2 kt kr + k2 kt kr + k2 kr^2) [P]
        + k1^2 kr (4 k-1^2 c + 4 k-1 k2 + 4 k-1 k2 c + 2 k-1 c^3 kt + k-1 kt
            + 3 k-1 kr + 4 k2^2 + 2 k2 c^2 kt + k2 kt + 3 k2 kr) [S]^2
        + 2 k1 k-2 kr (4 k-1^2 c + 4 k-1 k2 + 4 k-1 k2 c + 2 k-1 c^3 kt + k-1 kt
            + 3 k-1 kr + 4 k2^2 + 2 k2 c^2 kt + k2 kt + 3 k2 kr) [S] [P]
        + k-2^2 kr (4 k-1^2 c + 4 k-1 k2 + 4 k-1 k2 c + 2 k-1 c^3 kt + k-1 kt
            + 3 k-1 kr + 4 k2^2 + 2 k2 c^2 kt + k2 kt + 3 k2 kr) [P]^2
        + 2 k1^3 kr (k-1 + k2) [S]^3
        + 6 k1^2 k-2 kr (k-1 + k2) [S]^2 [P]
        + 6 k1 k-2^2 kr (k-1 + k2) [S] [P]^2
        + 2 k-2^3 kr (k-1 + k2) [P]^3) / D
  Rab = (k1^2 kr (2 k-1^2 c^2 + 4 k-1 k2 c + 2 k-1 c kt + 3 k-1 c kr + k-1 kt
            + 2 k2^2 + 3 k2 kt + 3 k2 kr + c kt^2 + c kt kr + kt kr
            + kr^2) [S]^2
        + 2 k1 k-2 kr (2 k-1^2 c^2 + 4 k-1 k2 c + 2 k-1 c kt + 3 k-1 c kr
            + k-1 kt + 2 k2^2 + 3 k2 kt + 3 k2 kr + c kt^2 + c kt kr + kt kr
            + kr^2) [S] [P]
        + k-2^2 kr (2 k-1^2 c^2 + 4 k-1 k2 c + 2 k-1 c kt + 3 k-1 c kr + k-1 kt
            + 2 k2^2 + 3 k2 kt + 3 k2 kr + c kt^2 + c kt kr + kt kr
            + kr^2) [P]^2
        + k1^3 kr (4 k-1 c + 4 k2 + 2 c kt + kt + 3 kr) [S]^3
        + 3 k1^2 k-2 kr (4 k-1 c + 4 k2 + 2 c kt + kt + 3 kr) [S]^2 [P]
        + 3 k1 k-2^2 kr (4 k-1 c + 4 k2 + 2 c kt + kt + 3 kr) [S] [P]^2
        + k-2^3 kr (4 k-1 c + 4 k2 + 2 c kt + kt + 3 kr) [P]^3
        + 2 k1^4 kr [S]^4
        + 8 k1^3 k-2 kr [S]^3 [P]
        + 12 k1^2 k-2^2 kr [S]^2 [P]^2
        + 8 k1 k-2^3 kr [S] [P]^3
        + 2 k-2^4 kr [P]^4) / D
  T   = (kt (2 k-1^4 c^2 + 4 k-1^3 k2 c + 4 k-1^3 k2 c^2 + k-1^3 c^4 kt
            + 2 k-1^3 c^3 kt + 3 k-1^3 c kr + 2 k-1^2 k2^2 + 8 k-1^2 k2^2 c
            + 2 k-1^2 k2^2 c^2 + k-1^2 k2 c^4 kt + 4 k-1^2 k2 c^3 kt
            + 4 k-1^2 k2 c^2 kt + 6 k-1^2 k2 c kr + 3 k-1^2 k2 kr
            + k-1^2 c^5 kt^2 + k-1^2 c^3 kt kr + k-1^2 c^2 kt kr + k-1^2 kr^2
            + 4 k-1 k2^3 + 4 k-1 k2^3 c + 2 k-1 k2^2 c^3 kt + 5 k-1 k2^2 c^2 kt
            + 2 k-1 k2^2 c kt + 3 k-1 k2^2 c kr + 6 k-1 k2^2 kr
            + 2 k-1 k2 c^4 kt^2 + k-1 k2 c^3 kt kr + 2 k-1 k2 c^2 kt kr
            + k-1 k2 c kt kr + 2 k-1 k2 kr^2 + 2 k2^4 + k2^3 c^2 kt
            + 2 k2^3 c kt + 3 k2^3 kr + k2^2 c^3 kt^2 + k2^2 c^2 kt kr
            + k2^2 c kt kr + k2^2 kr^2)
        + k1 kt (4 k-1^3 c^3 + 8 k-1^2 k2 c^2 + 4 k-1^2 k2 c^3 + 2 k-1^2 c^5 kt
            + k-1^2 c^4 kt + 2 k-1^2 c^2 kr + k-1^2 kr + 4 k-1 k2^2 c
            + 8 k-1 k2^2 c^2 + 4 k-1 k2 c^4 kt + 2 k-1 k2 c^3 kt
            + 2 k-1 k2 c^2 kr + 2 k-1 k2 c kr + 2 k-1 k2 kr + 4 k2^3 c
            + 2 k2^2 c^3 kt + k2^2 c^2 kt + 2 k2^2 c kr + k2^2 kr) [S]
        + k-2 kt (4 k-1^3 c^3 + 8 k-1^2 k2 c^2 + 4 k-1^2 k2 c^3 + 2 k-1^2 c^5 kt
            + k-1^2 c^4 kt + 2 k-1^2 c^2 kr + k-1^2 kr + 4 k-1 k2^2 c
            + 8 k-1 k2^2 c^2 + 4 k-1 k2 c^4 kt + 2 k-1 k2 c^3 kt
            + 2 k-1 k2 c^2 kr + 2 k-1 k2 c kr + 2 k-1 k2 kr + 4 k2^3 c
            + 2 k2^2 c^3 kt + k2^2 c^2 kt + 2 k2^2 c kr + k2^2 kr) [P]
        + 2 k1^2 c^2 kt (k-1^2 c^2 + 2 k-1 k2 c + k2^2) [S]^2
        + 4 k1 k-2 c^2 kt (k-1^2 c^2 + 2 k-1 k2 c + k2^2) [S] [P]
        + 2 k-2^2 c^2 kt (k-1^2 c^2 + 2 k-1 k2 c + k2^2) [P]^2) / D
  Ta  = (k1 kt (2 k-1^3 c + 2 k-1^2 k2 + 4 k-1^2 k2 c + k-1^2 c^3 kt
            + 2 k-1^2 c^2 kt + 2 k-1^2 c^2 kr + k-1^2 kr + 4 k-1 k2^2
            + 2 k-1 k2^2 c + k-1 k2 c^3 kt + 3 k-1 k2 c^2 kt + 2 k-1 k2 c^2 kr
            + 2 k-1 k2 c kt + 2 k-1 k2 c kr + 2 k-1 k2 kr + k-1 c^4 kt^2
            + k-1 c^4 kt kr + k-1 c kt kr + k-1 c kr^2 + 2 k2^3 + k2^2 c^2 kt
            + 2 k2^2 c kt + 2 k2^2 c kr + k2^2 kr + k2 c^3 kt^2 + k2 c^3 kt kr
            + k2 c kt kr + k2 c kr^2) [S]
        + k-2 kt (2 k-1^3 c + 2 k-1^2 k2 + 4 k-1^2 k2 c + k-1^2 c^3 kt
            + 2 k-1^2 c^2 kt + 2 k-1^2 c^2 kr + k-1^2 kr + 4 k-1 k2^2
            + 2 k-1 k2^2 c + k-1 k2 c^3 kt + 3 k-1 k2 c^2 kt + 2 k-1 k2 c^2 kr
            + 2 k-1 k2 c kt + 2 k-1 k2 c kr + 2 k-1 k2 kr + k-1 c^4 kt^2
            + k-1 c^4 kt kr + k-1 c kt kr + k-1 c kr^2 + 2 k2^3 + k2^2 c^2 kt
            + 2 k2^2 c kt + 2 k2^2 c kr + k2^2 kr + k2 c^3 kt^2 + k2 c^3 kt kr
            + k2 c kt kr + k2 c kr^2) [P]
        + k1^2 c kt (4 k-1^2 c + 4 k-1 k2 + 4 k-1 k2 c + 2 k-1 c^3 kt
            + k-1 c^2 kt + k-1 c^2 kr + 2 k-1 kr + 4 k2^2 + 2 k2 c^2 kt
            + k2 c kt + k2 c kr + 2 k2 kr) [S]^2
        + 2 k1 k-2 c kt (4 k-1^2 c + 4 k-1 k2 + 4 k-1 k2 c + 2 k-1 c^3 kt
            + k-1 c^2 kt + k-1 c^2 kr + 2 k-1 kr + 4 k2^2 + 2 k2 c^2 kt
            + k2 c kt + k2 c kr + 2 k2 kr) [S] [P]
        + k-2^2 c kt (4 k-1^2 c + 4 k-1 k2 + 4 k-1 k2 c + 2 k-1 c^3 kt
            + k-1 c^2 kt + k-1 c^2 kr + 2 k-1 kr + 4 k2^2 + 2 k2 c^2 kt
            + k2 c kt + k2 c kr + 2 k2 kr) [P]^2
        + 2 k1^3 c^2 kt (k-1 c + k2) [S]^3
        + 6 k1^2 k-2 c^2 kt (k-1 c + k2) [S]^2 [P]
        + 6 k1 k-2^2 c^2 kt (k-1 c + k2) [S] [P]^2
        + 2 k-2^3 c^2 kt (k-1 c + k2) [P]^3) / D
  Tb  = (k1 kt (2 k-1^3 c + 2 k-1^2 k2 + 4 k-1^2 k2 c + k-1^2 c^3 kt
            + 2 k-1^2 c^2 kt + 2 k-1^2 c^2 kr + k-1^2 kr + 4 k-1 k2^2
            + 2 k-1 k2^2 c + k-1 k2 c^3 kt + 3 k-1 k2 c^2 kt + 2 k-1 k2 c^2 kr
            + 2 k-1 k2 c kt + 2 k-1 k2 c kr + 2 k-1 k2 kr + k-1 c^4 kt^2
            + k-1 c^4 kt kr + k-1 c kt kr + k-1 c kr^2 + 2 k2^3 + k2^2 c^2 kt
            + 2 k2^2 c kt + 2 k2^2 c kr + k2^2 kr + k2 c^3 kt^2 + k2 c^3 kt kr
            + k2 c kt kr + k2 c kr^2) [S]
        + k-2 kt (2 k-1^3 c + 2 k-1^2 k2 + 4 k-1^2 k2 c + k-1^2 c^3 kt
            + 2 k-1^2 c^2 kt + 2 k-1^2 c^2 kr + k-1^2 kr + 4 k-1 k2^2
            + 2 k-1 k2^2 c + k-1 k2 c^3 kt + 3 k-1 k2 c^2 kt + 2 k-1 k2 c^2 kr
            + 2 k-1 k2 c kt + 2 k-1 k2 c kr + 2 k-1 k2 kr + k-1 c^4 kt^2
            + k-1 c^4 kt kr + k-1 c kt kr + k-1 c kr^2 + 2 k2^3 + k2^2 c^2 kt
            + 2 k2^2 c kt + 2 k2^2 c kr + k2^2 kr + k2 c^3 kt^2 + k2 c^3 kt kr
            + k2 c kt kr + k2 c kr^2) [P]
        + k1^2 c kt (4 k-1^2 c + 4 k-1 k2 + 4 k-1 k2 c + 2 k-1 c^3 kt
            + k-1 c^2 kt + k-1 c^2 kr + 2 k-1 kr + 4 k2^2 + 2 k2 c^2 kt
            + k2 c kt + k2 c kr + 2 k2 kr) [S]^2
        + 2 k1 k-2 c kt (4 k-1^2 c + 4 k-1 k2 + 4 k-1 k2 c + 2 k-1 c^3 kt
            + k-1 c^2 kt + k-1 c^2 kr + 2 k-1 kr + 4 k2^2 + 2 k2 c^2 kt
            + k2 c kt + k2 c kr + 2 k2 kr) [S] [P]
        + k-2^2 c kt (4 k-1^2 c + 4 k-1 k2 + 4 k-1 k2 c + 2 k-1 c^3 kt
            + k-1 c^2 kt + k-1 c^2 kr + 2 k-1 kr + 4 k2^2 + 2 k2 c^2 kt
            + k2 c kt + k2 c kr + 2 k2 kr) [P]^2
        + 2 k1^3 c^2 kt (k-1 c + k2) [S]^3
        + 6 k1^2 k-2 c^2 kt (k-1 c + k2) [S]^2 [P]
        + 6 k1 k-2^2 c^2 kt (k-1 c + k2) [S] [P]^2
        + 2 k-2^3 c^2 kt (k-1 c + k2) [P]^3) / D
  Tab = (k1^2 kt (2 k-1^2 + 4 k-1 k2 + k-1 c^3 kr + k-1 c^2 kt + 2 k-1 c kt
            + 2 k-1 c kr + 2 k2^2 + k2 c^2 kt + k2 c^2 kr + 2 k2 c kt
            + 2 k2 c kr + c^3 kt^2 + c^3 kt kr + c^2 kt kr + c^2 kr^2) [S]^2
        + 2 k1 k-2 kt (2 k-1^2 + 4 k-1 k2 + k-1 c^3 kr + k-1 c^2 kt + 2 k-1 c kt
            + 2 k-1 c kr + 2 k2^2 + k2 c^2 kt + k2 c^2 kr + 2 k2 c kt
            + 2 k2 c kr + c^3 kt^2 + c^3 kt kr + c^2 kt kr + c^2 kr^2) [S] [P]
        + k-2^2 kt (2 k-1^2 + 4 k-1 k2 + k-1 c^3 kr + k-1 c^2 kt + 2 k-1 c kt
            + 2 k-1 c kr + 2 k2^2 + k2 c^2 kt + k2 c^2 kr + 2 k2 c kt
            + 2 k2 c kr + c^3 kt^2 + c^3 kt kr + c^2 kt kr + c^2 kr^2) [P]^2
        + k1^3 c kt (4 k-1 + 4 k2 + 2 c^2 kt + c kt + 3 c kr) [S]^3
        + 3 k1^2 k-2 c kt (4 k-1 + 4 k2 + 2 c^2 kt + c kt + 3 c kr) [S]^2 [P]
        + 3 k1 k-2^2 c kt (4 k-1 + 4 k2 + 2 c^2 kt + c kt + 3 c kr) [S] [P]^2
        + k-2^3 c kt (4 k-1 + 4 k2 + 2 c^2 kt + c kt + 3 c kr) [P]^3
        + 2 k1^4 c^2 kt [S]^4
        + 8 k1^3 k-2 c^2 kt [S]^3 [P]
        + 12 k1^2 k-2^2 c^2 kt [S]^2 [P]^2
        + 8 k1 k-2^3 c^2 kt [S] [P]^3
        + 2 k-2^4 c^2 kt [P]^4) / D

  D   = (2 k-1^4 c^2 kt + 2 k-1^4 c^2 kr + 4 k-1^3 k2 c^2 kt + 4 k-1^3 k2 c^2 kr
            + 4 k-1^3 k2 c kt + 4 k-1^3 k2 c kr + k-1^3 c^4 kt^2
            + k-1^3 c^4 kt kr + 2 k-1^3 c^3 kt^2 + 2 k-1^3 c^3 kt kr
            + 3 k-1^3 c kt kr + 3 k-1^3 c kr^2 + 2 k-1^2 k2^2 c^2 kt
            + 2 k-1^2 k2^2 c^2 kr + 8 k-1^2 k2^2 c kt + 8 k-1^2 k2^2 c kr
            + 2 k-1^2 k2^2 kt + 2 k-1^2 k2^2 kr + k-1^2 k2 c^4 kt^2
            + k-1^2 k2 c^4 kt kr + 4 k-1^2 k2 c^3 kt^2 + 4 k-1^2 k2 c^3 kt kr
            + 4 k-1^2 k2 c^2 kt^2 + 4 k-1^2 k2 c^2 kt kr + 6 k-1^2 k2 c kt kr
            + 6 k-1^2 k2 c kr^2 + 3 k-1^2 k2 kt kr + 3 k-1^2 k2 kr^2
            + k-1^2 c^5 kt^3 + k-1^2 c^5 kt^2 kr + k-1^2 c^3 kt^2 kr
            + k-1^2 c^3 kt kr^2 + k-1^2 c^2 kt^2 kr + k-1^2 c^2 kt kr^2
            + k-1^2 kt kr^2 + k-1^2 kr^3 + 4 k-1 k2^3 c kt + 4 k-1 k2^3 c kr
            + 4 k-1 k2^3 kt + 4 k-1 k2^3 kr + 2 k-1 k2^2 c^3 kt^2
            + 2 k-1 k2^2 c^3 kt kr + 5 k-1 k2^2 c^2 kt^2 + 5 k-1 k2^2 c^2 kt kr
            + 2 k-1 k2^2 c kt^2 + 5 k-1 k2^2 c kt kr + 3 k-1 k2^2 c kr^2
            + 6 k-1 k2^2 kt kr + 6 k-1 k2^2 kr^2 + 2 k-1 k2 c^4 kt^3
            + 2 k-1 k2 c^4 kt^2 kr + k-1 k2 c^3 kt^2 kr + k-1 k2 c^3 kt kr^2
            + 2 k-1 k2 c^2 kt^2 kr + 2 k-1 k2 c^2 kt kr^2 + k-1 k2 c kt^2 kr
            + k-1 k2 c kt kr^2 + 2 k-1 k2 kt kr^2 + 2 k-1 k2 kr^3 + 2 k2^4 kt
            + 2 k2^4 kr + k2^3 c^2 kt^2 + k2^3 c^2 kt kr + 2 k2^3 c kt^2
            + 2 k2^3 c kt kr + 3 k2^3 kt kr + 3 k2^3 kr^2 + k2^2 c^3 kt^3
            + k2^2 c^3 kt^2 kr + k2^2 c^2 kt^2 kr + k2^2 c^2 kt kr^2
            + k2^2 c kt^2 kr + k2^2 c kt kr^2 + k2^2 kt kr^2 + k2^2 kr^3)
        + k1 (4 k-1^3 c^3 kt + 4 k-1^3 c^2 kr + 4 k-1^3 c kt + 4 k-1^3 c kr
            + 4 k-1^2 k2 c^3 kt + 8 k-1^2 k2 c^2 kt + 4 k-1^2 k2 c^2 kr
            + 8 k-1^2 k2 c kt + 16 k-1^2 k2 c kr + 4 k-1^2 k2 kt + 4 k-1^2 k2 kr
            + 2 k-1^2 c^5 kt^2 + k-1^2 c^4 kt^2 + 3 k-1^2 c^4 kt kr
            + 2 k-1^2 c^3 kt^2 + 2 k-1^2 c^3 kt kr + 4 k-1^2 c^2 kt^2
            + 6 k-1^2 c^2 kt kr + 4 k-1^2 c kt kr + 6 k-1^2 c kr^2
            + 3 k-1^2 kt kr + 3 k-1^2 kr^2 + 8 k-1 k2^2 c^2 kt + 8 k-1 k2^2 c kt
            + 12 k-1 k2^2 c kr + 8 k-1 k2^2 kt + 12 k-1 k2^2 kr
            + 4 k-1 k2 c^4 kt^2 + 4 k-1 k2 c^3 kt^2 + 8 k-1 k2 c^3 kt kr
            + 6 k-1 k2 c^2 kt^2 + 8 k-1 k2 c^2 kt kr + 4 k-1 k2 c kt^2
            + 10 k-1 k2 c kt kr + 6 k-1 k2 c kr^2 + 10 k-1 k2 kt kr
            + 12 k-1 k2 kr^2 + 2 k-1 c^4 kt^3 + 2 k-1 c^4 kt^2 kr
            + 2 k-1 c^3 kt^2 kr + 2 k-1 c^3 kt kr^2 + 2 k-1 c kt^2 kr
            + 2 k-1 c kt kr^2 + 2 k-1 kt kr^2 + 2 k-1 kr^3 + 4 k2^3 c kt
            + 4 k2^3 kt + 8 k2^3 kr + 2 k2^2 c^3 kt^2 + 3 k2^2 c^2 kt^2
            + 5 k2^2 c^2 kt kr + 4 k2^2 c kt^2 + 6 k2^2 c kt kr + 7 k2^2 kt kr
            + 9 k2^2 kr^2 + 2 k2 c^3 kt^3 + 2 k2 c^3 kt^2 kr + 2 k2 c^2 kt^2 kr
            + 2 k2 c^2 kt kr^2 + 2 k2 c kt^2 kr + 2 k2 c kt kr^2 + 2 k2 kt kr^2
            + 2 k2 kr^3) [S]
        + k-2 (4 k-1^3 c^3 kt + 4 k-1^3 c^2 kr + 4 k-1^3 c kt + 4 k-1^3 c kr
            + 4 k-1^2 k2 c^3 kt + 8 k-1^2 k2 c^2 kt + 4 k-1^2 k2 c^2 kr
            + 8 k-1^2 k2 c kt + 16 k-1^2 k2 c kr + 4 k-1^2 k2 kt + 4 k-1^2 k2 kr
            + 2 k-1^2 c^5 kt^2 + k-1^2 c^4 kt^2 + 3 k-1^2 c^4 kt kr
            + 2 k-1^2 c^3 kt^2 + 2 k-1^2 c^3 kt kr + 4 k-1^2 c^2 kt^2
            + 6 k-1^2 c^2 kt kr + 4 k-1^2 c kt kr + 6 k-1^2 c kr^2
            + 3 k-1^2 kt kr + 3 k-1^2 kr^2 + 8 k-1 k2^2 c^2 kt + 8 k-1 k2^2 c kt
            + 12 k-1 k2^2 c kr + 8 k-1 k2^2 kt + 12 k-1 k2^2 kr
            + 4 k-1 k2 c^4 kt^2 + 4 k-1 k2 c^3 kt^2 + 8 k-1 k2 c^3 kt kr
            + 6 k-1 k2 c^2 kt^2 + 8 k-1 k2 c^2 kt kr + 4 k-1 k2 c kt^2
            + 10 k-1 k2 c kt kr + 6 k-1 k2 c kr^2 + 10 k-1 k2 kt kr
            + 12 k-1 k2 kr^2 + 2 k-1 c^4 kt^3 + 2 k-1 c^4 kt^2 kr
            + 2 k-1 c^3 kt^2 kr + 2 k-1 c^3 kt kr^2 + 2 k-1 c kt^2 kr
            + 2 k-1 c kt kr^2 + 2 k-1 kt kr^2 + 2 k-1 kr^3 + 4 k2^3 c kt
            + 4 k2^3 kt + 8 k2^3 kr + 2 k2^2 c^3 kt^2 + 3 k2^2 c^2 kt^2
            + 5 k2^2 c^2 kt kr + 4 k2^2 c kt^2 + 6 k2^2 c kt kr + 7 k2^2 kt kr
            + 9 k2^2 kr^2 + 2 k2 c^3 kt^3 + 2 k2 c^3 kt^2 kr + 2 k2 c^2 kt^2 kr
            + 2 k2 c^2 kt kr^2 + 2 k2 c kt^2 kr + 2 k2 c kt kr^2 + 2 k2 kt kr^2
            + 2 k2 kr^3) [P]
        + k1^2 (2 k-1^2 c^4 kt + 8 k-1^2 c^2 kt + 2 k-1^2 c^2 kr + 8 k-1^2 c kr
            + 2 k-1^2 kt + 2 k-1^2 kr + 4 k-1 k2 c^3 kt + 8 k-1 k2 c^2 kt
            + 8 k-1 k2 c kt + 12 k-1 k2 c kr + 4 k-1 k2 kt + 12 k-1 k2 kr
            + 4 k-1 c^4 kt^2 + 2 k-1 c^3 kt^2 + 7 k-1 c^3 kt kr + k-1 c^2 kt^2
            + 2 k-1 c kt^2 + 8 k-1 c kt kr + 3 k-1 c kr^2 + 3 k-1 kt kr
            + 6 k-1 kr^2 + 2 k2^2 c^2 kt + 8 k2^2 c kt + 2 k2^2 kt + 12 k2^2 kr
            + 4 k2 c^3 kt^2 + 3 k2 c^2 kt^2 + 7 k2 c^2 kt kr + 2 k2 c kt^2
            + 6 k2 c kt kr + 5 k2 kt kr + 9 k2 kr^2 + c^3 kt^3 + c^3 kt^2 kr
            + c^2 kt^2 kr + c^2 kt kr^2 + c kt^2 kr + c kt kr^2 + kt kr^2
            + kr^3) [S]^2
        + 2 k1 k-2 (2 k-1^2 c^4 kt + 8 k-1^2 c^2 kt + 2 k-1^2 c^2 kr
            + 8 k-1^2 c kr + 2 k-1^2 kt + 2 k-1^2 kr + 4 k-1 k2 c^3 kt
            + 8 k-1 k2 c^2 kt + 8 k-1 k2 c kt + 12 k-1 k2 c kr + 4 k-1 k2 kt
            + 12 k-1 k2 kr + 4 k-1 c^4 kt^2 + 2 k-1 c^3 kt^2 + 7 k-1 c^3 kt kr
            + k-1 c^2 kt^2 + 2 k-1 c kt^2 + 8 k-1 c kt kr + 3 k-1 c kr^2
            + 3 k-1 kt kr + 6 k-1 kr^2 + 2 k2^2 c^2 kt + 8 k2^2 c kt + 2 k2^2 kt
            + 12 k2^2 kr + 4 k2 c^3 kt^2 + 3 k2 c^2 kt^2 + 7 k2 c^2 kt kr
            + 2 k2 c kt^2 + 6 k2 c kt kr + 5 k2 kt kr + 9 k2 kr^2 + c^3 kt^3
            + c^3 kt^2 kr + c^2 kt^2 kr + c^2 kt kr^2 + c kt^2 kr + c kt kr^2
            + kt kr^2 + kr^3) [S] [P]
        + k-2^2 (2 k-1^2 c^4 kt + 8 k-1^2 c^2 kt + 2 k-1^2 c^2 kr + 8 k-1^2 c kr
            + 2 k-1^2 kt + 2 k-1^2 kr + 4 k-1 k2 c^3 kt + 8 k-1 k2 c^2 kt
            + 8 k-1 k2 c kt + 12 k-1 k2 c kr + 4 k-1 k2 kt + 12 k-1 k2 kr
            + 4 k-1 c^4 kt^2 + 2 k-1 c^3 kt^2 + 7 k-1 c^3 kt kr + k-1 c^2 kt^2
            + 2 k-1 c kt^2 + 8 k-1 c kt kr + 3 k-1 c kr^2 + 3 k-1 kt kr
            + 6 k-1 kr^2 + 2 k2^2 c^2 kt + 8 k2^2 c kt + 2 k2^2 kt + 12 k2^2 kr
            + 4 k2 c^3 kt^2 + 3 k2 c^2 kt^2 + 7 k2 c^2 kt kr + 2 k2 c kt^2
            + 6 k2 c kt kr + 5 k2 kt kr + 9 k2 kr^2 + c^3 kt^3 + c^3 kt^2 kr
            + c^2 kt^2 kr + c^2 kt kr^2 + c kt^2 kr + c kt kr^2 + kt kr^2
            + kr^3) [P]^2
        + k1^3 (4 k-1 c^3 kt + 4 k-1 c kt + 4 k-1 c kr + 4 k-1 kr + 4 k2 c^2 kt
            + 4 k2 c kt + 8 k2 kr + 2 c^3 kt^2 + c^2 kt^2 + 3 c^2 kt kr
            + 2 c kt kr + kt kr + 3 kr^2) [S]^3
        + 3 k1^2 k-2 (4 k-1 c^3 kt + 4 k-1 c kt + 4 k-1 c kr + 4 k-1 kr
            + 4 k2 c^2 kt + 4 k2 c kt + 8 k2 kr + 2 c^3 kt^2 + c^2 kt^2
            + 3 c^2 kt kr + 2 c kt kr + kt kr + 3 kr^2) [S]^2 [P]
        + 3 k1 k-2^2 (4 k-1 c^3 kt + 4 k-1 c kt + 4 k-1 c kr + 4 k-1 kr
            + 4 k2 c^2 kt + 4 k2 c kt + 8 k2 kr + 2 c^3 kt^2 + c^2 kt^2
            + 3 c^2 kt kr + 2 c kt kr + kt kr + 3 kr^2) [S] [P]^2
        + k-2^3 (4 k-1 c^3 kt + 4 k-1 c kt + 4 k-1 c kr + 4 k-1 kr + 4 k2 c^2 kt
            + 4 k2 c kt + 8 k2 kr + 2 c^3 kt^2 + c^2 kt^2 + 3 c^2 kt kr
            + 2 c kt kr + kt kr + 3 kr^2) [P]^3
        + 2 k1^4 (c^2 kt + kr) [S]^4
        + 8 k1^3 k-2 (c^2 kt + kr) [S]^3 [P]
        + 12 k1^2 k-2^2 (c^2 kt + kr) [S]^2 [P]^2
        + 8 k1 k-2^3 (c^2 kt + kr) [S] [P]^3
        + 2 k-2^4 (c^2 kt + kr) [P]^4

Limiting rate when S is plentiful

  v/[E]t -> 2 k2

Limiting rate when P is plentiful

            - 2 k-1 (c^3 kt + kr)
  v/[E]t -> ---------------------
            (c^2 kt + kr)
