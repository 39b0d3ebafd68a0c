Rate law (v is the net release of P, and [E]t is the total enzyme)

           - 4 k-1^3 k-2 [P]
           + 2 (4 k1^2 k-2^2 + k1 k-1 k2 k-2 + k1 k2 k-2^2 + k-1^2 k2^2) [S]^2
           - 2 k-1 (4 k1 k-2^2 + k-1^2 k2 + 2 k-1 k2 k-2 + k2 k-2^2) [S] [P]
           - 6 k-1^2 k-2^2 [P]^2
           - 4 k-1 k2 k-2 (k-1 + k-2) [P] [B]
           + 2 k2 (2 k1^2 k-2 + k1 k-1 k2 + 2 k1 k2 k-2 + k-1 k2^2) [S]^3
           - 2 (2 k1^2 k-2^2 + 3 k1 k2 k-2^2 + k-1^2 k2^2
               + k2^2 k-2^2) [S]^2 [P]
           + 2 (4 k1^3 k-2 + k1^2 k2 k-2 + 4 k1 k2^2 k-2 + 2 k-1 k2^3
               + 2 k2^3 k-2) [S]^2 [B]
           - 6 k-1 k2 k-2^2 [S] [P]^2
           + 4 k2 k-2 (k-1 k2 - 2 k1 k-2) [S] [P] [B]
           - 4 k-1 k2 k-2^2 [P]^2 [B]
           - 4 k1 k-1 k2 k-2 [P] [B]^2
           + 4 k1^2 k2 (k1 + k2) [S]^3 [B]
           + 4 k1 k2^2 (2 k1 + k2) [S]^2 [B]^2
           + 4 k1 k-1 k2^2 [S] [P] [B]^2
  v/[E]t = -------------------------------------------------------------------
           2 k-1^2 k-2
           + (10 k1 k-1 k-2 + 10 k1 k-2^2 + 3 k-1^2 k2 + 6 k-1 k2 k-2
               + 2 k2 k-2^2) [S]
           + k-1 k-2 (8 k-1 + 5 k-2) [P]
           + 2 k2 k-2 (k-1 + k-2) [B]
           + (8 k1^2 k-2 + 7 k1 k-1 k2 + 15 k1 k2 k-2 + 5 k-1 k2^2
               + 4 k2^2 k-2) [S]^2
           + (4 k1 k-1 k-2 + 6 k1 k-2^2 + 4 k-1^2 k2 + 8 k-1 k2 k-2
               + 3 k2 k-2^2) [S] [P]
           + 2 (5 k1^2 k-2 + 9 k1 k2 k-2 + 3 k-1 k2^2 + 2 k2^2 k-2) [S] [B]
           + 2 k-1 k-2 (k-1 + 2 k-2) [P]^2
           + 2 (2 k1 k-1 k-2 + 2 k-1^2 k2 + 2 k-1 k2 k-2 + k2 k-2^2) [P] [B]
           + 2 k1 k2 k-2 [B]^2
           + 2 k2 (2 k1^2 + 3 k1 k2 + k2^2) [S]^3
           + 2 (2 k1^2 k-2 + 3 k1 k2 k-2 + k-1 k2^2 + k2^2 k-2) [S]^2 [P]
           + k2 (7 k1^2 + 10 k1 k2 + 4 k2^2) [S]^2 [B]
           + 2 k-1 k2 k-2 [S] [P]^2
           + 2 k2 (k1 k-1 + 4 k1 k-2 + 2 k-1 k2 + 2 k2 k-2) [S] [P] [B]
           + 4 k1 k2 (2 k1 + k2) [S] [B]^2
           + 4 k-1 k2 k-2 [P]^2 [B]
           + 4 k1 k-1 k2 [P] [B]^2

Share of the enzyme in each state

  E  = (2 k-1^2 k-2
       + (2 k1 k-1 k-2 + 2 k1 k-2^2 + k-1^2 k2 + 2 k-1 k2 k-2) [S]
       + k-1 k-2^2 [P]
       + 2 k2 k-2 (k-1 + k-2) [B]
       + k2 (k1 k-1 + k1 k-2 + k-1 k2) [S]^2
       + k-2^2 (2 k1 + k2) [S] [P]
       + 2 (k1^2 k-2 + k-1 k2^2) [S] [B]
       + 2 k2 k-2^2 [P] [B]
       + 2 k1 k2 k-2 [B]^2
       + k1^2 k2 [S]^2 [B]) / D
  Xa = (k-1^2 k2 [S]
       + k2 (k1 k-1 + k1 k-2 + k-1 k2) [S]^2
       + k-1 k-2 (2 k1 + k2) [S] [P]
       + 2 k2 (2 k1 k-2 + k-1 k2 + k2 k-2) [S] [B]
       + k-1^2 k-2 [P]^2
       + 2 k-1 k2 (k-1 + k-2) [P] [B]
       + k-2 (2 k1^2 + 3 k1 k2 + k2^2) [S]^2 [P]
       + k1^2 k2 [S]^2 [B]
       + k-1 k2 k-2 [S] [P]^2
       + 2 k2 k-2 (2 k1 + k2) [S] [P] [B]
       + 2 k1 k2 (2 k1 + k2) [S] [B]^2
       + 2 k-1 k2 k-2 [P]^2 [B]
       + 2 k1 k-1 k2 [P] [B]^2) / D
  Xb = (k-1^2 k2 [S]
       + k2 (k1 k-1 + k1 k-2 + k-1 k2) [S]^2
       + k-1 k-2 (2 k1 + k2) [S] [P]
       + 2 k2 (2 k1 k-2 + k-1 k2 + k2 k-2) [S] [B]
       + k-1^2 k-2 [P]^2
       + 2 k-1 k2 (k-1 + k-2) [P] [B]
       + k-2 (2 k1^2 + 3 k1 k2 + k2^2) [S]^2 [P]
       + k1^2 k2 [S]^2 [B]
       + k-1 k2 k-2 [S] [P]^2
       + 2 k2 k-2 (2 k1 + k2) [S] [P] [B]
       + 2 k1 k2 (2 k1 + k2) [S] [B]^2
       + 2 k-1 k2 k-2 [P]^2 [B]
       + 2 k1 k-1 k2 [P] [B]^2) / D
  Ya = (k-1 k-2 (4 k1 + k2) [S]
       + 2 k-1^2 k-2 [P]
       + (4 k1^2 k-2 + 2 k1 k-1 k2 + 4 k1 k2 k-2 + k-1 k2^2 + k2^2 k-2) [S]^2
       + k-1 k2 (k-1 + 2 k-2) [S] [P]
       + 4 k1 k2 k-2 [S] [B]
       + k2 (2 k1^2 + 3 k1 k2 + k2^2) [S]^3
       + k-1 k2^2 [S]^2 [P]
       + 2 k2^2 (2 k1 + k2) [S]^2 [B]
       + 2 k-1 k2^2 [S] [P] [B]) / D
  Yb = (k-1 k-2 (4 k1 + k2) [S]
       + 2 k-1^2 k-2 [P]
       + (4 k1^2 k-2 + 2 k1 k-1 k2 + 4 k1 k2 k-2 + k-1 k2^2 + k2^2 k-2) [S]^2
       + k-1 k2 (k-1 + 2 k-2) [S] [P]
       + 4 k1 k2 k-2 [S] [B]
       + k2 (2 k1^2 + 3 k1 k2 + k2^2) [S]^3
       + k-1 k2^2 [S]^2 [P]
       + 2 k2^2 (2 k1 + k2) [S]^2 [B]
       + 2 k-1 k2^2 [S] [P] [B]) / D
  Za = (k-2 (4 k1 k-2 + k-1 k2 + k2 k-2) [S]
       + 2 k-1 k-2 (k-1 + k-2) [P]
       + k2 k-2 (2 k1 + k2) [S]^2
       + (2 k1 k-2^2 + k-1^2 k2 + k-1 k2 k-2 + k2 k-2^2) [S] [P]
       + k1 k-2 (4 k1 + k2) [S] [B]
       + 2 k-1 k-2^2 [P]^2
       + 2 k1 k-1 k-2 [P] [B]
       + k1 k2 (2 k1 + k2) [S]^2 [B]
       + k1 k-1 k2 [S] [P] [B]) / D
  Zb = (k-2 (4 k1 k-2 + k-1 k2 + k2 k-2) [S]
       + 2 k-1 k-2 (k-1 + k-2) [P]
       + k2 k-2 (2 k1 + k2) [S]^2
       + (2 k1 k-2^2 + k-1^2 k2 + k-1 k2 k-2 + k2 k-2^2) [S] [P]
       + k1 k-2 (4 k1 + k2) [S] [B]
       + 2 k-1 k-2^2 [P]^2
       + 2 k1 k-1 k-2 [P] [B]
       + k1 k2 (2 k1 + k2) [S]^2 [B]
       + k1 k-1 k2 [S] [P] [B]) / D

  D  = 2 k-1^2 k-2
       + (10 k1 k-1 k-2 + 10 k1 k-2^2 + 3 k-1^2 k2 + 6 k-1 k2 k-2
           + 2 k2 k-2^2) [S]
       + k-1 k-2 (8 k-1 + 5 k-2) [P]
       + 2 k2 k-2 (k-1 + k-2) [B]
       + (8 k1^2 k-2 + 7 k1 k-1 k2 + 15 k1 k2 k-2 + 5 k-1 k2^2
           + 4 k2^2 k-2) [S]^2
       + (4 k1 k-1 k-2 + 6 k1 k-2^2 + 4 k-1^2 k2 + 8 k-1 k2 k-2
           + 3 k2 k-2^2) [S] [P]
       + 2 (5 k1^2 k-2 + 9 k1 k2 k-2 + 3 k-1 k2^2 + 2 k2^2 k-2) [S] [B]
       + 2 k-1 k-2 (k-1 + 2 k-2) [P]^2
       + 2 (2 k1 k-1 k-2 + 2 k-1^2 k2 + 2 k-1 k2 k-2 + k2 k-2^2) [P] [B]
       + 2 k1 k2 k-2 [B]^2
       + 2 k2 (2 k1^2 + 3 k1 k2 + k2^2) [S]^3
       + 2 (2 k1^2 k-2 + 3 k1 k2 k-2 + k-1 k2^2 + k2^2 k-2) [S]^2 [P]
       + k2 (7 k1^2 + 10 k1 k2 + 4 k2^2) [S]^2 [B]
       + 2 k-1 k2 k-2 [S] [P]^2
       + 2 k2 (k1 k-1 + 4 k1 k-2 + 2 k-1 k2 + 2 k2 k-2) [S] [P] [B]
       + 4 k1 k2 (2 k1 + k2) [S] [B]^2
       + 4 k-1 k2 k-2 [P]^2 [B]
       + 4 k1 k-1 k2 [P] [B]^2

Limiting rate when S is plentiful

            (2 k1 k-2 + k-1 k2) + 2 k1^2 [B]
  v/[E]t -> --------------------------------
            (2 k1 + k2)

Limiting rate when P is plentiful

            - 3 k-1 k-2 - 3 k2 k-2 [S] - 2 k2 k-2 [B]
  v/[E]t -> -----------------------------------------
            (k-1 + 2 k-2) + k2 [S] + 2 k2 [B]

Limiting rate when B is plentiful

            - 2 k-1 k-2 [P] + 2 k2 (2 k1 + k2) [S]^2 + 2 k-1 k2 [S] [P]
  v/[E]t -> -----------------------------------------------------------
            k-2 + 2 (2 k1 + k2) [S] + 2 k-1 [P]
