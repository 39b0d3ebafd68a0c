Rate law (v is the net release of P, and [E]t is the total enzyme)

           k1 k2 [S] + k1 k3 [S] [A]
  v/[E]t = -------------------------
           (k-1 + k2) + k1 [S]

Share of the enzyme in each state

  E  = (k-1 + k2) / D
  ES = k1 [S] / D

  D  = (k-1 + k2) + k1 [S]

Limiting rate when A is plentiful

  There is none, since A never saturates the enzyme. The rate grows as

           k1 k3 [S] [A]
  v/[E]t ~ -------------------
           (k-1 + k2) + k1 [S]

Kinetic constants for S

  v/[E]t = kcat [S] / (Km + [S])

  kcat = k2 + k3 [A]

       (k-1 + k2)
  Km = ----------
       k1

            k1 k2 + k1 k3 [A]
  kcat/Km = -----------------
            (k-1 + k2)

  A affects the rate, but isn't a linear inhibitor

Kinetic constants for S when A is plentiful

  There are none, since the rate isn't kcat [S] / (Km + [S]).
