With [S] = 0

Rate law (v is the net release of P, and [E]t is the total enzyme)

           - k-1 k-2 [P]
  v/[E]t = --------------------
           (k-1 + k2) + k-2 [P]

Share of the enzyme in each state

  E  = (k-1 + k2) / D
  ES = k-2 [P] / D

  D  = (k-1 + k2) + k-2 [P]

Limiting rate when P is plentiful

  v/[E]t -> - k-1

Kinetic constants for P

  v/[E]t = kcat [P] / (Km + [P])

  kcat = - k-1

       (k-1 + k2)
  Km = ----------
       k-2

            - k-1 k-2
  kcat/Km = ----------
            (k-1 + k2)
