Rate law (v is the net release of P, and [E]t is the total enzyme)

           k1 k2 k-3 [A] [B] + k1 k-3 k4 [A] [C]
  v/[E]t = -------------------------------------------------
           k-1 k-3 + k1 k-3 [A] + k2 k-3 [B] + k1 k3 [A] [I]

Share of the enzyme in each state

  E   = (k-1 k-3 + k2 k-3 [B]) / D
  EA  = k1 k-3 [A] / D
  EAI = k1 k3 [A] [I] / D

  D   = k-1 k-3 + k1 k-3 [A] + k2 k-3 [B] + k1 k3 [A] [I]

Limiting rate when I and B are plentiful

  There is none, since the rate depends on how I and B compare as they grow.

Limiting rate when C is plentiful

  There is none, since C never saturates the enzyme. The rate grows as

           k1 k-3 k4 [A] [C]
  v/[E]t ~ -------------------------------------------------
           k-1 k-3 + k1 k-3 [A] + k2 k-3 [B] + k1 k3 [A] [I]

Limiting rate when B is plentiful

  v/[E]t -> k1 [A]

Kinetic constants for A

  v/[E]t = kcat [A] / (Km + [A])

         k2 k-3 [B] + k-3 k4 [C]
  kcat = -----------------------
         k-3 + k3 [I]

       k-1 k-3 + k2 k-3 [B]
  Km = --------------------
       k1 k-3 + k1 k3 [I]

            k1 k2 [B] + k1 k4 [C]
  kcat/Km = ---------------------
            k-1 + k2 [B]

  B affects the rate, but isn't a linear inhibitor

  I is an uncompetitive inhibitor

        k-3
  Kiu = ---
        k3

  C affects the rate, but isn't a linear inhibitor

Kinetic constants for A when I and B are plentiful

  There are none, since the rate depends on how I and B compare as they grow.

Kinetic constants for A when C is plentiful

  There are none, since the rate isn't kcat [A] / (Km + [A]).

Kinetic constants for A when B is plentiful

  There are none, since the rate isn't kcat [A] / (Km + [A]).
