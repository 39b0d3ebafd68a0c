Rate law (v is the net release of P, and [E]t is the total enzyme)

           k (a b' c + a' b d) [A] [B] + a c d k [A]^2 [B] + b c d k [A] [B]^2
  v/[E]t = -------------------------------------------------------------------
           a' b' k
           + k (a b' + a' d) [A]
           + k (a' b + b' c) [B]
           + a d k [A]^2
           + (a b' c + a' b d + c d k) [A] [B]
           + b c k [B]^2
           + a c d [A]^2 [B]
           + b c d [A] [B]^2

Share of the enzyme in each state

  E   = (a' b' k + a' d k [A] + b' c k [B] + c d k [A] [B]) / D
  EA  = (a b' k [A] + a d k [A]^2) / D
  EB  = (a' b k [B] + b c k [B]^2) / D
  EAB = ((a b' c + a' b d) [A] [B] + a c d [A]^2 [B] + b c d [A] [B]^2) / D

  D   = a' b' k
        + k (a b' + a' d) [A]
        + k (a' b + b' c) [B]
        + a d k [A]^2
        + (a b' c + a' b d + c d k) [A] [B]
        + b c k [B]^2
        + a c d [A]^2 [B]
        + b c d [A] [B]^2

Limiting rate when A and B are plentiful

  v/[E]t -> k
