Rate law (v is the net release of NADH, and [E]t is the total enzyme)

           2 k1 k2 [NAD+]
  v/[E]t = ------------------------
           (k-1 + 2 k2) + k1 [NAD+]

Share of the enzyme in each state

  E      = (k-1 + 2 k2) / D
  E·NAD+ = k1 [NAD+] / D

  D      = (k-1 + 2 k2) + k1 [NAD+]

Limiting rate when NAD+ is plentiful

  v/[E]t -> 2 k2
