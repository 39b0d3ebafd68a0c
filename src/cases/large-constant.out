Rate law (v is the net release of P, and [E]t is the total enzyme)

           - 4 [Q] [P]^2
           - 2 [P]^3
           - 4294967294 [P]^2 [B]
           - 4 [Q]^2 [P]^2
           + 34359738352 [Q] [I]^3
           + 36893488113059364872 [Q] [I]^2 [B]
           - 4 [Q] [I] [P]^2
           - 2 [Q] [P]^3
           - 4294967294 [Q] [P]^2 [B]
           + 17179869176 [I]^3 [P]
           - 17179869176 [I] [P]^2 [B]
           - 4 [Q]^2 [I] [P]^2
           + 34359738352 [Q] [I]^4
           + 147573952452237459488 [Q] [I]^3 [B]
           - 17179869176 [Q] [I] [P]^2 [B]
  v/[E]t = --------------------------------------
           12884901882 [Q] [I]
           + 8 [Q] [P]
           + 6442450941 [I] [P]
           + 4 [P]^2
           + 8589934588 [P] [B]
           + 4294967294 [Q]^2 [I]
           + 4 [Q]^2 [P]
           + 81604378594 [Q] [I]^2
           + 2147483671 [Q] [I] [P]
           + 18446744065119617024 [Q] [I] [B]
           + 10 [Q] [P]^2
           + 12884901882 [Q] [P] [B]
           + 34359738356 [I]^2 [P]
           + 9223372036854775806 [I]^2 [B]
           + 8 [I] [P]^2
           + 9223372077656965099 [I] [P] [B]
           + 9223372028264841218 [I] [B]^2
           + 4 [P]^3
           + 8589934588 [P]^2 [B]
           + 9223372028264841218 [P] [B]^2
           + 21474836470 [Q]^2 [I]^2
           + 12 [Q]^2 [I] [P]
           + 6 [Q]^2 [P]^2
           + 94489280476 [Q] [I]^3
           + 8589934608 [Q] [I]^2 [P]
           + 83010348288743309314 [Q] [I]^2 [B]
           + 16 [Q] [I] [P]^2
           + 49392123881 [Q] [I] [P] [B]
           + 3 [Q] [P]^3
           + 6442450941 [Q] [P]^2 [B]
           + 12884901882 [I]^3 [P]
           + 36893488121649299460 [I]^3 [B]
           + 2 [I]^2 [P]^2
           + 36893488143124135930 [I]^2 [P] [B]
           + 36893488113059364872 [I]^2 [B]^2
           + 2 [I] [P]^3
           + 23622320117 [I] [P]^2 [B]
           + 41505174127191785481 [I] [P] [B]^2
           + 2147483647 [P]^3 [B]
           + 4611686014132420609 [P]^2 [B]^2
           + 17179869176 [Q]^2 [I]^3
           + 8 [Q]^2 [I]^2 [P]
           + 6 [Q]^2 [I] [P]^2
           + 25769803764 [Q] [I]^4
           + 4 [Q] [I]^3 [P]
           + 36893488113059364872 [Q] [I]^3 [B]
           + 4 [Q] [I]^2 [P]^2
           + 25769803764 [Q] [I]^2 [P] [B]
           + 21474836470 [Q] [I] [P]^2 [B]
           + 4294967294 [I]^3 [P] [B]
           + 8589934588 [I]^2 [P]^2 [B]
           + 18446744056529682436 [I]^2 [P] [B]^2
           + 18446744056529682436 [I] [P]^2 [B]^2

Share of the enzyme in each state

  E0 = (4294967294 [Q] [I]
       + 2 [Q] [P]
       + 2147483647 [I] [P]
       + [P]^2
       + 2147483647 [P] [B]
       + 4294967294 [Q]^2 [I]
       + 2 [Q]^2 [P]
       + 21474836470 [Q] [I]^2
       + 2147483649 [Q] [I] [P]
       + [Q] [P]^2
       + 2147483647 [Q] [P] [B]
       + 8589934588 [I]^2 [P]
       + 8589934588 [I] [P] [B]
       + 21474836470 [Q]^2 [I]^2
       + 2 [Q]^2 [I] [P]
       + 25769803764 [Q] [I]^3
       + 8589934588 [Q] [I]^2 [P]
       + 9223372028264841218 [Q] [I]^2 [B]
       + 8589934588 [Q] [I] [P] [B]
       + 4294967294 [I]^3 [P]
       + 17179869176 [Q]^2 [I]^3
       + 8589934588 [Q] [I]^4
       + 36893488113059364872 [Q] [I]^3 [B]) / D
  E1 = (8589934588 [Q] [I]
       + 4 [Q] [P]
       + 4294967294 [I] [P]
       + 2 [P]^2
       + 4294967294 [P] [B]
       + 42949672940 [Q] [I]^2
       + 4 [Q] [I] [P]
       + 2 [Q] [P]^2
       + 17179869176 [I]^2 [P]
       + 17179869176 [I] [P] [B]
       + [P]^3
       + 2147483647 [P]^2 [B]
       + 34359738352 [Q] [I]^3
       + 2 [Q] [I] [P]^2
       + 8589934588 [I] [P]^2 [B]) / D
  E2 = (8589934588 [Q] [I]^2
       + 4 [Q] [I] [P]
       + 2 [Q] [P]^2
       + 4294967294 [I]^2 [P]
       + 2 [I] [P]^2
       + 4294967294 [I] [P] [B]
       + [P]^3
       + 2 [Q]^2 [P]^2
       + 25769803764 [Q] [I]^3
       + 4 [Q] [I]^2 [P]
       + 4 [Q] [I] [P]^2
       + 8589934588 [Q] [I] [P] [B]
       + [Q] [P]^3
       + 8589934588 [I]^3 [P]
       + 8589934588 [I]^2 [P] [B]
       + [I] [P]^3
       + 2147483647 [I] [P]^2 [B]
       + 2 [Q]^2 [I] [P]^2
       + 17179869176 [Q] [I]^4
       + 2 [Q] [I]^2 [P]^2
       + 4294967294 [Q] [I] [P]^2 [B]
       + 4294967294 [I]^2 [P]^2 [B]) / D
  E3 = (18446744056529682436 [Q] [I] [B]
       + 8589934588 [Q] [P] [B]
       + 9223372028264841218 [I] [P] [B]
       + 6442450941 [P]^2 [B]
       + 9223372028264841218 [P] [B]^2
       + 73786976226118729744 [Q] [I]^2 [B]
       + 6442450941 [Q] [P]^2 [B]
       + 36893488121649299460 [I]^2 [P] [B]
       + 8589934588 [I] [P]^2 [B]
       + 36893488113059364872 [I] [P] [B]^2
       + 2147483647 [P]^3 [B]
       + 4611686014132420609 [P]^2 [B]^2
       + 8589934588 [Q] [I] [P]^2 [B]
       + 4294967294 [I]^2 [P]^2 [B]
       + 18446744056529682436 [I] [P]^2 [B]^2) / D
  E4 = (2147483647 [P] [B]
       + 2147483647 [Q] [P] [B]
       + 9223372036854775806 [I]^2 [B]
       + 15032385529 [I] [P] [B]
       + 9223372028264841218 [I] [B]^2
       + 10737418235 [Q] [I] [P] [B]
       + 36893488121649299460 [I]^3 [B]
       + 12884901882 [I]^2 [P] [B]
       + 36893488113059364872 [I]^2 [B]^2
       + 2147483647 [I] [P]^2 [B]
       + 4611686014132420609 [I] [P] [B]^2
       + 8589934588 [Q] [I]^2 [P] [B]
       + 4294967294 [I]^3 [P] [B]
       + 18446744056529682436 [I]^2 [P] [B]^2) / D
  E5 = (8589934588 [Q] [I]^2
       + 4 [Q] [I] [P]
       + 4 [Q] [P]^2
       + 4294967294 [I]^2 [P]
       + 2 [I] [P]^2
       + 4294967294 [I] [P] [B]
       + 2 [P]^3
       + 4 [Q]^2 [P]^2
       + 8589934588 [Q] [I]^3
       + 4 [Q] [I]^2 [P]
       + 6 [Q] [I] [P]^2
       + 17179869176 [Q] [I] [P] [B]
       + 2 [Q] [P]^3
       + [I] [P]^3
       + 2147483647 [I] [P]^2 [B]
       + 4 [Q]^2 [I] [P]^2
       + 2 [Q] [I]^2 [P]^2
       + 8589934588 [Q] [I] [P]^2 [B]) / D
  E6 = (2 [Q] [P]
       + [P]^2
       + 2 [Q]^2 [P]
       + 8 [Q] [I]^2
       + 10 [Q] [I] [P]
       + 8589934588 [Q] [I] [B]
       + [Q] [P]^2
       + 4 [I]^2 [P]
       + 4 [I] [P]^2
       + 10 [Q]^2 [I] [P]
       + 8 [Q] [I]^3
       + 12 [Q] [I]^2 [P]
       + 34359738352 [Q] [I]^2 [B]
       + 4 [Q] [I] [P]^2
       + 4294967294 [Q] [I] [P] [B]
       + 2 [I]^2 [P]^2
       + 8 [Q]^2 [I]^2 [P]
       + 4 [Q] [I]^3 [P]
       + 17179869176 [Q] [I]^2 [P] [B]) / D

  D  = 12884901882 [Q] [I]
       + 8 [Q] [P]
       + 6442450941 [I] [P]
       + 4 [P]^2
       + 8589934588 [P] [B]
       + 4294967294 [Q]^2 [I]
       + 4 [Q]^2 [P]
       + 81604378594 [Q] [I]^2
       + 2147483671 [Q] [I] [P]
       + 18446744065119617024 [Q] [I] [B]
       + 10 [Q] [P]^2
       + 12884901882 [Q] [P] [B]
       + 34359738356 [I]^2 [P]
       + 9223372036854775806 [I]^2 [B]
       + 8 [I] [P]^2
       + 9223372077656965099 [I] [P] [B]
       + 9223372028264841218 [I] [B]^2
       + 4 [P]^3
       + 8589934588 [P]^2 [B]
       + 9223372028264841218 [P] [B]^2
       + 21474836470 [Q]^2 [I]^2
       + 12 [Q]^2 [I] [P]
       + 6 [Q]^2 [P]^2
       + 94489280476 [Q] [I]^3
       + 8589934608 [Q] [I]^2 [P]
       + 83010348288743309314 [Q] [I]^2 [B]
       + 16 [Q] [I] [P]^2
       + 49392123881 [Q] [I] [P] [B]
       + 3 [Q] [P]^3
       + 6442450941 [Q] [P]^2 [B]
       + 12884901882 [I]^3 [P]
       + 36893488121649299460 [I]^3 [B]
       + 2 [I]^2 [P]^2
       + 36893488143124135930 [I]^2 [P] [B]
       + 36893488113059364872 [I]^2 [B]^2
       + 2 [I] [P]^3
       + 23622320117 [I] [P]^2 [B]
       + 41505174127191785481 [I] [P] [B]^2
       + 2147483647 [P]^3 [B]
       + 4611686014132420609 [P]^2 [B]^2
       + 17179869176 [Q]^2 [I]^3
       + 8 [Q]^2 [I]^2 [P]
       + 6 [Q]^2 [I] [P]^2
       + 25769803764 [Q] [I]^4
       + 4 [Q] [I]^3 [P]
       + 36893488113059364872 [Q] [I]^3 [B]
       + 4 [Q] [I]^2 [P]^2
       + 25769803764 [Q] [I]^2 [P] [B]
       + 21474836470 [Q] [I] [P]^2 [B]
       + 4294967294 [I]^3 [P] [B]
       + 8589934588 [I]^2 [P]^2 [B]
       + 18446744056529682436 [I]^2 [P] [B]^2
       + 18446744056529682436 [I] [P]^2 [B]^2

Limiting rate when Q is plentiful

            - 2 [P]^2
  v/[E]t -> ---------------------------------------------------------------
            2147483647 [I] + 2 [P] + 8589934588 [I]^2 + 4 [I] [P] + 3 [P]^2

Limiting rate when I is plentiful

            4
  v/[E]t -> -
            3

Limiting rate when P is plentiful

            - 2 - 2 [Q]
  v/[E]t -> ----------------------------------
            4 + 3 [Q] + 2 [I] + 2147483647 [B]

Limiting rate when B is plentiful

  v/[E]t -> 0
