Size groups
  1: 7.8 g ± 1.1 g, 31.7% of the pond
  2: 16.9 g ± 2.4 g, 68.3% of the pond

Expected harvest
  0 to 10 g         37198 shrimp    289.1 kg
  10 to 15 g        17819 shrimp    241.1 kg
  15 to 20 g        57112 shrimp    988.9 kg
  20 g and up        7871 shrimp    166.1 kg

Log-likelihood (an extra group has to add over 6.6)
  one group        -792.0
  two groups       -770.3
  three groups     -768.9

Sampled shrimp
     8.6 g  group 1, 100% sure
     8.3 g  group 1, 100% sure
    18.2 g  group 2, 100% sure
    13.4 g  group 2, 100% sure
    17.9 g  group 2, 100% sure
    17.7 g  group 2, 100% sure
    18.8 g  group 2, 100% sure
    19.6 g  group 2, 100% sure
    18.6 g  group 2, 100% sure
    21.3 g  group 2, 100% sure
    19.7 g  group 2, 100% sure
    12.9 g  group 2, 100% sure
      15 g  group 2, 100% sure
    15.8 g  group 2, 100% sure
    17.5 g  group 2, 100% sure
    15.7 g  group 2, 100% sure
    17.8 g  group 2, 100% sure
    19.1 g  group 2, 100% sure
    15.1 g  group 2, 100% sure
     9.9 g  group 1, 94% sure
    17.4 g  group 2, 100% sure
    16.9 g  group 2, 100% sure
    19.9 g  group 2, 100% sure
     6.8 g  group 1, 100% sure
     8.5 g  group 1, 100% sure
     8.7 g  group 1, 100% sure
     9.6 g  group 1, 97% sure
    15.7 g  group 2, 100% sure
     7.9 g  group 1, 100% sure
    17.4 g  group 2, 100% sure
    16.3 g  group 2, 100% sure
     7.2 g  group 1, 100% sure
    16.4 g  group 2, 100% sure
     7.5 g  group 1, 100% sure
       8 g  group 1, 100% sure
    16.1 g  group 2, 100% sure
    13.1 g  group 2, 100% sure
    19.7 g  group 2, 100% sure
    18.3 g  group 2, 100% sure
    13.7 g  group 2, 100% sure
    15.4 g  group 2, 100% sure
    20.2 g  group 2, 100% sure
    16.2 g  group 2, 100% sure
    16.6 g  group 2, 100% sure
    16.3 g  group 2, 100% sure
    18.4 g  group 2, 100% sure
    16.3 g  group 2, 100% sure
      20 g  group 2, 100% sure
    19.7 g  group 2, 100% sure
      18 g  group 2, 100% sure
    20.1 g  group 2, 100% sure
    16.5 g  group 2, 100% sure
    16.9 g  group 2, 100% sure
    16.1 g  group 2, 100% sure
    16.2 g  group 2, 100% sure
     8.9 g  group 1, 99% sure
    13.5 g  group 2, 100% sure
     164 g  group 2, a stray, so check its weight
    18.5 g  group 2, 100% sure
    13.8 g  group 2, 100% sure
    21.1 g  group 2, 100% sure
    17.4 g  group 2, 100% sure
     6.7 g  group 1, 100% sure
    19.3 g  group 2, 100% sure
    16.3 g  group 2, 100% sure
    15.3 g  group 2, 100% sure
    14.1 g  group 2, 100% sure
    14.9 g  group 2, 100% sure
     9.1 g  group 1, 99% sure
    19.1 g  group 2, 100% sure
    21.3 g  group 2, 100% sure
     7.4 g  group 1, 100% sure
    17.5 g  group 2, 100% sure
    18.9 g  group 2, 100% sure
    11.9 g  group 2, 99% sure
    16.9 g  group 2, 100% sure
    13.2 g  group 2, 100% sure
     5.8 g  group 1, 100% sure
    11.7 g  group 2, 97% sure
    16.5 g  group 2, 100% sure
