Size groups
  1: 4.5 g ± 0.8 g, 27.6% of the pond
  2: 16.0 g ± 2.5 g, 72.4% of the pond

Expected harvest
  0 to 10 g         33911 shrimp    156.7 kg
  10 to 15 g        28987 shrimp    388.8 kg
  15 to 20 g        51962 shrimp    888.1 kg
  20 g and up        5140 shrimp    108.4 kg

Log-likelihood (an extra group has to add over 6.6)
  one group        -784.5
  two groups       -740.6
  three groups     -735.5

Sampled shrimp of catch 1
    15.4 g  group 2, 100% sure
    14.4 g  group 2, 100% sure
    12.6 g  group 2, 100% sure
    16.5 g  group 2, 100% sure
    15.8 g  group 2, 100% sure
    12.4 g  group 2, 100% sure
    20.7 g  group 2, 100% sure
    16.9 g  group 2, 100% sure
    18.1 g  group 2, 100% sure
    17.1 g  group 2, 100% sure
    16.7 g  group 2, 100% sure
    15.1 g  group 2, 100% sure
    18.7 g  group 2, 100% sure
    20.1 g  group 2, 100% sure
    17.1 g  group 2, 100% sure
      17 g  group 2, 100% sure
    15.9 g  group 2, 100% sure
    11.2 g  group 2, 100% sure
    18.9 g  group 2, 100% sure
    16.4 g  group 2, 100% sure
    14.1 g  group 2, 100% sure
    17.9 g  group 2, 100% sure
    11.8 g  group 2, 100% sure
    12.1 g  group 2, 100% sure
    22.3 g  group 2, 100% sure
    15.6 g  group 2, 100% sure
    15.8 g  group 2, 100% sure
    12.5 g  group 2, 100% sure
    16.8 g  group 2, 100% sure
      15 g  group 2, 100% sure
    18.1 g  group 2, 100% sure
      13 g  group 2, 100% sure
    18.9 g  group 2, 100% sure
    16.7 g  group 2, 100% sure
    17.7 g  group 2, 100% sure
    17.3 g  group 2, 100% sure
    17.1 g  group 2, 100% sure
    17.9 g  group 2, 100% sure
      18 g  group 2, 100% sure
    20.3 g  group 2, 100% sure

Sampled shrimp of catch 2
     4.1 g  group 1, 100% sure
    11.4 g  group 2, 100% sure
     3.4 g  group 1, 100% sure
     5.6 g  group 1, 100% sure
    17.3 g  group 2, 100% sure
     4.5 g  group 1, 100% sure
    16.5 g  group 2, 100% sure
    10.8 g  group 2, 100% sure
     4.3 g  group 1, 100% sure
    11.9 g  group 2, 100% sure
     4.8 g  group 1, 100% sure
     5.5 g  group 1, 100% sure
     4.3 g  group 1, 100% sure
     4.9 g  group 1, 100% sure
     4.4 g  group 1, 100% sure
    15.9 g  group 2, 100% sure
       6 g  group 1, 100% sure
    16.9 g  group 2, 100% sure
     4.8 g  group 1, 100% sure
       5 g  group 1, 100% sure
    12.6 g  group 2, 100% sure
    15.7 g  group 2, 100% sure
     4.5 g  group 1, 100% sure
     4.4 g  group 1, 100% sure
    15.8 g  group 2, 100% sure
       4 g  group 1, 100% sure
     5.1 g  group 1, 100% sure
     4.7 g  group 1, 100% sure
     2.6 g  group 1, 100% sure
      13 g  group 2, 100% sure
      15 g  group 2, 100% sure
     5.6 g  group 1, 100% sure
      20 g  group 2, 100% sure
    14.8 g  group 2, 100% sure
     4.2 g  group 1, 100% sure
    12.1 g  group 2, 100% sure
     3.1 g  group 1, 100% sure
     4.1 g  group 1, 100% sure
    15.8 g  group 2, 100% sure
      16 g  group 2, 100% sure
