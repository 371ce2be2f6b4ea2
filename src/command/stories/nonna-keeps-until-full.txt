Day 1: Nonna has had 1 pink tile. She only wanted to dry her sheets.
Day 8: Gilda falls for Nonna. It began when Nonna mistook a tile from Milo for Gilda's.
Day 15: Cleo falls for Dario. It began when Dario got a tile that Cleo meant for Bruno.
Day 16: Ines falls for Uncle. It began when Uncle got a tile that Ines meant for Gilda.
Day 17: Uncle falls for Nonna. It began when Uncle mistook a tile from Gilda for Nonna's.
Day 19: Fede falls for Dario. It began when Dario wrote to Fede.
Day 19: Elio falls for Fede. It began when Elio got a tile that Fede meant for Dario.
Day 20: Dario falls for Cleo. It began when Dario got a tile that Cleo meant for Bruno.
Day 22: Nonna has had 25 pink tiles. She only wanted to dry her sheets.
Day 30: Nonna has had 50 pink tiles. She only wanted to dry her sheets.
Day 38: Nonna has had 75 pink tiles. She only wanted to dry her sheets.
Day 50: Nonna has had 100 pink tiles. She only wanted to dry her sheets.
Day 53: Dario falls for Elio. It began when Elio got a tile that Dario meant for Fede.
Day 56: Dario falls for Cleo. It began when Dario got a tile that Cleo meant for Bruno.
Day 58: Nonna has had 125 pink tiles. She only wanted to dry her sheets.

Wall of  Loves    Ada Bruno  Cleo Dario  Elio  Fede Nonna Gilda Uncle  Ines  Lupe  Milo  Pink
Ada      Bruno    102   171     9     4     1     .     1     1     2     1     .     .    15
Bruno    Ada      180    87    11     4     3     3     .     4     1     .     .     1    13
Cleo     Dario      7    28   141   131     1     4     .     .     3     1     1     1     3
Dario    Cleo       4     4   115     .    41    35     5     5    40     4     1     3    49
Elio     Fede       .     1     3    61   154    55    11     7     6     1     .     .    14
Fede     Dario      .     .     2    30    75   168    10     8     3     3     .     .    11
Nonna    -          .     .     3     .     1     .   182     .     .     .     .     1   161
Gilda    Nonna      .     1     1     8     5    14    59   165    47    47     1     .     .
Uncle    Nonna      .     .     3    45     4     4    12    66   128    63     3     6    14
Ines     Uncle      .     .     2     5     6     6    12    37    59   172     .     .    10
Lupe     Milo       .     1     2     3     2     1     .     .     1     1   102   178    20
Milo     Lupe       .     .     1     2     .     3     1     .     3     .   185   103    14

2,898 delivered, 974 to the wrong balcony, 926 put down to the wrong sender, 221 by pigeon.
