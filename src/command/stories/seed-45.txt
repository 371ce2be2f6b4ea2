Day 1: Nonna has had 1 pink tile. She only wanted to dry her sheets.
Day 8: Gilda falls for Nonna. It began when Nonna mistook a tile from Milo for Gilda's.
Day 15: Cleo falls for Dario. It began when Dario got a tile that Cleo meant for Bruno.
Day 16: Ines falls for Uncle. It began when Uncle got a tile that Ines meant for Gilda.
Day 17: Uncle falls for Nonna. It began when Uncle mistook a tile from Gilda for Nonna's.
Day 19: Fede falls for Dario. It began when Dario wrote to Fede.
Day 19: Elio falls for Fede. It began when Elio got a tile that Fede meant for Dario.
Day 20: Dario falls for Cleo. It began when Dario got a tile that Cleo meant for Bruno.

Wall of  Loves    Ada Bruno  Cleo Dario  Elio  Fede Nonna Gilda Uncle  Ines  Lupe  Milo  Pink
Ada      Bruno    229    55     .     .     .     .     1     .     1     .     .     .    27
Bruno    Ada       62   225     .     1     .     .     .     1     .     .     .     .    21
Cleo     Dario      1     8   251    44     .     .     .     .     1     .     1     .    26
Dario    Cleo       1     3    42   211     6    13     .     3     6     .     .     .    29
Elio     Fede       .     1     .    12   267    15     1     1     1     .     .     .    28
Fede     Dario      .     .     .    10    18   263     1     1     1     .     .     .    27
Nonna    -          .     .     .     .     .     .   273     1     .     .     .     .    47
Gilda    Nonna      .     .     .     3     1     1    16   266    12     5     1     .    17
Uncle    Nonna      .     .     .     8     .     1     .    14   255    20     1     2    29
Ines     Uncle      .     .     .     1     .     .     1     6    15   268     .     .    28
Lupe     Milo       .     1     .     1     1     .     .     .     1     .   227    59    28
Milo     Lupe       .     .     .     2     .     .     .     .     .     .    63   232    17

727 delivered, 192 to the wrong balcony, 183 put down to the wrong sender, 39 by pigeon.
