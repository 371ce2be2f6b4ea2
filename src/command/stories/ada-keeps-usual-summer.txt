Day 3: Nonna has had 1 pink tile. She only wanted to dry her sheets.
Day 9: Elio falls for Dario. It began when Elio got a tile that Dario meant for Fede.
Day 9: Gilda falls for Nonna. It began when Nonna mistook a tile from Ada for Gilda's.
Day 10: Uncle falls for Nonna. It began when Uncle mistook a tile from Gilda for Nonna's.
Day 14: Fede falls for Nonna. It began when Nonna got a tile that Fede meant for Dario.
Day 15: Cleo falls for Ada. It began when Cleo mistook a tile from Bruno for Ada's.
Day 18: Nonna has had 25 pink tiles. She only wanted to dry her sheets.
Day 19: Ines falls for Uncle. It began when Ines mistook a tile from Nonna for Uncle's.
Day 27: Dario falls for Cleo. It began when Dario got a tile that Cleo meant for Ada.
Day 27: Cleo falls for Dario. It began when Dario got a tile that Cleo meant for Ada.
Day 29: Nonna has had 50 pink tiles. She only wanted to dry her sheets.
Day 38: Nonna has had 75 pink tiles. She only wanted to dry her sheets.
Day 47: Nonna has had 100 pink tiles. She only wanted to dry her sheets.
Day 55: Nonna has had 125 pink tiles. She only wanted to dry her sheets.

Wall of  Loves    Ada Bruno  Cleo Dario  Elio  Fede Nonna Gilda Uncle  Ines  Lupe  Milo  Pink
Ada      Bruno    112   154     6     7     1     3     .     6     8     5     .     .    23
Bruno    Ada      167   109    13     2     .     1     .     2     1     1     .     .     9
Cleo     Dario      9    22   136   123     4     2     .     .     4     1     .     .    15
Dario    Cleo       4     5   119     .    36    30    13     3    48     4     1     5    36
Elio     Dario      .     .     4    48   172    55     4     4     3     4     .     .    18
Fede     Nonna      1     1     2    33    69   173    11     5     1     6     .     .    10
Nonna    -          .     .     .     .     .     .   185     .     1     .     .     .   161
Gilda    Nonna      .     .     6     8     7    15    46   157    58    48     .     .     .
Uncle    Nonna      .     .     2    60     .     8    15    75    99    62     5    14     6
Ines     Uncle      .     .     4     4     4     5    18    36    66   162     2     .    16
Lupe     Milo       .     1     .     5     .     .     .     .     1     .    89   194    17
Milo     Lupe       .     1     1     3     .     1     1     5     3     .   196    80    13

2,951 delivered, 996 to the wrong balcony, 928 put down to the wrong sender, 212 by pigeon.
