Day 3: Nonna has had 1 pink tile. She only wanted to dry her sheets.
Day 9: Elio falls for Dario. It began when Elio got a tile that Dario meant for Fede.
Day 9: Gilda falls for Nonna. It began when Nonna mistook a tile from Ada for Gilda's.
Day 10: Uncle falls for Nonna. It began when Uncle mistook a tile from Gilda for Nonna's.

Wall of  Loves    Ada Bruno  Cleo Dario  Elio  Fede Nonna Gilda Uncle  Ines  Lupe  Milo  Pink
Ada      Bruno    271    24     2     .     .     .     .     .     .     .     .     .    20
Bruno    Ada       22   265     .     .     .     .     .     .     .     .     .     .    31
Cleo     -          .     4   285     4     .     .     .     .     .     .     .     .    27
Dario    -          .     .     4   254    10     4     1     .    11     .     .     1    27
Elio     Dario      .     .     .    14   271    15     .     .     1     .     .     .    27
Fede     -          .     .     .     8    12   273     .     1     .     .     .     .    27
Nonna    -          .     .     .     .     .     .   286     .     .     .     .     .    35
Gilda    Nonna      .     .     2     .     .     1     6   285     4     .     .     .    26
Uncle    Nonna      .     .     .    12     .     .     .     7   270     6     1     1    28
Ines     -          .     .     .     .     .     .     .     .     6   287     1     .    27
Lupe     Milo       .     .     .     1     .     .     .     .     .     .   264    30    24
Milo     Lupe       .     .     .     .     .     .     .     .     1     .    27   261    25

315 delivered, 78 to the wrong balcony, 65 put down to the wrong sender, 13 by pigeon.
