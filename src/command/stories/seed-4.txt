Day 2: Nonna has had 1 pink tile. She only wanted to dry her sheets.
Day 12: Uncle falls for Milo. It began when Uncle got a tile that Milo meant for Lupe.
Day 13: Cleo falls for Ada. It began when Cleo mistook a tile from Bruno for Ada's.
Day 14: Dario falls for Uncle. It began when Dario got a tile that Uncle meant for Milo.
Day 15: Dario falls for Cleo. It began when Dario got a tile that Cleo meant for Ada.
Day 19: Elio falls for Fede. It began when Fede mistook a tile from Nonna for Elio's.
Day 21: Fede falls for Nonna. It began when Nonna got a tile that Fede meant for Dario.
Day 23: Gilda falls for Nonna. It began when Nonna mistook a tile from Bruno for Gilda's.
Day 27: Nonna has had 25 pink tiles. She only wanted to dry her sheets.

Wall of  Loves    Ada Bruno  Cleo Dario  Elio  Fede Nonna Gilda Uncle  Ines  Lupe  Milo  Pink
Ada      Bruno    192    89     3     3     .     .     1     .     .     .     .     .    22
Bruno    Ada       95   192     .     .     .     .     1     .     1     .     .     .    22
Cleo     Ada        4    10   222    73     1     1     .     1     1     .     .     .    15
Dario    Cleo       .     .    67   101    20    14     3     2    64     .     3     3    35
Elio     Fede       .     1     1    17   248    22     1     1     1     .     .     .    26
Fede     Nonna      2     1     .    20    23   248     4     1     1     .     .     1    23
Nonna    -          .     .     .     .     .     2   257     .     2     .     .     .    63
Gilda    Nonna      .     .     .     3     1     3    18   271     8     3     2     1    19
Uncle    Milo       .     .     .    69     .     3     5    15   204     9     3     8    23
Ines     -          .     .     .     2     .     .     3     1     7   281     .     .    28
Lupe     Milo       .     .     .     3     .     .     .     1     2     .   188    87    23
Milo     Lupe       .     .     .     2     .     .     .     .     2     .    97   193    25

1,209 delivered, 347 to the wrong balcony, 325 put down to the wrong sender, 69 by pigeon.
