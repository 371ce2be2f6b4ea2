Day 5: Nonna has had 1 pink tile. She only wanted to dry her sheets.
Day 14: Elio falls for Dario. It began when a pigeon gave Elio a tile that Dario meant for Ada.
Day 15: Fede falls for Dario. It began when Fede mistook a tile from Elio for Dario's.
Day 16: Uncle falls for Dario. It began when Dario got a tile that Uncle meant for Milo.
Day 17: Cleo falls for Ada. It began when Cleo mistook a tile from Bruno for Ada's.
Day 18: Gilda falls for Nonna. It began when Nonna mistook a tile from Lupe for Gilda's.
Day 20: Dario falls for Uncle. It began when Dario got a tile that Uncle meant for Milo.

Wall of  Loves    Ada Bruno  Cleo Dario  Elio  Fede Nonna Gilda Uncle  Ines  Lupe  Milo  Pink
Ada      Bruno    224    65     1     1     .     .     .     .     .     .     .     .    24
Bruno    Ada       66   219     1     1     .     .     .     .     1     .     .     .    23
Cleo     Ada        1     9   257    24     .     .     .     1     1     .     .     1    29
Dario    Uncle      1     .    31   201    13    14     1     1    41     .     1     1    28
Elio     Dario      .     .     1    14   268     6     1     .     .     .     .     .    28
Fede     Dario      .     .     .    11    10   272     1     .     1     1     .     .    23
Nonna    -          .     .     .     .     .     .   280     1     .     .     .     .    41
Gilda    Nonna      .     .     .     1     1     1     8   281     4     2     .     .    25
Uncle    Dario      .     .     1    37     .     .     2     7   232    11     3     6    30
Ines     -          .     .     .     1     .     .     .     2    11   279     .     1    27
Lupe     Milo       .     .     .     1     1     .     .     .     2     .   229    59    17
Milo     Lupe       1     .     1     1     .     .     .     .     .     .    60   225    29

683 delivered, 201 to the wrong balcony, 172 put down to the wrong sender, 38 by pigeon.
