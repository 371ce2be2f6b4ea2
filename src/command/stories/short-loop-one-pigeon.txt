Day 3: Nonna has had 1 pink tile. She only wanted to dry her sheets.
Day 58: Cleo falls for Ada. It began when Cleo mistook a tile from Bruno for Ada's.

Wall of  Loves    Ada Bruno  Cleo Dario  Elio  Fede Nonna Gilda Uncle  Ines  Lupe  Milo  Pink
Ada      Bruno     73   196    15     .     .     .     .     .     .     .     .     .    26
Bruno    Ada      215    77     5     .     .     .     .     .     .     .     .     .    15
Cleo     Ada        3    20   260     .     .     .     .     .     .     .     .     .    37
Dario    -          .     .     1   293     .     .     .     .     .     .     .     .    27
Elio     -          .     .     2     .   293     .     .     .     .     .     .     .    27
Fede     -          1     .     1     .     .   293     .     .     .     .     .     .    27
Nonna    -          1     .     .     .     .     .   293     .     .     .     .     .    30
Gilda    -          .     .     1     .     .     .     .   293     .     .     .     .    27
Uncle    -          .     .     3     .     .     .     .     .   293     .     .     .    27
Ines     -          .     .     2     .     .     .     .     .     .   293     .     .    27
Lupe     Milo       .     .     1     .     .     .     .     .     .     .   293     .    27
Milo     Lupe       .     .     2     .     .     .     .     .     .     .     .   293    27

628 delivered, 56 to the wrong balcony, 45 put down to the wrong sender, 24 by pigeon.
