Day 3: Nonna has had 1 pink tile. She only wanted to dry her sheets.

Wall of  Loves    Ada Bruno  Cleo Dario  Elio  Fede Nonna Gilda Uncle  Ines  Lupe  Milo  Pink
Ada      Bruno    288     7     .     .     .     .     .     .     .     .     .     .    24
Bruno    Ada        5   284     .     .     .     .     .     .     .     .     .     .    28
Cleo     -          .     2   292     .     .     .     .     .     .     .     .     .    27
Dario    -          .     .     .   287     1     2     .     .     .     .     .     .    27
Elio     -          .     .     .     1   291     2     .     .     .     .     .     .    27
Fede     -          .     .     .     4     .   289     .     .     .     .     .     .    27
Nonna    -          .     .     .     .     .     .   292     .     .     .     .     .    28
Gilda    -          .     .     .     .     .     .     1   292     .     .     .     .    27
Uncle    -          .     .     1     1     1     .     .     1   293     .     .     .    28
Ines     -          .     .     .     .     .     .     .     .     .   293     .     .    27
Lupe     Milo       .     .     .     .     .     .     .     .     .     .   285    11    26
Milo     Lupe       .     .     .     .     .     .     .     .     .     .     8   282    28

62 delivered, 12 to the wrong balcony, 5 put down to the wrong sender, 3 by pigeon.
