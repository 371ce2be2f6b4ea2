Day 60: Nonna has had 1 pink tile. She only wanted to dry her sheets.

Wall of  Loves    Ada Bruno  Cleo Dario  Elio  Fede Nonna Gilda Uncle  Ines  Lupe  Milo  Pink
Ada      Bruno     50   243    35     .     .     .     .     .     .     .     .     .    20
Bruno    Ada      236    50    20     .     .     .     .     .     .     .     .     .    42
Cleo     Bruno      .     .   233    19     1    14     .    13     9    14    13     6    14
Dario    Cleo       7     .     5   243    13     4     .     2     9     2     3     3    34
Elio     Dario      .     .     .     8   244     6     .     6     5     4     4     2    26
Fede     Cleo       .     .     .     4     4   245     .     8     2     5     2     7    27
Nonna    -          .     .     .     2     5     7   293     1     .     3     3     5    28
Gilda    Cleo       .     .     .     4     6     3     .   246     2     4     8     5    27
Uncle    Cleo       .     .     .     1     6     1     .     3   252     4     3     8    27
Ines     Cleo       .     .     .     2     7     3     .     4     5   246     6     9    26
Lupe     Cleo       .     .     .     6     2     4     .     4     5     5   246     5    27
Milo     Cleo       .     .     .     4     5     6     .     6     4     6     5   243    26

1,171 delivered, 400 to the wrong balcony, 510 put down to the wrong sender, 0 by pigeon.
