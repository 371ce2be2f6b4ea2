
Wall of  Loves    Ada Bruno  Cleo Dario  Elio  Fede Nonna Gilda Uncle  Ines  Lupe  Milo  Pink
Ada      Bruno     90   200    11     .     .     .     .     .     .     .     .     .    24
Bruno    Ada      202    68    22     .     .     .     .     .     .     .     .     .    23
Cleo     -          1    25   260     .     .     .     .     .     .     .     .     .    34
Dario    -          .     .     .   293     .     .     .     .     .     .     .     .    27
Elio     -          .     .     .     .   293     .     .     .     .     .     .     .    27
Fede     -          .     .     .     .     .   293     .     .     .     .     .     .    27
Nonna    -          .     .     .     .     .     .   293     .     .     .     .     .    27
Gilda    -          .     .     .     .     .     .     .   293     .     .     .     .    27
Uncle    -          .     .     .     .     .     .     .     .   293     .     .     .    27
Ines     -          .     .     .     .     .     .     .     .     .   293     .     .    27
Lupe     Milo       .     .     .     .     .     .     .     .     .     .   293     .    27
Milo     Lupe       .     .     .     .     .     .     .     .     .     .     .   293    27

611 delivered, 41 to the wrong balcony, 51 put down to the wrong sender, 0 by pigeon.
