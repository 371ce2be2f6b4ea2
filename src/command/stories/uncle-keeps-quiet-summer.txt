
Wall of  Loves    Ada Bruno  Cleo Dario  Elio  Fede Nonna Gilda Uncle  Ines  Lupe  Milo  Pink
Ada      Bruno    286     7     .     .     .     .     .     .     .     .     .     .    28
Bruno    Ada        7   286     .     .     .     .     .     .     .     .     .     .    26
Cleo     -          .     .   293     .     .     .     .     .     .     .     .     .    27
Dario    -          .     .     .   293     .     .     .     .     .     .     .     .    27
Elio     -          .     .     .     .   293     .     .     .     .     .     .     .    27
Fede     -          .     .     .     .     .   293     .     .     .     .     .     .    27
Nonna    -          .     .     .     .     .     .   293     .     .     .     .     .    27
Gilda    -          .     .     .     .     .     .     .   293     .     .     .     .    27
Uncle    -          .     .     .     .     .     .     .     .   292     1     .     .    27
Ines     -          .     .     .     .     .     .     .     .     1   292     .     1    27
Lupe     Milo       .     .     .     .     .     .     .     .     .     .   286     8    23
Milo     Lupe       .     .     .     .     .     .     .     .     .     .     7   284    31

37 delivered, 2 to the wrong balcony, 0 put down to the wrong sender, 1 by pigeon.
