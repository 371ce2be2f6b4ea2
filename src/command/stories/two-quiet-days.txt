
Wall of  Loves    Ada Bruno  Cleo Dario  Elio  Fede Nonna Gilda Uncle  Ines  Lupe  Milo  Pink
Ada      Bruno    293     .     .     .     .     .     .     .     .     .     .     .    27
Bruno    Ada        .   293     .     .     .     .     .     .     .     .     .     .    27
Cleo     -          .     .   293     .     .     .     .     .     .     .     .     .    27
Dario    -          .     .     .   293     .     .     .     .     .     .     .     .    27
Elio     Ines       .     .     .     .   293     .     .     .     .     .     .     .    27
Fede     -          .     .     .     .     .   293     .     .     .     .     .     .    27
Nonna    -          .     .     .     .     .     .   293     .     .     .     .     .    27
Gilda    -          .     .     .     .     .     .     .   293     .     .     .     .    27
Uncle    -          .     .     .     .     .     .     .     .   293     .     .     .    27
Ines     -          .     .     .     .     .     .     .     .     .   293     .     .    27
Lupe     Milo       .     .     .     .     .     .     .     .     .     .   293     .    27
Milo     Lupe       .     .     .     .     .     .     .     .     .     .     .   293    27

0 delivered, 0 to the wrong balcony, 0 put down to the wrong sender, 0 by pigeon.
