
Wall of  Loves    Ada Bruno  Cleo Dario  Elio  Fede Nonna Gilda Uncle  Ines  Lupe  Milo  Pink
Ada      Bruno    207    81    16     .     .     .     .     .     .     .     .     .    19
Bruno    Ada       85   202    13     .     .     .     .     .     .     .     .     .    32
Cleo     -          1    10   264     .     .     .     .     .     .     .     .     .    30
Dario    -          .     .     .   293     .     .     .     .     .     .     .     .    27
Elio     -          .     .     .     .   293     .     .     .     .     .     .     .    27
Fede     -          .     .     .     .     .   293     .     .     .     .     .     .    27
Nonna    -          .     .     .     .     .     .   293     .     .     .     .     .    27
Gilda    -          .     .     .     .     .     .     .   293     .     .     .     .    27
Uncle    Ada        .     .     .     .     .     .     .     .   265     .     2     9    29
Ines     -          .     .     .     .     .     .     .     .     .   293     .     .    27
Lupe     Milo       .     .     .     .     .     .     .     .    20     .   208    85    18
Milo     Lupe       .     .     .     .     .     .     .     .     8     .    83   199    34

548 delivered, 46 to the wrong balcony, 67 put down to the wrong sender, 0 by pigeon.
