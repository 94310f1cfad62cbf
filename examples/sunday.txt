Ana
Table  Section  Seated         Tip  Minutes  Floor  Prep  Share
7      terrace  13:00-16:00  80.00      120  39.00  0.00  39.00
Total                                        39.00  0.00  39.00

Beto
Table  Section  Seated         Tip  Minutes  Floor  Prep  Share
1      hall     12:30-13:45  25.50       75  17.21  0.00  17.21
7      terrace  13:00-16:00  80.00       60  18.00  0.00  18.00
8      terrace  15:30-17:00  35.00       90  28.88  0.00  28.88
Total                                        64.09  0.00  64.09

Inés
Table  Section  Seated         Tip  Minutes  Floor  Prep  Share
1      hall     12:30-13:45  25.50       75   5.74  0.85   6.59
7      terrace  13:00-16:00  80.00      150  15.00  2.67  17.67
8      terrace  15:30-17:00  35.00       30   2.62  1.17   3.79
Total                                        23.36  4.69  28.05

Rosa
Table  Section  Seated         Tip  Minutes  Floor  Prep  Share
1      hall     12:30-13:45  25.50        0   0.00  1.70   1.70
7      terrace  13:00-16:00  80.00        0   0.00  5.33   5.33
8      terrace  15:30-17:00  35.00        0   0.00  2.33   2.33
Total                                         0.00  9.36   9.36

Shared in all: S/ 140.50
