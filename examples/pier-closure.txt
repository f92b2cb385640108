Pier A Coffee
month    traffic  baseline    lost  low  relief   minimum  of sales      rent      paid     credit     due
2026-01   50,000    50,000       0   no      no  9,000.00  9,600.00  9,600.00  9,600.00       0.00    0.00
2026-02   29,000    50,000  21,000  yes      no  9,000.00  5,400.00  9,000.00  9,000.00       0.00    0.00
2026-03        0    50,000  50,000  yes     yes      0.00    300.00    300.00  9,000.00   8,700.00    0.00
2026-04   27,500    50,000  22,500  yes     yes  4,950.00  5,760.00  5,760.00  9,000.00   3,240.00    0.00
2026-05   47,000    50,000   3,000   no     yes  8,460.00  7,920.00  8,460.00  8,000.00       0.00  460.00
2026-06   51,000    50,000       0   no      no  9,000.00  8,880.00  9,000.00  9,000.00       0.00    0.00
total                                                                                    11,940.00  460.00
