Pier A
month    traffic  baseline    lost  low  relief    minimum   of sales       rent       paid     credit   due
2026-01   80,000    80,000       0   no      no  10,000.00   8,640.00  10,000.00  10,000.00       0.00  0.00
2026-02   78,000    78,000       0   no      no  10,000.00   8,424.00  10,000.00  10,000.00       0.00  0.00
2026-03   28,500    95,000  66,500  yes     yes   3,000.00   3,078.00   3,078.00  10,000.00   6,922.00  0.00
2026-04   30,000   100,000  70,000  yes     yes   3,000.00   3,240.00   3,240.00  10,000.00   6,760.00  0.00
2026-05   31,500   105,000  73,500  yes     yes   3,000.00   3,402.00   3,402.00  10,000.00   6,598.00  0.00
2026-06   35,400   118,000  82,600  yes     yes   3,000.00   3,823.20   3,823.20  10,000.00   6,176.80  0.00
2026-07  125,000   125,000       0   no     yes  10,000.00  13,500.00  13,500.00  13,500.00       0.00  0.00
2026-08  122,000   122,000       0   no      no  10,000.00  13,176.00  13,176.00  13,176.00       0.00  0.00
2026-09   98,000    98,000       0   no      no  10,000.00  10,584.00  10,584.00  10,584.00       0.00  0.00
2026-10  100,000   100,000       0   no      no  10,000.00  10,800.00  10,800.00  10,800.00       0.00  0.00
2026-11   92,000    92,000       0   no      no  10,000.00   9,936.00  10,000.00  10,000.00       0.00  0.00
2026-12   97,000    97,000       0   no      no  10,000.00  10,476.00  10,476.00  10,476.00       0.00  0.00
total                                                                                        26,456.80  0.00
