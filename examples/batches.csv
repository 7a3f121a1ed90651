id,total,from,to,items
B1,450.50,2026-03-02,2026-03-02,1
B2,4100.25,2026-03-02,2026-03-04,
B3,8812.75,2026-03-09,2026-03-10,2
B4,15000.00,2026-03-16,2026-03-16,
B5,15064.10,2026-03-16,2026-03-17,
