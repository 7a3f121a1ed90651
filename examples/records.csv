id,date,amount,description
R01,2026-03-02,1200.00,Transfer from Rabat
R02,2026-03-02,450.50,Cheque 8812
R03,2026-03-03,749.50,Cheque 8813
R04,2026-03-03,3100.25,Transfer from Fes
R05,2026-03-04,-200.00,Reversal
R06,2026-03-04,980.00,Cash deposit
R07,2026-03-09,8500.00,Salary
R08,2026-03-09,8500.00,Salary
R09,2026-03-10,312.75,Card payment
R10,2026-03-16,15000.00,Transfer from Tanger
R11,2026-03-17,64.10,Fee
