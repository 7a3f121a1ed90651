batch,record,date,amount,if_yes,if_no,belongs
B3,R07,2026-03-09,8500.00,1,1,yes
