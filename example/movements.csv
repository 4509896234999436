tag,date,paddock
B1,2020-10-01,North
B17,2023-08-01,Bull Camp
B2,2022-10-01,River
B3,2022-10-01,River
D1,2020-06-01,North
D2,2022-06-01,North
D3,2022-06-01,North
D4,2022-06-01,River
