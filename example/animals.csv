tag,sex,born_from,born_to,dam,sire,died,twin
B1,M,2018-08-01,2018-10-31,,,,
B2,M,2019-08-01,2019-10-31,,,,
B3,M,,,,,,
D1,F,2017-09-01,2017-11-30,K5,,,
D2,F,2018-09-01,2018-11-30,,,,
D3,F,2019-09-01,2019-11-30,,,,
D4,F,2019-09-01,2019-11-30,,,,
K1,F,2023-09-01,2023-11-30,D1,B1,,
K2,M,2023-09-01,2023-10-31,D2,B2,,
K3,F,2024-02-01,2024-03-31,D1,B1,,
K4,M,2023-10-01,2023-12-31,D4,B2,,
K5,F,2021-09-01,2021-11-30,D1,B1,,
