tag,marker,allele1,allele2
B17,BM1824,178,182
B17,ETH10,217,219
B2,BM1824,180,180
B2,ETH10,213,221
B3,BM1824,182,188
B3,ETH10,215,217
D1,BM1824,180,188
D1,ETH10,217,223
K1,BM1824,178,180
K1,ETH10,219,223
K4,BM1824,178,188
K4,ETH10,,
