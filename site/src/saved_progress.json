{
  "last_level": "bowl",
  "sketches": {
    "underside": "....^... .^..R.^. T1==2=bT ________",
    "bowl": ".^..^.. .R()R^. T1..2tT _______",
    "rungs": "..^... .]2.^. T]1=f. ______",
    "rooftops": "........ .^...^.. ]1j==2[T ___~~___",
    "stairs": ".....^. .^.R(2. .1=h/#T _______",
    "newcomer": ".^^.^. ]R3)R. ]b1\\2. ___~_~",
    "hatter": "..^.... ]R1(=h. ]j2./RT ~______",
    "pillars": "..^.... ^.R..^. R(m==2. 1/#=(#T _______",
    "tower": ".....^. .....1[ .^.R(2[ .3=f/#T ~___~__",
    "courtyard": ".^...^ RR\\..R 1t[=R4 #h[/(R ______",
    "islands": "....... .....^. .R(==4[ T2/b=m[ __~___~",
    "teatime": "R\\..^. 1[)RR. t[.)RR #\\.T23 ______",
    "harbor": "............ ............ ^.....T..... R/\\...#j()[] 123=..4btfhm ___~~~______"
  },
  "stars": { "underside": 3, "bowl": 3 }
}
