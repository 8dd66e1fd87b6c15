{
  "last_level": "friend/eyJ0aXRsZSI6IlBsYXllZCIsImdpdmVuIjoiLi4uLi4uLi4uLi4uIC4uLi4uLi4uLi4uLiAuLi4uLi4uLi4uLi4gLi4uLi4uLi4uLi4uIC4uLi4uLjEuLjIuYiBfX19-fn5fX19fX18iLCJhbnN3ZXIiOiIuLi4uLi4uLi4uLi4gLi4uLi4uLi4uLi4uIC4uLi4uLi4uLi4uLiAuLi4uLi4uLi4uLi4gLi4uLi4uMT09Mj1iIF9fX35-fl9fX19fXyIsInNwYXJlcyI6WzAsMSwwLDAsMCwwLDAsMF19",
  "sketches": {
    "underside": "....^... .^..R.^. T1==2=bT ________",
    "harbor": "......^..... ..^...m.^... .]tR=)R=h.^. ]1R(=)2[3=j. .bR...R[R=4T ___~~~______",
    "friend/eyJ0aXRsZSI6IkRyb3BwZWQiLCJnaXZlbiI6Ii4uLi4uLi4uLi4uLiAuLi4uLi4uLi4uLi4gLi4uLi4uLi4uLi4uIC4uLi4uLi4uLi4uLiAuLi4uLi4xLi4yLmIgX19ffn5-X19fX19fIiwiYW5zd2VyIjoiLi4uLi4uLi4uLi4uIC4uLi4uLi4uLi4uLiAuLi4uLi4uLi4uLi4gLi4uLi4uLi4uLi4uIC4uLi4uLjE9PTI9YiBfX19-fn5fX19fX18iLCJzcGFyZXMiOlswLDEsMCwwLDAsMCwwLDBdfQ": "............ ............ ............ ............ ......1..2=b ___~~~______",
    "friend/eyJ0aXRsZSI6IlBsYXllZCIsImdpdmVuIjoiLi4uLi4uLi4uLi4uIC4uLi4uLi4uLi4uLiAuLi4uLi4uLi4uLi4gLi4uLi4uLi4uLi4uIC4uLi4uLjEuLjIuYiBfX19-fn5fX19fX18iLCJhbnN3ZXIiOiIuLi4uLi4uLi4uLi4gLi4uLi4uLi4uLi4uIC4uLi4uLi4uLi4uLiAuLi4uLi4uLi4uLi4gLi4uLi4uMT09Mj1iIF9fX35-fl9fX19fXyIsInNwYXJlcyI6WzAsMSwwLDAsMCwwLDAsMF19": "............ ............ ............ ............ ......1..2=b ___~~~______"
  },
  "stars": {
    "underside": 3,
    "harbor": 0,
    "friend/eyJ0aXRsZSI6IkRyb3BwZWQiLCJnaXZlbiI6Ii4uLi4uLi4uLi4uLiAuLi4uLi4uLi4uLi4gLi4uLi4uLi4uLi4uIC4uLi4uLi4uLi4uLiAuLi4uLi4xLi4yLmIgX19ffn5-X19fX19fIiwiYW5zd2VyIjoiLi4uLi4uLi4uLi4uIC4uLi4uLi4uLi4uLiAuLi4uLi4uLi4uLi4gLi4uLi4uLi4uLi4uIC4uLi4uLjE9PTI9YiBfX19-fn5fX19fX18iLCJzcGFyZXMiOlswLDEsMCwwLDAsMCwwLDBdfQ": 0,
    "friend/eyJ0aXRsZSI6IlBsYXllZCIsImdpdmVuIjoiLi4uLi4uLi4uLi4uIC4uLi4uLi4uLi4uLiAuLi4uLi4uLi4uLi4gLi4uLi4uLi4uLi4uIC4uLi4uLjEuLjIuYiBfX19-fn5fX19fX18iLCJhbnN3ZXIiOiIuLi4uLi4uLi4uLi4gLi4uLi4uLi4uLi4uIC4uLi4uLi4uLi4uLiAuLi4uLi4uLi4uLi4gLi4uLi4uMT09Mj1iIF9fX35-fl9fX19fXyIsInNwYXJlcyI6WzAsMSwwLDAsMCwwLDAsMF19": 0
  },
  "from_friends": [
    "friend/eyJ0aXRsZSI6IlBsYXllZCIsImdpdmVuIjoiLi4uLi4uLi4uLi4uIC4uLi4uLi4uLi4uLiAuLi4uLi4uLi4uLi4gLi4uLi4uLi4uLi4uIC4uLi4uLjEuLjIuYiBfX19-fn5fX19fX18iLCJhbnN3ZXIiOiIuLi4uLi4uLi4uLi4gLi4uLi4uLi4uLi4uIC4uLi4uLi4uLi4uLiAuLi4uLi4uLi4uLi4gLi4uLi4uMT09Mj1iIF9fX35-fl9fX19fXyIsInNwYXJlcyI6WzAsMSwwLDAsMCwwLDAsMF19",
    "friend/eyJ0aXRsZSI6IkRyb3BwZWQiLCJnaXZlbiI6Ii4uLi4uLi4uLi4uLiAuLi4uLi4uLi4uLi4gLi4uLi4uLi4uLi4uIC4uLi4uLi4uLi4uLiAuLi4uLi4xLi4yLmIgX19ffn5-X19fX19fIiwiYW5zd2VyIjoiLi4uLi4uLi4uLi4uIC4uLi4uLi4uLi4uLiAuLi4uLi4uLi4uLi4gLi4uLi4uLi4uLi4uIC4uLi4uLjE9PTI9YiBfX19-fn5fX19fX18iLCJzcGFyZXMiOlswLDEsMCwwLDAsMCwwLDBdfQ"
  ],
  "times_forgotten": 0
}
