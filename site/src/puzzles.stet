// The puzzles, in the order that they teach the game. sketch.stet has the legend for their towns.
import ./level { Level }

pub const puzzles: List<Level> = [
  Level {
    name: "underside",
    kind: :numbered(1),
    title: "The Underside",
    brief: "Nora can stroll along the quay to Leon's. Her reflection, Aron, has the quay for a "
      + "ceiling. Hang balconies between the houses, and he can walk on their undersides.",
    stock: [(:balcony, 3)],
    given: `....^... .^..R.^. T1..2.bT ________`,
    answer: `....^... .^..R.^. T1==2=bT ________`,
  },
  Level {
    name: "bowl",
    kind: :numbered(2),
    title: "The Bowl",
    brief: "There are no balconies today. But an arch over the street is a bowl in the puddle, "
      + "and a bowl can be walked through.",
    stock: [(:arch, 2)],
    given: `.^..^.. .R..R^. T1..2tT _______`,
    answer: `.^..^.. .R()R^. T1..2tT _______`,
  },
  Level {
    name: "rungs",
    kind: :numbered(3),
    title: "Upstairs, Downstairs",
    brief: "Leon lives upstairs, so Noel lives downstairs. A ladder joins two floors above, and "
      + "two ceilings below. One won't do for both.",
    stock: [(:balcony, 2), (:ladder, 2)],
    given: `..^... ..2.^. T.1.f. ______`,
    answer: `..^... .]2.^. T]1=f. ______`,
  },
  Level {
    name: "rooftops",
    kind: :numbered(4),
    title: "Over the Rooftops",
    brief: "The quay has a gap. The people below don't mind, since they never used it. The "
      + "people above will have to climb.",
    stock: [(:balcony, 2), (:stairs, 1), (:ladder, 2)],
    given: `........ .^...^.. .1j..2.T ___~~___`,
    answer: `........ .^...^.. ]1j==2[T ___~~___`,
  },
  Level {
    name: "stairs",
    kind: :numbered(5),
    title: "Two Kinds of Stairs",
    brief: "Stairs are no use upside down, and half an arch is no use until it is. Leon's house "
      + "needs one of each.",
    stock: [(:room, 1), (:balcony, 1), (:stairs, 1), (:arch, 1)],
    given: `.....^. .^...2. .1.h.#T _______`,
    answer: `.....^. .^.R(2. .1=h/#T _______`,
  },
  Level {
    name: "newcomer",
    kind: :numbered(6),
    title: "Amir Moves In",
    brief: "Now there are three families, and each wants to visit both of the others.",
    stock: [(:room, 2), (:balcony, 2), (:stairs, 1), (:arch, 2), (:ladder, 2)],
    given: `.^^.^. .R3.R. .b1.2. ___~_~`,
    answer: `.^^.^. ]R3)R. ]b1\2. ___~_~`,
  },
  Level {
    name: "hatter",
    kind: :numbered(7),
    title: "The Hatter's Loft",
    brief: "The neighbors are easily introduced. Getting both towns up to the hat shop is "
      + "another matter.",
    stock: [(:balcony, 1), (:stairs, 1), (:arch, 2), (:ladder, 2)],
    given: `..^.... .R1..h. .j2..RT ~______`,
    answer: `..^.... ]R1(=h. ]j2./RT ~______`,
  },
  Level {
    name: "pillars",
    kind: :numbered(8),
    title: "No Ladders",
    brief: "Every ladder in town is out on loan. Remember that stairs can hang from a wall, and "
      + "that their underside is flat.",
    stock: [(:balcony, 3), (:stairs, 2), (:arch, 2)],
    given: `..^.... ^.R..^. R.m..2. 1.#..#T _______`,
    answer: `..^.... ^.R..^. R(m==2. 1/#=(#T _______`,
  },
  Level {
    name: "tower",
    kind: :numbered(9),
    title: "The Tower",
    brief: "Amir lives on the quay, and his friends live a long way up. Or a long way down.",
    stock: [(:room, 2), (:balcony, 2), (:stairs, 2), (:arch, 1), (:ladder, 2)],
    given: `.....^. .....1. .^...2. .3.f.#T ~___~__`,
    answer: `.....^. .....1[ .^.R(2[ .3=f/#T ~___~__`,
  },
  Level {
    name: "courtyard",
    kind: :numbered(10),
    title: "The Courtyard",
    brief: "There's little room here, and one town's staircase is the other's wall.",
    stock: [(:room, 1), (:balcony, 2), (:stairs, 2), (:arch, 1), (:ladder, 2)],
    given: `.^...^ RR...R 1t...4 #h...R ______`,
    answer: `.^...^ RR\..R 1t[=R4 #h[/(R ______`,
  },
  Level {
    name: "islands",
    kind: :numbered(11),
    title: "Two Islands",
    brief: "The tree is older than the town, and it stays where it is.",
    stock: [(:room, 1), (:balcony, 3), (:stairs, 2), (:arch, 2), (:ladder, 2)],
    given: `....... .....^. .....4. T2.b.m. __~___~`,
    answer: `....... .....^. .R(==4[ T2/b=m[ __~___~`,
  },
  Level {
    name: "teatime",
    kind: :numbered(12),
    title: "High Tea",
    brief: "Everybody wants tea, and the way to it winds through every story. You'll need all that "
      + "the puddle has taught you.",
    stock: [(:room, 3), (:balcony, 1), (:stairs, 2), (:arch, 2), (:ladder, 2)],
    given: `....^. 1...R. t...RR #..T23 ______`,
    answer: `R\..^. 1[)RR. t[.)RR #\.T23 ______`,
  },
]
