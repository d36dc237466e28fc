// Mounds with one carving and one window of light.
import ../rules/horizon { Horizon }
import ../rules/mound { Carving, Mound }
import ../rules/year { mornings }
import ./puzzle { Puzzle, at, boulder, disc, horseshoe, slab, wall }

pub fn fallen_passage() -> Puzzle {
  chamber = disc(720, 1220, 160)
  Puzzle {
    id: "fallen-passage",
    title: "The Fallen Passage",
    story: "One side of this passage has fallen, and the sun spills in all winter. Build it up again, until only the mornings round Midwinter reach the spiral.",
    mound: Mound {
      horizon: Horizon([70, 110, 150, 120, 75, 90, 130, 95, 105, 120, 62, 28, 95]),
      chamber,
      carvings: [Carving { glyph: :spiral, at: at(640, 1320), days: mornings(0, 4) }],
      boulders: horseshoe(chamber, 78, 350) + [
        slab(906, 1180, 981, 1100),
        slab(981, 1100, 1056, 1020),
        slab(1056, 1020, 1131, 940),
        boulder(380, 720, 62),
        boulder(470, 655, 34),
        boulder(1440, 1130, 74),
        boulder(1345, 1215, 38),
      ],
      stone: 600,
    },
    thrifty: 160,
    solution: [wall(690, 1020, 980, 880)],
  }
}

pub fn equal_night() -> Puzzle {
  chamber = disc(900, 1210, 190)
  Puzzle {
    id: "equal-night",
    title: "Equal Night",
    story: "At the equinoxes the sun rises in the gap between two hills. It passes there twice a year, so one passage serves both spring and autumn. This time you'll need both sides.",
    mound: Mound {
      horizon: Horizon([40, 60, 50, 110, 175, 130, 45, 120, 160, 100, 55, 70, 40]),
      chamber,
      carvings: [Carving { glyph: :sun, at: at(900, 1350), days: mornings(11, 13) }],
      boulders: horseshoe(chamber, 62, 298) + [
        boulder(300, 1080, 70), boulder(1480, 760, 56), boulder(1560, 850, 36),
        boulder(1380, 1270, 44),
      ],
      stone: 900,
    },
    thrifty: 340,
    solution: [wall(725, 1085, 820, 750), wall(1075, 1085, 1000, 750)],
  }
}

pub fn long_day() -> Puzzle {
  chamber = disc(1090, 1210, 190)
  Puzzle {
    id: "long-day",
    title: "The Long Day",
    story: "The waves ask for the height of summer. The ice left boulders all over this field, and their shadows cost nothing. Only close the gaps between them.",
    mound: Mound {
      horizon: Horizon([110, 30, 55, 125, 150, 110, 80, 105, 70, 120, 170, 130, 90]),
      chamber,
      carvings: [Carving { glyph: :waves, at: at(1160, 1335), days: mornings(20, 24) }],
      boulders: horseshoe(chamber, 50, 275) + [
        boulder(850, 800, 58), boulder(1090, 690, 80), boulder(1290, 850, 52),
        boulder(520, 1060, 66), boulder(1520, 1160, 48), boulder(420, 1150, 34),
      ],
      stone: 420,
    },
    thrifty: 280,
    solution: [wall(920, 1020, 1185, 970)],
  }
}

pub fn the_mire() -> Puzzle {
  chamber = disc(1000, 1240, 160)
  Puzzle {
    id: "the-mire",
    title: "The Mire",
    story: "The waves ask for Beltane and Lughnasa, and for no other morning. No wall will stand in the marsh, and the further out you build, the more stone each shadow takes.",
    mound: Mound {
      horizon: Horizon([60, 95, 70, 45, 90, 150, 120, 70, 95, 140, 110, 60, 80]),
      chamber,
      carvings: [Carving { glyph: :waves, at: at(1040, 1355), days: mornings(18, 18) }],
      boulders: horseshoe(chamber, 25, 285) + [
        boulder(1090, 660, 62), boulder(330, 1000, 58), boulder(1480, 1180, 60),
        boulder(700, 620, 40),
      ],
      marshes: [
        disc(860, 1000, 150), disc(1040, 960, 130), disc(700, 1090, 120), disc(1190, 1010, 110),
        disc(590, 1190, 80),
      ],
      stone: 500,
    },
    thrifty: 350,
    solution: [wall(760, 840, 1015, 790), wall(555, 715, 580, 660)],
  }
}
