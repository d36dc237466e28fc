// Mounds on which the walls get in each other's way.
import ../rules/horizon { Horizon }
import ../rules/mound { Carving, Mound }
import ../rules/year { mornings }
import ./puzzle { Puzzle, at, boulder, disc, horseshoe, slab, wall }

pub fn twice_told() -> Puzzle {
  chamber = disc(900, 1200, 200)
  Puzzle {
    id: "twice-told",
    title: "Twice Told",
    story: "One carving keeps the farmer's four festivals: Imbolc, Beltane, Lughnasa and Samhain. That takes two windows, with darkness on both sides of each.",
    mound: Mound {
      horizon: Horizon([50, 90, 45, 100, 140, 105, 125, 165, 120, 55, 95, 130, 70]),
      chamber,
      carvings: [
        Carving { glyph: :spiral, at: at(900, 1320), days: mornings(6, 7) + mornings(17, 18) },
      ],
      boulders: horseshoe(chamber, 72, 288) + [
        boulder(800, 760, 48), boulder(1040, 620, 52), boulder(300, 1200, 60),
        boulder(1530, 1050, 66),
      ],
      stone: 550,
    },
    thrifty: 430,
    solution: [wall(805, 980, 1010, 970), wall(610, 875, 630, 830), wall(1165, 835, 1225, 830)],
  }
}

pub fn needles_eye() -> Puzzle {
  chamber = disc(900, 1220, 170)
  Puzzle {
    id: "needles-eye",
    title: "The Needle's Eye",
    story: "Only the two equinoxes may reach the sun wheel, and the marsh leaves little room to build. A slit that fine is too narrow for a person, unless one of its edges stands further out.",
    mound: Mound {
      horizon: Horizon([90, 130, 170, 120, 80, 110, 60, 115, 150, 90, 50, 85, 120]),
      chamber,
      carvings: [Carving { glyph: :sun, at: at(900, 1345), days: mornings(12, 12) }],
      boulders: horseshoe(chamber, 48, 312) + [boulder(1330, 1190, 58), boulder(450, 1240, 50)],
      marshes: [
        disc(900, 660, 240), disc(660, 720, 170), disc(470, 800, 120), disc(350, 880, 70),
        disc(700, 560, 130), disc(1130, 650, 200), disc(1320, 590, 150), disc(1470, 550, 90),
      ],
      stone: 340,
    },
    thrifty: 270,
    solution: [wall(775, 1070, 865, 1030), wall(1040, 1025, 945, 960)],
  }
}

pub fn two_solstices() -> Puzzle {
  chamber = disc(900, 1180, 220)
  Puzzle {
    id: "two-solstices",
    title: "Two Solstices",
    story: "The spiral asks for winter, and the sun wheel for summer. Their light crosses in the doorway, so a wall that shades one can easily rob the other.",
    mound: Mound {
      horizon: Horizon([100, 35, 60, 120, 100, 150, 195, 140, 95, 115, 60, 30, 90]),
      chamber,
      carvings: [
        Carving { glyph: :spiral, at: at(780, 1310), days: mornings(0, 5) },
        Carving { glyph: :sun, at: at(1020, 1310), days: mornings(19, 24) },
      ],
      boulders: horseshoe(chamber, 62, 298)
        + [boulder(330, 1180, 64), boulder(1470, 1120, 72), boulder(900, 560, 46)],
      stone: 620,
    },
    thrifty: 470,
    solution: [wall(850, 635, 615, 670), wall(985, 595, 1240, 575)],
  }
}

pub fn three_sisters() -> Puzzle {
  chamber = disc(900, 1150, 250)
  Puzzle {
    id: "three-sisters",
    title: "Three Sisters",
    story: "Three carvings share one doorway, and divide the year among them. Look for the few patches of ground that no gold line crosses.",
    mound: Mound {
      horizon: Horizon([95, 35, 65, 130, 170, 115, 70, 125, 185, 130, 65, 30, 100]),
      chamber,
      carvings: [
        Carving { glyph: :spiral, at: at(740, 1275), days: mornings(0, 5) },
        Carving { glyph: :waves, at: at(900, 1355), days: mornings(11, 13) },
        Carving { glyph: :sun, at: at(1060, 1275), days: mornings(19, 24) },
      ],
      boulders: horseshoe(chamber, 60, 300)
        + [boulder(290, 1120, 66), boulder(1520, 1170, 58), boulder(690, 560, 40)],
      stone: 950,
    },
    thrifty: 750,
    solution: [
      wall(645, 1010, 710, 955), wall(1185, 950, 1090, 915), wall(670, 660, 825, 665),
      wall(1105, 710, 985, 740), wall(920, 780, 915, 630),
    ],
  }
}
