// The mounds, from the easiest to the hardest.
import ../rules/horizon { Horizon }
import ../rules/mound { Carving, Mound }
import ../rules/year { mornings }
import ./puzzle { Puzzle, at, boulder, disc, horseshoe, slab }

pub const puzzles: List<Puzzle> = [fallen_passage()]

fn fallen_passage() -> Puzzle {
  chamber = disc(720, 1220, 160)
  Puzzle {
    id: "fallen-passage",
    title: "The Fallen Passage",
    story: "One side of this passage has fallen, and the sun spills in all winter. Build it up again, until only the mornings round Midwinter reach the spiral.",
    mound: Mound {
      horizon: Horizon([70, 110, 150, 120, 75, 90, 130, 95, 50, 30, 25, 70, 120]),
      chamber,
      carvings: [Carving { glyph: :spiral, at: at(640, 1320), days: mornings(0, 3) }],
      boulders: horseshoe(chamber, 78, 350) + [
        slab(906, 1180, 981, 1100),
        slab(981, 1100, 1056, 1020),
        slab(1056, 1020, 1131, 940),
        boulder(380, 720, 62),
        boulder(470, 655, 34),
        boulder(1440, 1130, 74),
        boulder(1345, 1215, 38),
      ],
      stone: 600,
    },
  }
}
