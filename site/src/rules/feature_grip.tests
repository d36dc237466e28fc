import ./samples { round }
import ./site { first_site }

const pond = Site { ..first_site, marshes: [round(350, 1100, 500)] }

fn taken_at(x: Int, y: Int, selected: Feature? = none, reach: Distance = 25) -> FeatureGrip? {
  feature_grip_at(pond, selected, Point { x, y }, reach)
}

test "a pointer takes the smallest thing that it's on, and a finger the nearest" {
  expect taken_at(360, 1140) == FeatureGrip { feature: :round(:boulder, 0) }
  expect taken_at(400, 1100) == FeatureGrip { feature: :round(:marsh, 0) }
  expect taken_at(455, 250) == FeatureGrip { feature: :hill(3) }
    and taken_at(1790, 255, reach: 30) is not none
  expect taken_at(835, 1330) is none and taken_at(900, 700) is none
  expect taken_at(835, 1330, reach: 95) == FeatureGrip { feature: :carving(:spiral) }
}

test "only the feature that's selected has a knob" {
  expect taken_at(665, 1100) is none
  expect taken_at(665, 1100, selected: :round(:marsh, 0))
    == FeatureGrip { feature: :round(:marsh, 0), is_by_knob: true }
}

test "a drag goes in whole steps, and stops at the field's edge or the end of a range" {
  (stone, knob) = (
    FeatureGrip { feature: :round(:boulder, 0) },
    FeatureGrip { feature: :round(:boulder, 0), is_by_knob: true },
  )
  expect dragged(pond, stone, 12, -13).boulders[0] == round(320, 1135, 128)
  expect dragged(pond, stone, -900, 900).boulders[0] == round(165, 1335, 128)
  expect [-900, -9, 2, 11, 900].map(dx => dragged(pond, knob, dx, 50).boulders[0].width)
    == [60, 110, 128, 140, 200]
  expect [-900, -21, 900].map(
    dy => dragged(pond, FeatureGrip { feature: :hill(3) }, 50, dy).heights[3]
  ) == [220, 105, 0]
}

type Shift = Int where -1800 <= it <= 1800

test "no drag leaves the steps, or takes a height or a width out of its range" (
  choice: u8,
  is_by_knob: Bool,
  dx: Shift,
  dy: Shift,
) {
  all = features(pond)
  flaw = dragged(pond, FeatureGrip { feature: all[choice % all.size], is_by_knob }, dx, dy).flaw()
  expect flaw is not some(:off_steps | :bad_height | :bad_width(_))
  expect is_by_knob or flaw is not some(:outside_field(_))
}

test "selecting goes through the carvings, boulders, marshes and hills, and round again" {
  site = Site { ..first_site, spiral: none, marshes: [round(400, 700, 200)] }
  var current: Feature? = none, seen = List<Feature>()
  for _ in 0..20 {
    seen.push(next_feature(site, current, false))
    current = seen[seen.size - 1]
  }

  expect seen[..3] == [:carving(:waves), :carving(:sun), :round(:boulder, 0)]
  expect seen[5..7] == [:round(:marsh, 0), :hill(0)] and seen[18..] == [:hill(12), :carving(:waves)]
  expect next_feature(site, :hill(0), true) == :round(:marsh, 0)
  expect next_feature(site, none, true) == :hill(12)
}
