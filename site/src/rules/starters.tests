import ../puzzles/puzzle { boulder }
import ./mound { Disc, Mound }
import ./samples { bare_mound, round }

test "a wall can still be added by key when marshes cover all the ground before the chamber" {
  marshes = List.filled_by(8, i => Disc { center: Point { x: 200 + i * 200, y: 700 }, radius: 390 })
  mound = Mound { ..bare_mound(), marshes }
  expect starter_walls(Layout(mound, []))
    .any(wall => (Layout(mound, [wall]).walls.size == 1) catch _ { false })
}

test "a new boulder or marsh is offered free ground first" {
  expect starter_rounds(Layout(bare_mound(), []), :marsh)[0] == round(900, 650, 200)
  layout = Layout(Mound { ..bare_mound(), boulders: [boulder(900, 650, 50)] }, [])
  offered = starter_rounds(layout, :boulder)[0]
  expect offered.width == 100 and offered.at.squared_distance(Point { x: 900, y: 650 }) > 120 * 120
}
