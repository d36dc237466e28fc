expect meters(540) == "5.4 m"

test "each flaw's message gives its own limit" {
  (flaw, words) = each(
    (Flaw.bad_height, "0 to 220 cm"),
    (Flaw.no_carving, "at least one carving"),
    (Flaw.too_far(:sun), "Sun wheel can't be over 185 cm"),
    (Flaw.too_near(:spiral, :waves), "Spiral would be too near the Waves"),
    (Flaw.too_many(:marsh), "8 marshes"),
    (Flaw.bad_width(:boulder), "boulder has to be from 60 to 200 cm"),
    (Flaw.outside_field(:marsh), "marsh has to lie wholly within the field"),
    (Flaw.on_floor(:boulder), "boulder can't touch the chamber's floor"),
  )
  expect flaw_message(flaw).contains(words)
}
