// Why the text of a link reads back as the walls that it was written from, and a cut one as
// none.
part of gift

proof fn wall_reads_back(it: Segment) {
  require is_inside_field(it)
  claim read_wall(wall_code(it)) == some(it) and not wall_code(it).has('_')

  (x1, y1) = (signed_decimal(it.from.x), signed_decimal(it.from.y))
  (x2, y2) = (signed_decimal(it.to.x), signed_decimal(it.to.y))
  prove wall_code(it).bytes == x1 + ['-'] + (y1 + ['-'] + (x2 + ['-'] + y2))

  // No number holds a separator, so each cut falls between two of them.
  number_is_plain(it.from.x)
  number_is_plain(it.from.y)
  number_is_plain(it.to.x)
  number_is_plain(it.to.y)
}

proof fn number_is_plain(number: Coordinate) {
  require number >= 0
  claim parsed_int(signed_decimal(number)) == some(number)
  claim not signed_decimal(number).has('-') and not signed_decimal(number).has('_')
}

proof fn list_lacks(walls: [Segment], letter: u8) {
  require letter >= 'a'
  claim not list_of(walls).bytes.has(letter)

  prove every it in walls { not wall_code(it).bytes.has(letter) }
}

proof fn cut_has_no_end(list: Str, cut: Str) {
  require not list.bytes.has('z'), cut.bytes.is_prefix_of("a{list}z".bytes), cut != "a{list}z"
  claim read_code(cut) is none
}
