// Why the text of a link reads back as the walls that it was written from.
part of gift

proof fn wall_reads_back(it: Segment) {
  require is_inside_field(it)
  claim read_wall(wall_code(it)) == some(it) and not wall_code(it).has('_')

  (x1, y1) = (signed_decimal(it.from.x), signed_decimal(it.from.y))
  (x2, y2) = (signed_decimal(it.to.x), signed_decimal(it.to.y))
  prove wall_code(it).bytes == x1 + ['-'] + (y1 + ['-'] + (x2 + ['-'] + y2))
  number_is_plain(it.from.x)
  number_is_plain(it.from.y)
  number_is_plain(it.to.x)
  number_is_plain(it.to.y)
  cut_join(x1, '-', y1 + ['-'] + (x2 + ['-'] + y2))
  cut_join(y1, '-', x2 + ['-'] + y2)
  cut_join(x2, '-', y2)
}

proof fn number_is_plain(number: Coordinate) {
  require number >= 0
  claim parsed_int(signed_decimal(number)) == some(number)
  claim not signed_decimal(number).has('-') and not signed_decimal(number).has('_')
}

proof fn joining_splits_back(pieces: [[u8]], separator: u8) {
  require pieces.size > 0, every piece in pieces { not piece.has(separator) }
  claim pieces.join([separator]).parts(separator) == pieces

  if pieces.size > 1 {
    joining_splits_back(pieces[..pieces.size - 1], separator)
    parts_join(pieces[..pieces.size - 1].join([separator]), separator, pieces[pieces.size - 1])
  }
}
