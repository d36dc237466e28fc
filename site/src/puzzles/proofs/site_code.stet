// Why the code of a site reads back as that site. No part of it holds a letter, so each cut falls
// between two parts.
part of site_code

pub proof fn site_reads_back(site: Site) {
  require is_sound(site)
  claim read_site(site_code(site)) == some(site)

  // A sound site has no negative number, whose sign would be taken for a separator.
  prove not has_flaw(site, :bad_height)

  heights_read_back(site.heights)
  prove every glyph: Glyph { not has_flaw(site, :too_far(glyph)) }
  place_reads_back(site.spiral)
  place_reads_back(site.waves)
  place_reads_back(site.sun)
  prove not has_flaw(site, :bad_width(:boulder)) and not has_flaw(site, :outside_field(:boulder))
  prove not has_flaw(site, :bad_width(:marsh)) and not has_flaw(site, :outside_field(:marsh))
  rounds_read_back(site.boulders)
  rounds_read_back(site.marshes)

  after_sun = rounds_code(site.boulders).bytes + ['m'] + rounds_code(site.marshes).bytes
  after_waves = place_code(site.sun).bytes + ['b'] + after_sun
  after_spiral = place_code(site.waves).bytes + ['u'] + after_waves
  after_heights = place_code(site.spiral).bytes + ['w'] + after_spiral
  prove site_code(site).bytes == heights_code(site.heights).bytes + ['s'] + after_heights
}

// It has none of the letters that come between the parts.
spec fn is_plain(text: [u8]) -> Bool {
  not (text.has('s') or text.has('w') or text.has('u') or text.has('b') or text.has('m'))
}

proof fn heights_read_back(heights: [Int; hill_count]) {
  require every height in heights { height >= 0 }
  claim read_heights(heights_code(heights)) == some(heights)
  claim not heights_code(heights).bytes.has('s')

  prove every height in heights {
    parsed_int(signed_decimal(height)) == some(height) and not signed_decimal(height).has('-')
  }
}

proof fn place_reads_back(place: Point?) {
  require if place is some(point) { point.x >= 0 }
  claim is_plain(place_code(place)) and place_code(place).is_empty() == (place is none)
  claim if place is not none { read_point(place_code(place)) == place }
}

proof fn rounds_read_back(rounds: [Round]) {
  require every it in rounds { it.width >= 0 and it.at.x >= 0 }
  claim read_rounds(rounds_code(rounds)) == some(rounds)
  claim not rounds_code(rounds).bytes.has('m')

  prove every it in rounds {
    read_round(round_code(it)) == some(it) and not round_code(it).has('_')
  }

  prove every it in rounds {
    not round_code(it).bytes.has('m') and round_code(it).size > 0
  }

  prove rounds_code(rounds).is_empty() == rounds.is_empty()
}

// A link ends at its only "z".
pub proof fn site_lacks_z(site: Site) {
  claim not site_code(site).bytes.has('z')

  prove every it in site.boulders { not round_code(it).bytes.has('z') }
  prove every it in site.marshes { not round_code(it).bytes.has('z') }
}
