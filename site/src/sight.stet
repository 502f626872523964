// How far to scroll, across or down, to have a scrap or the beat that's sounding in sight.

// Browsers lay a page out in fractions of a pixel, but may scroll it only by whole ones.
pub const parts_per_pixel = 64

// Where something begins and ends in the window, in parts of a pixel.
pub data Extent { start: Int, end: Int }

// Gives whole pixels, to the right or down. `favors_end` says which end to show if both won't fit.
pub fn scroll_for(scrap: Extent, opening: Extent, favors_end: Bool) -> Int {
  // If any scroll would show the whole scrap then this one does, and none that does is shorter.
  claim every other: Int {
    if shows_all(scrap, opening, other) {
      shows_all(scrap, opening, result) and result.abs() <= other.abs()
    }
  }

  // The view never moves under a player who can already see the scrap.
  claim if opening.start <= scrap.start and scrap.end <= opening.end { result == 0 }

  // A scrap that's too wide has the favored end within a pixel of that edge, and inside it.
  spec scrolled = result * parts_per_pixel
  spec room = if favors_end {
    opening.end - (scrap.end - scrolled)
  } else {
    (scrap.start - scrolled) - opening.start
  }

  claim shows_all(scrap, opening, result) or 0 <= room < parts_per_pixel

  least = (scrap.end - opening.end).ceil_div(parts_per_pixel)
  most = (scrap.start - opening.start).floor_div(parts_per_pixel)
  if least <= most { max(least, min(0, most)) } else if favors_end { least } else { most }
}

// Gives whole pixels to the right. `home` is where beat 1 starts on an unscrolled mat. The browser
// cuts a jump short at the mat's end.
pub fn jump_for(beat: Extent, opening: Extent, home: Int) -> Int {
  // The mat keeps still while the beat shows whole. Otherwise the beat goes to within a pixel of
  // home, and not past it.
  claim if shows_all(beat, opening, 0) {
    result == 0
  } else {
    0 <= beat.start - result * parts_per_pixel - home < parts_per_pixel
  }

  // The beat is never left hidden, even if the mat's end is only `room` pixels away.
  spec fits_at_home =
    opening.start <= home and home + (beat.end - beat.start) + parts_per_pixel <= opening.end
  claim every room: Int {
    if fits_at_home and room >= 0 and beat.end - room * parts_per_pixel <= opening.end {
      shows_all(beat, opening, min(result, room))
    }
  }

  if opening.start <= beat.start and beat.end <= opening.end { return 0 }
  (beat.start - home).floor_div(parts_per_pixel)
}

spec fn shows_all(scrap: Extent, opening: Extent, pixels: Int) -> Bool {
  opening.start <= scrap.start - pixels * parts_per_pixel
    and scrap.end - pixels * parts_per_pixel <= opening.end
}
