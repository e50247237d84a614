// A street's stars and its best time, as the list and the workshop show them.
import icons { Icon }
import ./rules/records { Record, stars_a_street }
import ./words

pub view Score(stars: Int, best: Record?) {
  <span class="stars" role="img" aria-label={stars.with_noun("star", "stars")}>
    for star in 0..stars_a_street {
      <span class.met={star < stars}><Icon name={icons.star}/></span>
    }
  </span>
  <small>
    if best is some(record) { "Best {words.clock(record.ticks)}" } else { "Not parked yet" }
  </small>
}
