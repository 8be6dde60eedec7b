// A night's star, which is solid once it's earned, and an outline until then.
import icons { Icon }
import ../ledger { Star }

pub table star_name(star: Star) -> Str {
  :full  => "Perfect night"
  :empty => "Star to play for"
}

pub view NightStar(star: Star, ...span) {
  <span class="night-star" class.solid={star == :full} role="img" aria-label={star_name(star)} ...>
    <Icon name={icons.star}/>
  </span>
}
