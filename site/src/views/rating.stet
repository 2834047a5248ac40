// Stars out of three.
import icons { Icon }
import ../rules/stars { Stars }
import ../words

pub view Rating(stars: Stars, ...span) {
  <span class="rating" role="img" aria-label={words.rating(stars)} ...>
    for star in 1..=3 {
      <Icon name={icons.star} class={if star <= stars { "won" } else { "unwon" }}/>
    }
  </span>
}
