import icons { Icon }

pub view StarRow(earned: Int) {
  <span class="stars" role="img" aria-label="{earned} of 3 stars">
    for star in 1..=3 {
      <span class.earned={star <= earned}><Icon name={icons.star}/></span>
    }
  </span>
}
