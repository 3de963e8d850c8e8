// The stars and the quill, as the reckoning and the villages' cards show them.
import icons { Icon }

pub view Stars(count: Int, ...span) {
  <span class="stars" role="img" aria-label="{count} of 3 stars" ...>
    for at in 0..3 {
      <span class.earned={at < count} style.--at={at}>
        {if at < count { "★" } else { "☆" }}
      </span>
    }
  </span>
}

pub view Quill() {
  <span class="quill" role="img" aria-label="A quill"><Icon name={icons.feather}/></span>
}
