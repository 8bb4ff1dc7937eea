import ../draw/palette
import ../rules/pace { Caste }

// A dot of a caste's color.
pub view Swatch(caste: Caste) {
  <svg viewBox="0 0 10 10" width="11" height="11" aria-hidden="true" style.flex="none">
    <circle cx="5" cy="5" r="5" fill={palette.css_color(caste)}/>
  </svg>
}
