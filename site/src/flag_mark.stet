import icons { Icon }

// Goes before the name of a guest or a booking that has to move.
pub view FlagMark() {
  <span class="flagged" role="img" aria-label="Must move"><Icon name={icons.flag}/></span>
}
