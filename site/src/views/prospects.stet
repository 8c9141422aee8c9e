// The ending that a hunch points to, and what each event on the table would do to it.
import icons { Icon }
import ../outlook { Outlook }
import ../sitting

pub view Prospects(ahead: Outlook) {
  <p class="aim">
    <cite>{sitting.words.title_of(ahead.ending)}</cite>
    " grants both."
    if ahead.is_out_of_reach() { " " <strong>"Out of reach"</strong> }
  </p>
  <ul class="prospects">
    for prospect in ahead.prospects {
      <li class.open={prospect.keeps_it_open}>
        <cite>{sitting.words.title_of(prospect.scene)}</cite>
        <span>
          if prospect.keeps_it_open {
            <Icon name={icons.check}/>"Keeps it open"
          } else {
            <Icon name={icons.x}/>"Rules it out"
          }
        </span>
      </li>
    }
  </ul>
}
