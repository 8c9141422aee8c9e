// A hope, face up, as it is on a private card and at the reveal.
import ../hopes { Hope }
import ../sitting
import ./tags { HopeTag }

pub view HopeCard(heading: Str, hope: Hope) {
  <div class="hope-card">
    <p class="eyebrow">{heading}</p>
    <p class="wish">{sitting.words.wish(hope)}</p>
    <HopeTag hope={hope}/>
  </div>
}
