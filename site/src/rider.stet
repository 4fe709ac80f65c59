// The vacuum, with the cat on top.
import ./beat { Beat }
import ./grid { Heading, Spot }
import ./layout { x_of, y_of }

pub view Rider(beat: Beat, number: Int, is_awake: Bool) {
  live heading = beat.room.heading

  <g class="rider" style.translate="{x_of(beat.room.position)}px {y_of(beat.room.position)}px">
    // Two bumps in a row take different classes, so that the second restarts the animation.
    <g class.jolt={beat.move == :bumped} class.again={number % 2 == 1}>
      <Vacuum heading={@heading}/>
      if beat.toss is some(toss) {
        <Paw key={number} from={beat.room.position} to={toss.spot}/>
      }
      <g class="cat" class.mirrored={@heading.across < 0} class.asleep={not is_awake}>
        <Body/>
        <Head is_awake={is_awake} gaze={@heading.down}/>
      </g>
    </g>
    if not is_awake { <text class="snore" x="14" y="-34">"z z"</text> }
  </g>
}

pub view Vacuum(heading: Heading) {
  <ellipse class="shadow" cy="11" rx="31" ry="22"/>
  <ellipse class="skirt" cy="8" rx="29" ry="22"/>
  <g transform="translate(0 2) scale(1 0.76)">
    <circle class="lid" r="29"/>
    <circle class="ring" r="20"/>
    <g class="nose" transform="rotate({heading.degrees()})">
      <path class="bumper" d="M-22 -17 A28 28 0 0 1 22 -17"/>
    </g>
  </g>
}

view Paw(from: Spot, to: Spot) {
  live radians = F64(y_of(to) - y_of(from)).atan2(F64(x_of(to) - x_of(from)))

  <g class="paw" style.rotate="{@radians}rad">
    <rect class="fur" y="-4" width="32" height="8" rx="4"/>
    <circle class="fur bib" cx="31" r="5.5"/>
  </g>
}

view Body() {
  <path class="tail" d="M-10 4 C-26 6 -30 -6 -25 -15 C-22 -21 -26 -26 -30 -25"/>
  <path class="fur" d="M-14 4 C-17 -12 -8 -24 2 -24 C12 -24 16 -10 14 4 Q0 12 -14 4 Z"/>
  <path class="stripes" d="M-13 -4 l6 1 M-12 -11 l6 2"/>
  <ellipse class="bib" cx="5" cy="-7" rx="6.5" ry="10"/>
  <ellipse class="bib" cx="0" cy="7" rx="4.5" ry="3"/>
  <ellipse class="bib" cx="10" cy="6" rx="4.5" ry="3"/>
}

// `gaze` is -1 to look up the room, and 1 to look down it.
view Head(is_awake: Bool, gaze: Int) {
  <g class="head">
    <path class="fur" d="M-15 -2 L-14 -19 L-5 -12 H5 L14 -19 L15 -2 C18 16 -18 16 -15 -2 Z"/>
    <path class="pink" d="M-12 -8 V-14.5 L-7.5 -11 Z M12 -8 V-14.5 L7.5 -11 Z"/>
    <path class="stripes" d="M-3 -11 v3 M1 -11 v4.5 M5 -11 v3"/>
    <ellipse class="bib" cx="1" cy="5.5" rx="7" ry="4.6"/>
    if is_awake {
      for x in [-5.5, 7.5] key x < 0.0 {
        <circle class="eye" cx={x} cy="-1.5" r="3.7"/>
        <ellipse class="pupil" cx={x + 0.7} cy={F64(gaze) - 1.5} rx="1.7" ry="2.7"/>
      }
    } else {
      <path class="lines" d="M-9 -1 q3.5 3 7 0 M4 -1 q3.5 3 7 0"/>
    }
    <path class="pink" d="M-1 2.5 h4 l-2 2.5 Z"/>
    <path
      class="lines thin"
      d="M-2 7 q2 1 3 -2 q1 3 3 2 M-10 4 l-10 -1 M-10 6 l-9 3 M12 4 l10 -1 M12 6 l9 3"
    />
  </g>
}
