// The rose window behind the choir. It has a petal for each of the twelve notes, round the circle
// of fifths, which is lit while someone sings that note.
import ../rules/choir { Choir }

pub view Rose(choir: Choir) {
  <svg class="rose" class.whole={choir.is_whole()} viewBox="-104 -104 208 208" aria-hidden="true">
    <circle class="tracery" r="102"/>
    <circle class="tracery" r="98"/>
    for step in 0..12 {
      is_lit = choir.singers.any(singer => singer.is_singing() and singer.pitch * 7 % 12 == step)
      <g
        class="petal"
        class.lit={is_lit}
        transform="rotate({step * 30})"
        fill="hsl({step * 30 + 20} 85% 62%)"
      >
        <path d="M0-23L-11-56Q-13-72 0-82Q13-72 11-56Z"/>
        <path d="M0-38L-5-56L0-70L5-56Z"/>
        <circle cy="-90" r="4.5"/>
        <circle cy="-84" r="10" transform="rotate(15)"/>
      </g>
    }
    <circle class="heart" r="17"/>
  </svg>
}
