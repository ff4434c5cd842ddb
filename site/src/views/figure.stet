// A drawing of one singer, whose robe is as full as their lungs.
import ../rules/members { Member }
import ../rules/singer { Mood, Singer, full_air }

const robe = "M30 31C18 31 13 36 11 46L6 73Q30 79 54 73L49 46C47 36 42 31 30 31Z"
const hem = 76.0
const robe_height = 43.0

// The first outline is drawn behind the head, and the second over it.
table Cut | back: Literal                                         | front: Literal {
  bald    | "M15 12a4 7 0 0 0 0 13zM45 12a4 7 0 0 1 0 13z"        | "M16 25Q18 41 30 41T44 25Q39 32 30 32T16 25Z"
  short   | "M14 19a16 17 0 0 1 32 0z"                            | "M15 16Q16 2 30 2T45 16Q40 12 37 7Q27 13 15 16Z"
  curly   | "M14 23a7 7 0 0 1-1-13a8 8 0 0 1 10-9a9 9 0 0 1 14 0a8 8 0 0 1 10 9a7 7 0 0 1-1 13z" | "M16 13Q18 2 30 2T44 13Q30 5 16 13Z"
  long    | "M13 18a17 17 0 0 1 34 0l2 19h-38z"                   | "M15 19Q15 2 30 2T45 19Q36 14 30 6Q24 14 15 19Z"
  bun     | "M23 0a7 6 0 1 1 14 0v5h-14zM14 20a16 18 0 0 1 32 0z" | "M15 17Q16 2 30 2T45 17Q30 13 24 7Q21 13 15 17Z"
}

table looks(member: Member) -> (Cut, Literal, Literal) {
  :abe   => (:bald, "#d8d4d0", "#a9714b")
  :boris => (:short, "#7a4a2b", "#f2c9a8")
  :caleb => (:curly, "#3d2c28", "#96603f")
  :dev   => (:short, "#38303c", "#c68d5f")
  :emil  => (:curly, "#dcb45f", "#f6d3b8")
  :felix => (:bald, "#b4562c", "#efc09c")
  :greta => (:bun, "#c9c6cf", "#f3cdb2")
  :hana  => (:long, "#3a3244", "#f0cfa4")
  :ines  => (:curly, "#6b3b26", "#d6a071")
  :june  => (:bun, "#41302c", "#9c6644")
  :kira  => (:long, "#c4622f", "#f8d9c2")
  :lucia => (:long, "#5c3a2a", "#dba97c")
}

pub view Figure(singer: Singer) {
  (cut, hair, skin) = looks(singer.member)
  level = (robe_height * F64(singer.air) / F64(full_air)).round_to(1)

  <svg class="figure mood-{singer.sound().mood().name}" viewBox="0 0 60 78" aria-hidden="true">
    <circle class="halo" cx="30" cy="19" r="23"/>
    <path class="hair" d={cut.back} fill={hair}/>
    <clipPath id="robe-{Int(singer.member)}"><path d={robe}/></clipPath>
    <path class="robe" d={robe}/>
    <rect
      class="air"
      y={hem - level}
      width="60"
      height={level}
      clip-path="url(#robe-{Int(singer.member)})"
    />
    <path class="collar" d="M19 33L30 43L41 33L30 31Z"/>
    <circle cx="30" cy="19" r="15" fill={skin}/>
    <path d={cut.front} fill={hair}/>
    <Face mood={singer.sound().mood()}/>
  </svg>
}

view Face(mood: Mood) {
  match mood {
    :easy => {
      <path class="line" d="M20.5 17q3 3 6 0M33.5 17q3 3 6 0"/>
      <ellipse class="mouth" cx="30" cy="26" rx="3.2" ry="4.2"/>
    }
    :tired => {
      <path class="flush" d="M17 24a3.5 3 0 1 0 0-.1M36 24a3.5 3 0 1 0 0-.1"/>
      <path class="line" d="M21 15l5 2.5l-5 2M39 15l-5 2.5l5 2"/>
      <ellipse class="mouth" cx="30" cy="27" rx="3.8" ry="2"/>
      <path class="sweat" d="M47 6q5 8 0 9q-5-1 0-9"/>
    }
    :breathing => {
      <path class="line" d="M20.5 18q3-3 6 0M33.5 18q3-3 6 0M26 26q4 3 8 0"/>
      <path class="draft" d="M-2 16q9 1 15 7M-3 28h15M62 16q-9 1-15 7M63 28h-15"/>
    }
    :gasping => {
      <path class="eyes" d="M19.5 17a4 4 0 1 0 0-.1M32.5 17a4 4 0 1 0 0-.1"/>
      <path class="line pupils" d="M23.5 17v.1M36.5 17v.1"/>
      <ellipse class="mouth" cx="30" cy="27.5" rx="5" ry="5"/>
    }
  }
}
