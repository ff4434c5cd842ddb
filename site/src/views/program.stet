// The first screen, which says what the page is and offers the pieces.
import icons { Icon }
import widgets/toasts
import ../bests
import ../latest
import ../rules/pieces { Piece, built_in, star_ticks }
import ../rules/ticks { clock_text }
import ../session

fn hear_latest() {
  if latest.recall() is some(recording) {
    session.review(recording, :player)
  } else {
    toasts.show("Your last performance can't be read.", kind: :error)
  }
}

pub view Program() {
  <div class="program">
    <div class="welcome">
      <p>
        "Twelve singers hold one endless chord, and each is running out of air. "
        "Keep a voice on every note."
      </p>
      <div class="row">
        <button class="primary" autofocus on.click={session.begin(:player)}>
          <Icon name={icons.volume_2}/>"Begin"
        </button>
        <button class="ghost" on.click={session.begin(:coach)}>"Watch it done"</button>
        if latest.is_kept {
          <button class="ghost" on.click={hear_latest()}>"Hear your last"</button>
        }
      </div>
    </div>
    <div class="pieces" role="group" aria-label="Piece">
      for piece in built_in key piece.name { <PieceCard piece={piece}/> }
    </div>
  </div>
}

fn billing(piece: Piece) -> (Text, Text) {
  match piece {
    :evensong => ("Gentle", "Five or six notes, warm and close to home.")
    :aurora => ("Restless", "Six or seven notes that drift between keys.")
    :vault => ("Perilous", "Up to eight notes, and few voices to spare.")
    :own(score) => ("Yours", "{score.chords.size} chords in {score.chords[0].parts.size} parts.")
  }
}

view PieceCard(piece: Piece) {
  best = bests.longest(piece)
  (level, blurb) = billing(piece)

  <button
    id="piece-{piece.name}"
    class="plain piece"
    aria-pressed={piece == session.on_stage.piece}
    on.click={session.choose(piece)}
  >
    <strong>{piece.title()}</strong>
    <span class="blurb">{blurb}</span>
    <small>
      {level}
      if best > 0 { " · best {clock_text(best)}" }
      if best >= star_ticks { " ★" }
    </small>
  </button>
}
