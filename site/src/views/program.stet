// The first screen, which says what the page is and offers the pieces.
import icons { Icon }
import widgets/dialog
import widgets/toasts
import ../bests
import ../choice { Card }
import ../latest
import ../my_pieces
import ../rules/pieces { Piece, built_in, star_ticks }
import ../rules/shelf { SavedPiece }
import ../rules/ticks { clock_text }
import ../session
import ./editor

fn hear_latest() {
  if latest.recall() is some(recording) {
    session.review(recording, :player)
  } else {
    toasts.show("Your last performance can't be read.", kind: :error)
  }
}

pub view Program() {
  <div class="program">
    <div class="welcome">
      <p>
        "Twelve singers hold one endless chord, and each is running out of air. "
        "Keep a voice on every note."
      </p>
      <div class="row">
        <button class="primary" autofocus on.click={session.begin(:player)}>
          <Icon name={icons.volume_2}/>"Begin"
        </button>
        <button class="ghost" on.click={session.begin(:coach)}>"Watch it done"</button>
        if latest.is_kept {
          <button class="ghost" on.click={hear_latest()}>"Hear your last"</button>
        }
        <button class="ghost" on.click={editor.start_from(choice.piece)}>"Write your own"</button>
      </div>
    </div>
    <div class="pieces" role="group" aria-label="Piece" tabindex="-1">
      for piece in built_in key piece.name {
        <PieceCard card={:built_in(piece)} piece={piece} best={bests.longest(piece)}/>
      }
      for saved in my_pieces.all { <SavedCard saved={saved}/> }
    </div>
  </div>
}

fn billing(piece: Piece) -> (Text, Text) {
  match piece {
    :evensong => ("Gentle", "Five or six notes, warm and close to home.")
    :aurora => ("Restless", "Six or seven notes that drift between keys.")
    :vault => ("Perilous", "Up to eight notes, and few voices to spare.")
    :own(score) => ("Yours", "{score.chords.size} chords in {score.chords[0].parts.size} parts.")
  }
}

action ask_to_delete(saved: SavedPiece) {
  skip if running

  question = "Delete “{saved.score.title}”?"
  detail = "Its best goes with it. Links to its performances will still play."
  if await dialog.confirm(question, detail: detail, accept: "Delete", is_destructive: true) {
    my_pieces.remove(saved.id)
  }
}

view SavedCard(saved: SavedPiece) {
  <div class="saved">
    <PieceCard card={:saved(saved.id)} piece={saved.piece()} best={saved.best}/>
    <div class="tools">
      <button
        class="ghost icon small"
        aria-label="Edit {saved.score.title}"
        on.click={editor.revise(saved)}
      >
        <Icon name={icons.pencil}/>
      </button>
      <button
        class="ghost icon small"
        aria-label="Delete {saved.score.title}"
        on.click={ask_to_delete(saved)}
      >
        <Icon name={icons.trash_2}/>
      </button>
    </div>
  </div>
}

view PieceCard(card: Card, piece: Piece, best: Int) {
  (level, blurb) = billing(piece)

  <button
    id={if card is :saved(id) { "saved-{id}" } else { "piece-{piece.name}" }}
    class="plain piece"
    aria-pressed={card == choice.card}
    on.click={choice.choose(card)}
  >
    <strong>{piece.title()}</strong>
    <span class="blurb">{blurb}</span>
    <small>
      {level}
      if best > 0 { " · best {clock_text(best)}" }
      if best >= star_ticks { " ★" }
    </small>
  </button>
}
