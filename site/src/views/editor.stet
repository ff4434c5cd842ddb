// The screen on which a piece is written, with what's wrong with it as it's typed.
import icons { Icon }
import ../choice
import ../listen
import ../my_pieces
import ../rules/draft { Draft }
import ../rules/notation { write_chords }
import ../rules/pieces { Piece }
import ../rules/score
import ../rules/shelf { SavedPiece }
import ./primer { Primer }

// These aren't the view's own, so that the text outlasts a link that's opened meanwhile.
pub var is_open = false
var title = ""
var chords = ""
var edited_id: Int? = none

live draft = Draft(@title, @chords)
live has_room = not my_pieces.is_full or my_pieces.get(@edited_id) is not none

live faults = [@draft.title_fault(), @draft.length_fault()].filter_map(fault => fault)
  + @draft.lines.filter_map(line => line.fault.map(fault => "Line {line.number}: {fault}"))
  + if @has_room { [] } else { [my_pieces.no_room] }

pub fn start_from(piece: Piece) {
  (@title, @chords, @edited_id) = ("My piece", write_chords(piece.chords()), none)
  @is_open = true
}

pub fn revise(saved: SavedPiece) {
  (@title, @chords, @edited_id) = (saved.score.title, write_chords(saved.score.chords), saved.id)
  @is_open = true
}

fn save() {
  written = score.from_draft(@draft) else return
  id = my_pieces.save(written, replacing: @edited_id) else return

  // The page holds a piece that the browser wouldn't store, so another try has to replace it.
  @edited_id = id
  if my_pieces.has_failed { return }
  choice.choose(:saved(id))
  close()
}

fn close() { @is_open = false }

pub view Editor() {
  <div class="editor">
    <form aria-labelledby="editor-heading" on.submit={save()}>
      <h2 id="editor-heading">
        if @edited_id is none { "Write your own" } else { "Edit your piece" }
      </h2>
      <label>"Title" <input autofocus autocomplete="off" value={edit @title}/></label>
      <ChordField/>
      <div id="faults" role="status">
        if not @faults.is_empty() {
          <ul>
            for index, fault in @faults key index { <li>{fault}</li> }
          </ul>
        }
      </div>
      <div class="row">
        <button class="primary" disabled={not @faults.is_empty()}>"Save"</button>
        <button type="button" class="ghost" on.click={close()}>"Cancel"</button>
      </div>
    </form>
    <Primer/>
  </div>
}

// The field is as tall as its text and doesn't wrap, so each line stays beside its number and
// its button.
view ChordField() {
  live rows = @chords.split('\n').list().size
  live bad_lines = Set.of(@draft.lines.filter_map(line => line.fault.map(_ => line.number)))

  <div class="chords">
    <label for="chords">"Chords"</label>
    <div class="numbers" aria-hidden="true">
      for number in 1..=@rows { <div class.bad={@bad_lines.has(number)}>"{number}"</div> }
    </div>
    <textarea
      id="chords"
      aria-describedby="faults"
      rows={max(@rows, 6)}
      wrap="off"
      spellcheck="false"
      autocapitalize="off"
      autocorrect="off"
      value={edit @chords}
    ></textarea>
    <div class="listens">
      for line in @draft.lines {
        chord = line.chord else continue
        <button
          type="button"
          class="ghost small"
          aria-label="Listen to {chord.name}, line {line.number}"
          style.top="{2 * (line.number - 1)}rem"
          on.click={listen.start(chord)}
        >
          <Icon name={icons.volume_2}/><span class="wide-only">"Listen"</span>
        </button>
      }
    </div>
  </div>
}
