// The end of a performance: how it went, and the whole of it to hear again.
import icons { Icon }
import ../replay
import ../rules/pieces { star_ticks }
import ../rules/recording { Recording }
import ../rules/ticks { clock_text }
import ../session
import ../sharing
import ./hole_list { HoleList }
import ./stage { Stage }
import ./timeline { Timeline }

pub view Review() {
  <Verdict performance={session.performance}/>
  <Timeline
    performance={session.performance}
    playhead={replay.playhead}
    on.seek={replay.seek(value)}
  />
  <Transport/>
  <div class="encore">
    <Stage choir={session.on_stage} takes_cues={false} on.cue={}/>
    if not session.performance.holes.is_empty() {
      <div class="holes">
        <HoleList
          piece={session.performance.choir.piece}
          holes={session.performance.holes}
          on.hear={replay.hear_moment(value)}
        />
      </div>
    }
  </div>
}

fn headline(performance: Recording) -> Text {
  if performance.has_fallen_apart() { return "The chord fell apart" }
  if not performance.holes.is_empty() {
    return "Held, with {performance.holes.size.with_noun("hole", "holes")}"
  }

  if performance.length() < star_ticks { return "Whole, as far as it went" }
  if performance.gasps == 0 { "Unbroken, without a gasp" } else { "Unbroken" }
}

view Verdict(performance: Recording) {
  <div class="verdict">
    <hgroup role="status">
      <h2>{headline(performance)}</h2>
      <p>"{performance.choir.piece.title()}, {clock_text(performance.length())}"</p>
    </hgroup>
    <dl class="figures">
      <div>
        <dt>
          "Longest unbroken" if session.is_new_best { <strong>" · new best"</strong> }
        </dt>
        <dd>{clock_text(performance.longest_unbroken)}</dd>
      </div>
      <div><dt>"Whole"</dt><dd>"{performance.percent_whole()}%"</dd></div>
      <div><dt>"Holes"</dt><dd>"{performance.holes.size}"</dd></div>
      <div><dt>"Gasps"</dt><dd>"{performance.gasps}"</dd></div>
    </dl>
    <div class="row">
      <button on.click={session.begin(:player)}>
        if session.conductor == :player { "Conduct again" } else { "Conduct it yourself" }
      </button>
      if sharing.can_keep {
        <button class="ghost" on.click={sharing.keep_piece()}>"Keep this piece"</button>
      }
      if sharing.can_share {
        <button class="ghost" on.click={sharing.copy_link()}>
          <Icon name={icons.link}/>"Copy link"
        </button>
      }
      <button class="ghost" on.click={session.show_pieces()}>"Pieces"</button>
    </div>
  </div>
}

view Transport() {
  <div class="transport">
    <button class="primary" autofocus on.click={session.toggle_pause()}>
      if session.is_sounding {
        <Icon name={icons.pause}/>"Pause"
      } else {
        <Icon name={icons.play}/>"Hear it again"
      }
    </button>
    <span id="place">
      "{clock_text(replay.playhead)} / {clock_text(session.performance.length())}"
    </span>
    <ul class="legend" aria-label="The timeline's colors">
      <li>"Sung"</li>
      <li class="strained">"A tired voice"</li>
      <li class="missing">"A hole"</li>
    </ul>
  </div>
}
