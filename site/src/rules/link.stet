// Writes a performance as text that fits in a link, such as "begin-evensong-240-50b41-10a-end".
// That's the piece, its length in ticks, and its cues. A cue is the ticks since the last one, a
// singer's initial, and the pitch that they cross to, or nothing for a breath. A piece of
// someone's own is "own" and then its whole text, in hex, which no messenger will mangle.
import codec
import ./choir { Cue }
import ./members { Member }
import ./pieces { Piece, built_in }
import ./pitch { Pitch }
import ./recorded { each_cue_was_recorded, each_tick_was_recorded, is_conducted, recorded }
import ./recording { Recording, TimedCue }
import ./score
import ./ticks { ticks_per_second }

// Reading a link performs it again, so without a limit one could keep the page busy for ever.
pub const longest_link_ticks = 3600 * ticks_per_second

const initials = ascii_set_where(c => c is 'a'..='l')

// What a link says, before anyone has tried to sing it.
data Script { piece: Piece, length: Size, cues: List<TimedCue> }

spec fn tick_before(cues: [TimedCue], index: Int) -> Int { cues.get(index - 1)?.tick else 0 }

// The format again, as the claims have it.
spec fn spelled(pause: Int, cue: Cue) -> [u8] {
  signed_decimal(pause)
    + [u8('a' + Int(cue.member()))]
    + if cue is :cross(_, pitch) { signed_decimal(pitch) } else { [] }
}

spec fn spelled_piece(piece: Piece) -> [u8] {
  if piece is :own(written) { "own".bytes + codec.hex_of(written.text) } else { piece.name }
}

spec fn spells(words: [[u8]], piece: Piece, length: Int, cues: [TimedCue]) -> Bool {
  words.size == cues.size + 2
    and words[0] == spelled_piece(piece)
    and words[1] == signed_decimal(length)
    and every index, given in cues {
      words[index + 2] == spelled(given.tick - tick_before(cues, index), given.cue)
    }
}

pub fn write(recording: Recording) -> Text { "begin-{write_script(recording)}-end" }

fn write_script(recording: Recording) -> Text {
  claim spells(result.parts('-'), recording.choir.piece, recording.length(), recording.cues)

  var text = "{write_piece(recording.choir.piece)}-{recording.length()}", last_tick = 0
  for done, given in recording.cues {
    invariant last_tick == tick_before(recording.cues, done)
    invariant spells(
      text.parts('-'),
      recording.choir.piece,
      recording.length(),
      recording.cues[..done],
    )

    word = write_cue(given.tick - last_tick, given.cue)
    text += "-{word}"
    last_tick = given.tick
  }

  text
}

fn write_piece(piece: Piece) -> Text {
  claim result == spelled_piece(piece) and not result.bytes.has('-')

  if piece is :own(written) { "own{codec.hex(written.text)}" } else { piece.name }
}

fn write_cue(pause: Size, cue: Cue) -> Text {
  claim result == spelled(pause, cue) and not result.bytes.has('-')

  match cue {
    :breathe(member) => "{pause}{member.initial()}"
    :cross(member, pitch) => "{pause}{member.initial()}{pitch}"
  }
}

// Gives none unless the text is a performance that could really have been given.
pub fn read(text: Str) -> Recording? {
  claim if result is some(recording) { is_conducted(recording) }

  perform(try parse(try script_in(text)))
}

// A link that begins and doesn't end was cut short. Older links have neither word.
fn script_in(text: Str) -> Str? {
  rest = text.strip_prefix("begin-") else return text
  rest.strip_suffix("-end")
}

fn parse(text: Str) -> Script? {
  claim every sent: Recording {
    if is_link_to(text, sent) {
      result == some(Script { piece: sent.choir.piece, length: sent.length(), cues: sent.cues })
    }
  }

  words = text.split('-').list()
  [name, digits, ..] = words else return none
  length = try digits.to_int()
  if not (0 < length <= longest_link_ticks) { return none }
  piece = try read_piece(name)
  var cues = List<TimedCue>(), tick = 0
  for done, word in words[2..] {
    invariant cues.size == done and tick == tick_before(cues, done)
    invariant every sent: Recording {
      if is_link_to(text, sent) { cues == sent.cues[..done] }
    }

    (pause, cue) = try read_cue(word)
    if pause > length - tick { return none }
    tick += pause
    cues.push(TimedCue { tick, cue })
  }

  Script { piece, length, cues }
}

spec fn is_link_to(text: [u8], sent: Recording) -> Bool {
  0 < sent.length() <= 72_000
    and spells(text.parts('-'), sent.choir.piece, sent.length(), sent.cues)
}

fn perform(script: Script) -> Recording? {
  spec whole = recorded(script.piece, script.cues, script.length)
  claim if whole is not none { result == whole }
  claim if result is some(performed) { is_conducted(performed) }

  var recording = Recording(script.piece)
  for done, given in script.cues {
    invariant is_conducted(recording)
    invariant if whole is not none {
      recording.length() == tick_before(script.cues, done)
        and recording.choir.piece == script.piece
        and recording.cues == script.cues[..done]
    }

    proof each_cue_was_recorded(script.piece, script.cues, script.length, done)
    pause = given.tick - recording.length()
    if not sing_for(edit recording, pause) { return none }
    if recording.has_fallen_apart() or not recording.give(given.cue) { return none }
  }

  ticks_left = script.length - recording.length()
  if sing_for(edit recording, ticks_left) { recording } else { none }
}

fn read_piece(word: Str) -> Piece? {
  claim every piece: Piece {
    if word == spelled_piece(piece) { result == some(piece) }
  }

  digits = word.strip_prefix("own") else return built_in.first_where(piece => piece.name == word)
  prove every piece: Piece {
    if word == spelled_piece(piece) {
      piece is :own(written) and codec.hex_decoded(digits) == some(written.text.bytes)
    }
  } by {
    if piece is :own(written) { codec.hex_round_trip(written.text) }
  }

  bytes = try codec.from_hex(digits)
  Piece.own(Frozen.of(try score.read(try bytes.utf8())))
}

fn read_cue(word: Str) -> (Int, Cue)? {
  claim every pause: Size, cue: Cue {
    if word == spelled(pause, cue) { result == some((pause, cue)) }
  }

  at = try word.find_in(initials)
  member = try Member.all.first_where(member => word[at..].starts_with(member.initial()))
  (pause, pitch) = (try word[..at].to_int(), word[at + 1..])
  if pitch.is_empty() { return (pause, Cue.breathe(member)) }
  (pause, Cue.cross(member, try Pitch.of(try pitch.to_int())))
}

// Returns false if the chord would have fallen apart first.
fn sing_for(edit recording: Recording, ticks: Int) -> Bool {
  spec piece = old recording.choir.piece
  spec cues = old recording.cues
  spec start = old recording.length()
  claim recording.choir.piece == piece and recording.cues == cues
  claim if is_conducted(old recording) { is_conducted(recording) }
  claim if is_conducted(old recording)
      and ticks >= 0
      and recorded(piece, cues, start + ticks) is not none {
    result and recording.length() == start + ticks and is_conducted(recording)
  }

  for done in 0..ticks {
    invariant if is_conducted(old recording) { is_conducted(recording) }

    proof each_tick_was_recorded(piece, cues, start + done + 1, start + ticks)
    if recording.has_fallen_apart() { return false }
    recording.advance()
  }

  true
}

// Whatever a conductor does for up to an hour, their link gives back the whole recording, with its
// holes and figures. A step is a cue, or none for a tick. This is only here to be proved.
pub fn comes_back_from_its_link(piece: Piece, steps: [Cue?]) -> Bool {
  claim result

  var sent = Recording(piece)
  for step in steps {
    invariant is_conducted(sent)

    if sent.has_fallen_apart() { break }
    if step is some(cue) { _ = sent.give(cue) } else { sent.advance() }
  }

  if not (0 < sent.length() <= 72_000) { return true }
  text = write(sent)
  prove script_in(text) is some(script) and is_link_to(script, sent)
  read(text) == some(sent)
}
