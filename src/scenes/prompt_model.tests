// Compares the whole relay with a plain model of prompts and switches.
import codec
import server/scenarios
import ../main { with_server }
import ./helpers { Who, announce, close_streams, free_names, say, send, send_last, start_watched }

with scenarios

type Key = a | b | cr | lf
type Keys = List<Key> where 1 <= it.size <= 5
type Prompt = List<Key> where 1 <= it.size <= 2
type Turn = send(Who, Keys) | flip(Who)
type Turns = List<Turn> where it.size <= 12

fn typed(keys: [Key]) -> Text { keys.map(key => ["a", "b", "\r", "\n"][Int(key)]).join("") }

// One relayed byte, with all that its sender had sent by then, itself included.
data Relayed { who: Who, so_far: List<u8>, is_hidden: Bool }

// A slow, plain version of the rules for prompts and switches, which sees the whole session at
// once.
fn plain_copy(prompts: [Text], secret: Str, relayed: [Relayed], who: Who) -> Text {
  var shown = List<u8>()
  for index, byte in relayed {
    if byte.who != who { continue }
    var is_hidden = byte.is_hidden
    for earlier in 0..index {
      if not prompts.any(prompt => relayed[earlier].so_far.ends_with(prompt)) { continue }
      has_ended =
        relayed[earlier + 1..index + 1].any(later => later.who == who and is_line_end(later.so_far))
      if not has_ended and not byte.so_far.ends_with("\n") { is_hidden = true }
    }

    shown.push(if is_hidden { '*' } else { byte.so_far[shown.size] })
    if byte.so_far.ends_with(secret) {
      for at in shown.size - secret.size..shown.size { shown[at] = '*' }
    }
  }

  shown.utf8_lossy()
}

fn is_line_end(so_far: [u8]) -> Bool {
  so_far.ends_with("\r") or (so_far.ends_with("\n") and not so_far.ends_with("\r\n"))
}

// One caller's text in a transcript.
fn text_of(who: Who, transcript: Str) -> Text {
  lines = transcript.lines().filter_map(line => line.strip_prefix("{who.name}> "))
  lines.map(line => "{line}\n").join("").replace("\\\n", "").replace(`\r`, "\r")
}

// Plays the turns in a new session, compares Carol's transcript with the plain version, and returns
// it. Each caller declares one of the prompts.
fn play(prompts: [Text], turns: [Turn], piece_size: Int) -> Text {
  secret = "bab"
  declarations = prompts.map(prompt => "prompt-hex {codec.hex(prompt)}")
  start_watched(["secret {secret}", declarations[0]], [declarations[1]])
  var relayed = List<Relayed>(), sent = [List<u8>(), List<u8>()], hiders = Set<Who>()

  // The last turns leave nothing held back.
  for turn in turns + [:send(:ann, [:a, :a]), :send(:bob, [:a, :a])] {
    match turn {
      :flip(who) => {
        command = if hiders.add(who) { "hide" } else { "show" }
        if command == "show" { hiders.swap_remove(who) }
        names = Who.all.filter(each => hiders.has(each)).map(each => " {each.name}").join("")
        announce(who.name, command, if names.is_empty() { "showing" } else { "hiding{names}" })
      }
      :send(who, keys) => {
        for piece in keys.chunks(piece_size) { say(who.name, typed(piece)) }
        for byte in typed(keys).bytes {
          sent[Int(who)].push(byte)
          relayed.push(Relayed { who, so_far: sent[Int(who)], is_hidden: not hiders.is_empty() })
        }
      }
    }
  }

  close_streams()
  seen = send_last("carol", "")
  for who in Who.all {
    expect text_of(who, seen) == plain_copy(prompts, secret, relayed, who)
  }

  free_names()
  seen
}

test "prompts and switches hide what a plain version says, however packets are split" (
  from_ann: Prompt,
  from_bob: Prompt,
  turns: Turns,
) {
  prompts = [typed(from_ann), typed(from_bob)]
  with_server(() => {
    expect play(prompts, turns, piece_size: 5) == play(prompts, turns, piece_size: 1)
  })
}
