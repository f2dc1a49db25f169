// The tests in this folder type lines as a player would, and read the replies. Each file has one
// topic. A game starts afresh with seed 1, unless a test gives another.
import ../session { Session }
import ../sheet { unwrapped }

pub fn session_after(lines: [Str], seed: u64 = 1) -> Session {
  var session = Session(seed)
  for line in lines { _ = session.respond(line) }
  session
}

pub fn reply(edit session: Session, line: Str) -> Text { unwrapped(session.respond(line)) }

pub fn last_reply(lines: [Str], seed: u64 = 1) -> Text {
  var session = session_after(lines[..lines.size - 1], seed)
  reply(edit session, lines[lines.size - 1])
}

// Returns the reply to the last line, without the prompt that follows it.
pub fn last_words(lines: [Str]) -> Text { last_reply(lines).cut_text("[Chapter").0.trim() }

// Returns each circle's trust, in the order of their rows.
pub fn trust_after(lines: [Str]) -> List<Int> {
  session_after(lines).game.readership.map(readers => readers.trust)
}

// Returns how much trust each circle loses when the draft is then printed.
pub fn trust_lost(lines: [Str]) -> List<Int> {
  var game = copy session_after(lines).game
  game.print().reactions.map(reaction => reaction.before.trust - reaction.after.trust)
}
