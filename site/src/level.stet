import json { Json }
import ./composer { Section }

// The links are scraps that make up the song when they're laid end to end. A patch mends chatter in
// the middle of a link, and a spare isn't needed at all.
pub table Level | label: Str | links: Int | patches: Int | spares: Int {
  jingle        | "Jingle"   | 4          | 0            | 1
  single        | "Single"   | 5          | 1            | 1
  extended      | "Extended" | 6          | 2            | 2
}

pub Level is Json

pub fn Level.form(self) -> List<Section> {
  match self {
    :jingle => [:intro, :chorus, :verse, :chorus, :outro]
    :single => [:intro, :verse, :chorus, :verse, :chorus, :chorus, :outro]
    :extended => [:intro, :verse, :chorus, :verse, :chorus, :bridge, :chorus, :chorus, :outro]
  }
}
