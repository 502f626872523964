// The stock that songs are composed from.
//
// A rhythm has a character for each tick of two beats: x strikes a note, - holds it and . rests.
// Chords and melodies are in steps of the major scale, where 0 is the keynote.

// A shape has a step for each note of the rhythm, counted from where the motif is sung.
pub data Motif { rhythm: Text, shape: List<Int> }

// What the band plays under two beats of melody.
pub data Groove { kick: Text, snare: Text, hat: Text, bass: Text, keys: Text, cymbal: Text = "" }

fn motif(rhythm: Str, shape: [Int]) -> Motif { Motif { rhythm, shape } }

fn groove(kick: Str, snare: Str, hat: Str, bass: Str, keys: Str) -> Groove {
  Groove { kick, snare, hat, bass, keys }
}

pub const motifs: List<Motif> = [
  motif("x-x-x-x-", [0, 1, 2, 0]),
  motif("x-x-x-x-", [2, 1, 0, 1]),
  motif("x-x-x---", [0, 0, 2]),
  motif("x-x-x---", [2, 1, 0]),
  motif("x--x--x-", [0, 2, 1]),
  motif("x--x--x-", [2, 0, -1]),
  motif("x---x-x-", [0, -2, -1]),
  motif("x---x-x-", [0, 2, 3]),
  motif("..x-x-x-", [0, 0, 1]),
  motif("x-xxx-x-", [0, 0, 1, 2, 1]),
  motif("x-x---x-", [0, 2, 0]),
  motif("xxx-x---", [-2, -1, 0, 2]),
]

// Each chorus takes a different one of these as its last two beats.
pub const phrase_endings: List<Motif> = [
  motif("x-------", [0]),
  motif("x-x-----", [1, -2]),
  motif("x--x----", [0, 4]),
  motif("xxxxx---", [0, 1, 2, 3, 4]),
  motif("x.x.x-..", [2, 0, -3]),
  motif("..xxx-x-", [4, 3, 2, 0]),
]

pub const fanfare = motif("x-x-x-x-", [-3, 0, 2, 4])
pub const run_home = motif("x-x-x-x-", [3, 2, 1, -1])
pub const long_note = motif("x-------", [0])

pub const verse_chords: List<List<Int>> = [[0, 5, 3, 4], [5, 3, 0, 4], [0, 2, 3, 4], [5, 2, 1, 4]]
pub const chorus_chords: List<List<Int>> = [[0, 4, 5, 3], [3, 4, 0, 5], [3, 0, 4, 0], [0, 3, 5, 4]]
pub const bridge_chords: List<List<Int>> = [[1, 2, 3, 4], [5, 4, 3, 4], [3, 2, 1, 4]]

pub const verse_grooves: List<Groove> = [
  groove("x-......", "....x-..", "x.x.x.x.", "x--...x-", "..x-..x-"),
  groove("x-....x-", "....x-..", "..x...x.", "x---x---", "x--x--.."),
  groove("x-.x-...", "....x-..", "x.x.x.x.", "x--x--x-", "x---x---"),
]

pub const chorus_grooves: List<Groove> = [
  groove("x-..x-..", "....x-..", "..x-..x-", "x-x-x-x-", "x--x--x-"),
  groove("x-x-....", "....x-..", "x.xxx.xx", "x-xxx-x-", "x-x-x---"),
  groove("x-..x-..", "....x-.x", "x.x-x.x-", "x--xx-x-", "x---x-x-"),
]

pub const bridge_groove = groove("x-......", "", "x...x...", "x-------", "x-------")
pub const opening_groove = groove("", "", "x...x...", "", "x-------")
pub const drum_fill = groove("x-......", "..x-xxxx", "", "x---x-x-", "x-------")

pub const last_chord = Groove {
  ..groove("x-......", "", "", "x-------", "x-------"),
  cymbal: "x-------",
}

pub const title_starts: List<Text> = [
  "Midnight", "Paper", "Neon", "Sunday", "Borrowed", "Satellite", "Lemonade", "Last Bus", "Rooftop",
  "Velvet", "Seaside",
]

pub const title_ends: List<Text> = [
  "Heart", "Avenue", "Summer", "Telephone", "Parade", "Daydream", "Postcard", "Moon", "Getaway",
]

pub const bands: List<Text> = [
  "The Long Waves", "Dolores & the Dials", "Ferric Youth", "The Aerials", "Pause Button Club",
  "Minnie Capstan", "Chrome Two", "The B-Side Boys",
]
