// The cassette, whose reels wind on as the tape plays.
import ./playback
import ./session

const patter: List<Text> = [
  "…and it's slow going on the ring road…",
  "…a big hello to Maureen, 60 today…",
  "…ooh, I love this bit coming up…",
  "…rain later, so get that washing in…",
  "…nonstop music, with no interruptions…",
  "…I do hope nobody's taping this…",
  "…caller nine wins a toaster…",
]

const holes = [
  (10, 10, 3), (310, 10, 3), (10, 190, 3), (310, 190, 3), (160, 170, 3),
  (98, 185, 7), (222, 185, 7), (128, 181, 5), (192, 181, 5),
]

pub view Cassette() {
  song = session.song
  wound = F64(playback.sounding?.at else 0) / F64(session.length)

  <div class="cassette" class.running={playback.playing is not none}>
    <svg viewBox="0 0 320 200" role="img" aria-label="A cassette of {song.title}, by {song.band}">
      <rect class="case" x="1" y="1" width="318" height="198" rx="12"/>
      <rect class="sticker" x="18" y="14" width="284" height="134" rx="7"/>
      for number in 1..=5 {
        <rect class="stripe take-{number}" x="18" y={69 + number * 10} width="284" height="10"/>
      }
      <text class="title" x="160" y="42">{song.title}</text>
      <path class="rule" d="M34 48H286"/>
      <text class="band" x="160" y="64">{song.band}</text>
      <text class="side" x="40" y="112">"A"</text>
      <rect class="case" x="62" y="75" width="196" height="58" rx="29"/>
      <svg x="118" y="84" width="84" height="40" viewBox="118 84 84 40">
        <rect class="window" x="118" y="84" width="84" height="40"/>
        <circle class="spool" cx="93" cy="104" r={64.0 - 34.0 * wound}/>
        <circle class="spool" cx="227" cy="104" r={30.0 + 34.0 * wound}/>
      </svg>
      <Hub x={93}/>
      <Hub x={227}/>
      <path class="case" d="M66 199L80 158H240L254 199Z"/>
      for (x, y, radius) in holes key (x, y) { <circle class="hole" cx={x} cy={y} r={radius}/> }
    </svg>
    <Announcer/>
  </div>
}

view Hub(x: Int) {
  <g class="hub">
    <circle class="rim" cx={x} cy="104" r="18"/>
    <circle class="teeth" cx={x} cy="104" r="13" pathLength="18"/>
  </g>
}

view Announcer() {
  cue = playback.sounding else return
  frame =
    [cue.right, cue.left].filter_map(ear => ear).first_where(ear => ear.has_chatter) else return

  <p class="patter">{patter[(frame.take_number + session.song.tempo) % patter.size]}</p>
}
