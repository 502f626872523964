// What's playing, and the marks that the tape has earned by being played.
import widgets/toasts
import ./following
import ./hinting
import ./program { Bookmark, Cue, Program }
import ./scrap { Frame }
import ./selection
import ./session
import ./speaker { Speaker }
import ./synth
import ./tape { Verdict }

// Each beat is made this many seconds before it's due.
const lead = 0.2

pub var playing: Program? = none
pub var sounding: Cue? = none

// The beat that was last sent to the speaker.
var bookmark: Bookmark? = none

// A beat is judged only once it's been heard, so that a fit can't be found just by sliding.
var heard = Set<(Int, Frame)>()
pub live marks = List.filled_by(session.length, at => mark_at(at))

fn mark_at(at: Int) -> Verdict? {
  frame = try session.frames[at]
  if @heard.has((at, frame)) { tape.verdict(session.song, frame, at) } else { none }
}

pub fn play(chosen: Program) {
  hinting.dismiss()
  if chosen is :tape(_) { following.start() }
  perform(chosen)
}

action perform(chosen: Program) {
  restart if running

  if not Speaker.reset() { toasts.show("This browser can't make sound.") }
  @playing = chosen
  @sounding = none
  @bookmark = none
  var due = now() + lead / 2.0
  loop {
    cue = chosen.cue_after(session.scraps, session.length, @bookmark?.at) else break
    @bookmark = Bookmark { at: cue.at, scraps: session.scraps }
    due = send(cue, due)
    await wait_until(due)
    @sounding = cue
    if chosen is :tape(_) and cue.left is some(frame) { @heard.add((cue.at, frame)) }
    due += synth.beat_seconds(session.song)
    await wait_until(due - lead)
  }

  await wait_until(due)
  @playing = none
  @sounding = none
}

// This takes each move by itself, since several trims and turns together can look like a slide.
task carry_the_bookmark {
  restart on session.scraps

  if @playing is some(program) and @bookmark is some(bookmark) {
    @bookmark = program.carry(bookmark, session.scraps)
  }
}

pub fn stop() {
  if @playing is none { return }
  perform.stop()
  _ = Speaker.reset()
  @playing = none
  @sounding = none
}

// This comes before another song is opened.
pub fn eject() {
  stop()
  @heard = Set()
}

pub fn listen_or_stop() {
  if @playing == :alone(selection.lane) { stop() } else { play(:alone(selection.lane)) }
}

pub fn compare_or_stop() {
  if @playing is some(:compare(_)) { stop() } else { play(:compare(selection.lane)) }
}

// A hint selects its scrap too, so this leaves the hint showing.
task compare_the_selected_scrap {
  restart on selection.lane

  if @playing is some(:compare(_)) { perform(:compare(selection.lane)) }
}

// Gives the time at which the beat will start. If the page has fallen behind, that's later than it
// was due, so that beats never pile up on each other.
fn send(cue: Cue, due: F64) -> F64 {
  left = synth.sound_of(session.song, cue.left)
  right = if cue.right == cue.left { copy left } else { synth.sound_of(session.song, cue.right) }
  start = max(due, now())
  Speaker.play(left, right, start)
  start
}

fn wait_until(time: F64) {
  while now() < time {
    milliseconds = ((time - now()) * 1000.0).ceil()
    await sleep(Duration.from_ms(milliseconds.to_int_clamped(4, 1000)))
  }
}

// A browser with no sound has no speaker's clock either, so there the tape runs by the page's.
fn now() -> F64 { Speaker.now() else (F64(Clock.now().ms()) / 1000.0) }
