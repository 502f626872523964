# Splice the Radio Song

Someone taped the same song off the radio five times, and the announcer talked over every take.
Slide, trim and turn the scraps to rebuild one clean copy, in as few splices as you can. The page
composes each song, and synthesizes both the band and the announcer.

It's written in Stet, whose pages are experimental. It has only been tried in Chromium. It isn't made for
forced colors, or for a window as low as 200 pixels.

    stet run --watch       # serves the page, and needs Node 22.15 or later
    stet test --scripts    # needs Chromium; without --scripts, the scripts in test aren't run
    stet prove
    stet build && SITE=site/tmp/site slow/keep-a-copy.mjs  # takes two minutes, on a quiet machine
    stet release --scripts # writes the site to site/dist

## How to play

- **Listen** to each scrap, and **turn around** any that run backward.
- **Drag** a scrap until it lines up with its neighbor. **Compare** loops their overlap, one in each
  ear, while you slide. The choruses differ only in their last two beats, so a fit can be false.
- **Trim** by dragging an end. Where scraps overlap, the one that starts later is heard, so a short
  scrap can patch a long one. If they start together it's the shorter, and then the lower lane.
- **Play the tape,** and each beat is marked as you hear it. Once it's all right, it plays from
  beginning to end, and you can keep it as a WAV file. The card counts the beats heard right only
  while the tape is unfinished.

Par is the number of splices in the page's own answer. No Jingle can be done in fewer, but about three
in four Singles and Extendeds can (see The tightest cut). There are 999 songs at each of three
lengths, and the browser saves your work on each. Hints are counted but cost nothing. **Show the notes**
lets you play by eye, and **How to play** lists the keys. A held key repeats, unless a second press
would take back the first.

A note that's held into the next beat differs from one that ends, so a beat can have the wrong notes
though only its last moment differs.

Opening another song clears Undo. Just after a crash, the page may reopen on an earlier song, with all
work kept.

After any click or tap, **Space** plays the tape or stops the sound, and does nothing else. A button or
tick box that you then reach by Tab takes Space instead, until the next click or tap. Enter presses the
button that has the focus, however it got there. While How to play is open, the game's keys do nothing.

A click on the tape starts it at any beat. The keyboard starts it at a bar, by the ruler's buttons.

However its scrap is slid, Listen goes on with that scrap's next beat, unless the slide finishes the tape,
which then plays. After a trim or a turn, and after any move during the tape or Compare, the sound goes on
from the tape's next beat.

Sound is made 0.2 seconds ahead, so a move is heard quickly. On a slow machine Compare can have gaps:
with Chromium slowed sixfold they're up to 60 ms. A finished Extended then has some too, of up to 100 ms,
which don't come from following it. A hint on a finished tape takes 10 to 20 ms. Pressed at the
worst moment, on the hardest tapes that were found, it left no gap with Chromium slowed fourfold, and one
of up to 110 ms at sixfold.

**Keep a copy** never changes what you hear. The file is the song that was finished at the press, whatever
you do next on the page, and arrives within a few seconds. A worker makes it. If that can't be fetched,
as when you've gone offline, the page makes it a beat at a time.

The tools work on the selected scrap. Up and Down choose another. Tab and Shift+Tab never do, and among
the scraps they stop only at that one. A finger that lands on a scrap selects it, even if it then scrolls
the page. Leaving the page and coming back never changes the selection. A page that the browser loads
afresh, as for a reload, starts with the top scrap.

In any window from 320 wide up, the Slide and Trim arrows, Undo, Redo, Previous song and Next song stay
under a finger that presses them over and over.

When a key or a tool selects, slides, trims or turns a scrap, the view moves just enough to have it **in
sight**: all of its kept beats show, clear of the take names and the tools.

- If it's too wide for that, the end that's being trimmed shows, or else its start.
- A tick box or a Listen button selects its scrap, and so shows it too.
- Undo, Redo and Start over show the scrap that they change, and leave the selection alone. If they
  change several, they show the selected one if that's among them, and otherwise the top one.
- Pressing or dragging a scrap doesn't move the view, and nor does Up or Down while one is held.
- A hint shows its scrap, or on a finished tape its stretch. Its sentence and the Hint button are among
  the tools, which are always on the screen.
- A move or a hint that finishes the tape shows the card instead, and plays the tape. Undo and Redo
  do neither.

### Following the tape

Where the mat is wider than the window, it **follows** the tape, like turning a page. That goes for the
tape however it's started, but not for Listen or Compare. While the mat is following, the beat that's
sounding shows. Following changes nothing that's heard, and never moves the page up or down.

- While that beat shows whole, clear of the take names, the mat keeps still.
- When a beat begins that doesn't, blank or not, the mat jumps sideways with no glide. That beat then
  lies where beat 1 does on an unscrolled mat, or as near as the mat's end allows.
- If you scroll the mat sideways, it stops following until the tape is next started. So it does if a key,
  a tool or a hint scrolls it sideways for you, so that what you asked to see stays in sight.
- Scrolling the page up or down doesn't stop it. Nor does resizing the window or turning the phone, and
  if that hides the beat, the mat jumps at once.
- Following waits while a scrap is held, since a jump would move the scrap. It catches up as soon as
  that's let go.
- When the tape is stopped or runs out, the mat stays where it is.

### The tightest cut

**Fewest** is the least number of splices in any finished tape that can be made from a song's scraps.
It's secret until the song has a Best, and then the card shows it. A finished tape says whether it can
be done in fewer, and a song whose Best is down to Fewest has a star beside its number. The star is
clear of the number and the arrows, and winning it shifts nothing.

Hints go on while the tape is finished in more than Fewest. A **recut** of a stretch of beats gives a
finished tape with fewer splices, in which every beat outside the stretch still comes from the same beat
of the same scrap. A hint finds the shortest stretch of your own tape that has one, and the earliest of
those that tie.

- If that stretch isn't marked, the hint marks it, in place of any other, and moves nothing.
- If it's marked, the hint recuts it, as one step for Undo. That saves as many splices as the stretch
  allows, and changes as few scraps as it can. A scrap that has to change is trimmed to run from the
  first beat at which it's heard to the last, or is just lifted if it isn't heard.
- Each counts as a hint, and moves the view just enough to show the stretch, or its start if it's too
  wide. Neither changes the selection, nor starts or stops the sound. Like any hint, each lets go of a
  scrap that's being dragged.
- The mark goes when the tape is finished in fewer splices than it had when marked, even by Undo, Redo
  or another tab. So if you've added splices since, it can outlast its own recut. It also goes on Start
  over, opening another song, or a reload. Undo doesn't bring it back.

## The rules that it keeps

### Proved

The proofs cover how the page works these things out. None covers reading your clicks and keys, keeping
track of the game, drawing, measuring the window, the browser's storage, or making the sound and the WAV
file. Those are only tested.

- **Every beat of the song survives clean on at least one scrap,** and some arrangement of the scraps
  finishes the tape (puzzle.stet).
- **Cuts fall on whole beats, and no move changes what's recorded on a scrap** (scrap.stet, hold.stet).
  - Sliding only moves a scrap's beats, and turning mirrors them.
  - Trimming only takes beats off an end, and leaves at least one. Pulling that end out brings the same
    beats back.
  - Putting a scrap on or off the tape doesn't move it.
  - A drag moves just the part that's held, as far as it's pulled or as far as there's room for.
- **Playback uses exactly the scraps as arranged.** What's proved is which beat comes next, and which
  scrap each ear gets (program.stet, tape.stet).
  - The tape plays every beat in turn, to its end. It's blank only where no scrap lies, and otherwise
    has the one scrap that's on top.
  - From its place in a scrap, Listen plays the next kept beat, in both ears, or stops if there's none.
    A slide of any length leaves that place at the same beat of the scrap, and a trim or a turn leaves
    it at the same beat of the tape. Each of those steps is proved by itself. That the page takes them
    in turn, and so plays each kept beat once and in order, is only tested.
  - Compare has its scrap in the right ear, and in the left what the tape would play without it. It
    loops in order over the beats that they share, or over the whole scrap if they share none.
- **A passage is accepted wherever its notes are right.** A beat is right exactly when it runs
  forward, has no chatter and has the song's notes, whichever take or chorus it came from. The tape is
  finished exactly when every beat is right (tape.stet).
- **An unfinished tape always has a hint** (hint.stet). That the hint helps is only tested.
- **Only a finished tape can be kept as a file,** and every beat that's chosen for the file is right
  (tape.stet).
- **The score is the number of splices,** and only a finished tape has one. A splice is counted at
  each beat where one scrap takes over from another, and nowhere else, so a finished tape can't jump
  without one. Par is counted in the same way (tape.stet, puzzle.stet).
- **No finished tape has fewer splices than Fewest,** wherever its scraps lie (fewest.stet, plan.stet).
  That some tape reaches Fewest is checked on every call.
- **A hint misses no recut** (recut.stet). If a finished tape can be beaten, a hint marks a stretch. No
  shorter stretch has a recut, nor an earlier one as short, and no recut of it saves more splices than
  the hint's.
  - That the marked stretch does have a recut is only tested. So is changing as few scraps as it can.
  - That the hint's recut leaves the tape finished, in fewer splices, and changes no beat outside the
    stretch, is checked on every call.
- **Saved work puts the scraps back as they were left,** and can't change what's recorded on them. If
  any saved place doesn't fit its scrap, they all go back to where they began. Best is the lower of the
  latest score and the Best before it (shelf.stet).
- **To show a scrap, the view moves no further than it has to,** and not at all if the scrap shows
  already. One that's too wide has one end put at the edge. The distance is proved (sight.stet).
  Choosing the end, and when to move, are only tested.
- **The mat keeps still while the sounding beat shows whole,** and otherwise jumps to put it within a
  pixel of where beat 1 lies. If the window has room for a beat there, it then shows, even if the mat's
  end cuts the jump short. The distance is proved (sight.stet). When the mat follows is only tested.

"Checked on every call" means that the page tests its own answer, and stops with an error rather than use
a wrong one. It also checks that a scrap exists and fits on its tape, wherever that isn't proved. Only tests
show that these checks pass: except in restoring saved work, the proofs don't rule out an error.

The prover warns of overflow at beats near 2^63, but no tape has more than 64.

### Only tested

- In all 2,997 puzzles, dealing succeeds, every scrap is a part of its song, the player's moves can
  reach the answer, all five takes are talked over, the scraps at each of the answer's splices share
  three clean beats, and there's a false fit. Beats with the same notes list them in the same order.
- Each level and number deals the puzzle that it did in the first release, by a digest of all of them.
  A Single and an Extended that were finished in that release are still finished.
- In all 2,997 puzzles, Fewest is found, the player's moves can reach a tape that has it, and recuts lead
  there from the answer. They do from 300 untidy tapes too.
- Fewest, the stretch, the splices saved and the number of scraps changed, against trying every
  arrangement of some songs of six beats.
- When the card shows Fewest, and the page a star or a Hint button. When a stretch is marked, what its
  hints say, and what they do to Undo, the selection, the sound and the view.
- The same notes give the same samples. The speaker is sent the samples of the scraps as they lie, with
  no gaps, and those of a finished tape and its WAV file are the song's.
- What the real speaker plays. test/speaker.mjs runs the built page in Chromium, and checks each ear's
  samples for a finished tape, Compare, Listen, Stop and a page that falls behind, all on Jingle 1.
  Chromium renders that sound into memory, on the test's clock, so no test uses a sound card, real time
  or a browser's own rules about when sound may start.
- That Space only plays or stops after a click or a tap on any control, and presses one that Tab reaches.
- That a copy is the song that was finished at the press, and is the same offline (test/offline.mjs).
  That it leaves no gap in an Extended is tested in real time by slow/keep-a-copy.mjs, which is run by
  hand. The compiler checks that only playback and keepsake.stet synthesize any sound (app.stet).
- Undo, Redo, Start over, the selection, Tab, saving and another tab's moves, against a plain model on
  generated steps.
- That the selection outlasts a visit to another tab, however it was made. test/come-back.mjs really
  changes tabs, after a drag by finger.
- That moves outlast a browser that's killed three seconds later (test/crash.mjs).
- That a drag follows only its own pointer, and is put back if its release is lost
  (test/lost-release.mjs).
- That each key, tool and hint leaves its scrap in sight, and that the view moves no further than that,
  and not at all for a drag. Moving it leaves the scraps, the sound and Undo alone.
- That the mat follows the tape however it's started, shows each beat as it begins, and leaves the page,
  the sound, Undo and what's saved alone. What stops it following, and what a drag or a resize does.
  A page test's window has no scroll bars, so test/follow.mjs plays an Extended in one that has.
- That the tools and the song's arrows stay put as the page's words change, at 24 widths from 320 to 1440,
  and as the page scrolls. The card's room for its longest words is set in pixels, so in a window that's
  taller than the page, a much wider font than the tests have could still shift them by a line.
- That the star is clear of the song's number and the arrow, and moves neither.
- That at 390 by 800, with or without a touch screen, the first screen has the tape and four whole lanes,
  even with Fewest and a star.
- Which saved places suit a scrap, at each limit of `Place.fits`.
- That hints are explained and lead to a finished tape, the marks and the faults that they name, the
  figures on the card, the advice, the drawings, turning the pointer's moves into beats, and the keys.

Nobody has yet judged the music by ear.

## The code

It's all in site/src, but for the scripts that drive Chromium themselves, which are in test and slow.

| For | Files |
|-|-|
| Composing | song, phrasebook, composer |
| The rules | scrap, tape, level, takes, puzzle, program, hold, hint, advice, shelf, sight |
| The tightest cut | plan, fewest, recut, rearrange |
| Sound | band, announcer, synth, wav, speaker, keepsake |
| State | session, playback, following, keys, viewport |
| Views | app, bench, lane, strip, sketch, tools, cassette, card, picker, help |

A song comes from its level and number, so a change to the composer or the dealer changes the songs
that people's saved work belongs to. The digests in puzzle.tests then fail.

Work is saved in the storage area `:unsent`. The first release's shelf, in `:local`, is read until
something has been saved there, and is never written. So a rollback finds only that older work.

The page uses Stet's look, icons, dialog, toasts, shortcuts and extra/undo. It leaves out
extra/sortable, because scraps overlap at any beat and aren't a list in order. It leaves out
widgets/range_slider, because a scrap has to slide whole as well as by its ends, and extra/zoomable,
because a drag on the mat has to move a scrap. The choice of length is the look's segmented buttons
and not tabs, since it changes the whole page and not one panel.
