# Splice the Radio Song

This web page is a puzzle that you solve by ear. Someone taped the same song off the radio five times,
and the announcer talked over every take. You slide, trim and turn the scraps to rebuild one clean copy,
in as few splices as you can. The page composes each song, and synthesizes both the band and the
announcer. It's written in Stet, and has no server.

## Run it

You need Stet, and Node 22.15 or later. Run this, and open the address that it prints:

    stet run --watch

## Finish a song

Your tape runs along the top of the green mat, and each scrap has a lane below it. The buttons at the
bottom are the tools. **Listen** to each scrap, and **turn around** any that runs backward. **Drag** it
until it lines up with its neighbor, which **Compare** helps you to hear. Then drag its ends to **trim**
off the announcer, and **play the tape** to check your work.

A first visit opens Jingle 1, with take 1 already in place. These moves finish it:

1. Click take 4's scrap. Press **Turn around**, **Slide left** 8 times, and **Trim start right** 3 times.
   The tools now say "beats 7 to 18".
2. Click take 3's scrap. Press **Slide right** 9 times, and **Trim start right** twice, for "beats 15 to 28".
3. Click take 5's scrap. Press **Turn around**, **Slide right** twice, and **Trim start right** 3 times.

The card says "One clean song! It took 3 splices, right on par", and the song plays. Take 2 isn't needed.
If you get stuck, press **Hint**. **Show the notes** lets you play by eye, and **How to play** lists the keys.

## What's proved, and what's only tested

The proofs cover what the page works out: that each puzzle can be finished, what a move does to a scrap,
which beat plays next, whether the tape is right, the score, that no tape beats Fewest, that a hint misses
no tighter cut, how saved work is put back, and how far to scroll.

Everything else is only tested. That includes reading your clicks and keys, keeping track of the game,
drawing, measuring the window, the browser's storage, and making the sound and the WAV file.

A few rules are **checked on every call**. The page tests its own answer, and stops with an error rather
than use a wrong one. It also checks that a scrap exists and fits on its tape, wherever that isn't proved.
Only tests show that these checks pass, so the proofs don't rule out an error, except in restoring saved
work.

## The rules

A rule that's proved says so. Any other is only tested.

### Songs

- There are 999 songs at each of three lengths. Each length and number deals the puzzle that it did in the
  first release.
- **Proved** (puzzle.stet): Every beat of the song survives clean on at least one scrap, and some
  arrangement of the scraps finishes the tape.
- Every scrap is a part of its song, and all five takes are talked over.
- Your own moves can reach the page's answer, and the scraps at each of its splices share three clean beats.
- The choruses differ only in their last two beats, and every puzzle has a false fit.

### Moving a scrap

**Proved** (scrap.stet, hold.stet):

- Cuts fall on whole beats, and no move changes what's recorded on a scrap.
- Sliding only moves a scrap's beats, and turning mirrors them.
- Trimming only takes beats off an end, and leaves at least one. Pulling that end out brings the same beats
  back.
- Putting a scrap on or off the tape doesn't move it.
- A drag moves just the part that's held, as far as it's pulled or as far as there's room for.

A drag follows only its own pointer, and is put back if its release is lost.

### What you hear

**Proved** (program.stet, tape.stet). The proofs say which beat comes next, and which scrap each ear gets:

- The tape plays every beat in turn, to its end, and is blank only where no scrap lies.
- Where scraps overlap, the one that starts later is heard, so a short scrap can patch a long one. If they
  start together it's the shorter, and then the lower lane.
- Listen plays its scrap's next kept beat in both ears, or stops if there's none. A slide of any length
  leaves its place at the same beat of the scrap, and a trim or a turn leaves it at the same beat of the tape.
- Compare has its scrap in the right ear, and in the left what the tape would play without it. It loops in
  order over the beats that they share, or over the whole scrap if they share none.
- The tape and Compare keep their place on the tape through any move.

Only tested:

- The page takes those steps in turn, so that Listen plays each kept beat once and in order.
- The speaker is sent the samples of the scraps as they lie, with no gaps. The same notes give the same
  samples, and those of a finished tape and its WAV file are the song's.
- Sound is made 0.2 seconds ahead, so a move is heard quickly.
- A click on the tape starts it at any beat. The keyboard starts it at a bar, by the ruler's buttons.

### Finishing

**Proved** (tape.stet, puzzle.stet):

- A beat is right exactly when it runs forward, has no chatter and has the song's notes, whichever take or
  chorus it came from. The tape is finished exactly when every beat is right.
- Only a finished tape has a score, which is its number of splices. A splice is counted at each beat where
  one scrap takes over from another, and nowhere else, so a finished tape can't jump without one.
- **Par** is the number of splices in the page's own answer.
- Only a finished tape can be kept as a file, and every beat that's chosen for the file is right.

Only tested:

- A note that's held into the next beat differs from one that ends, so a beat can have the wrong notes
  though only its last moment differs. The order in which its notes are listed never makes it wrong.
- Each beat of the tape is marked as you hear it. The card counts those heard right only while the tape is
  unfinished.
- A move or a hint that finishes the tape shows the card in place of its scrap, and plays the tape from
  beginning to end, whatever was playing. Undo and Redo do neither.
- **Keep a copy** never changes what you hear. Its WAV file is the song that was finished at the press,
  whatever you do next on the page, and arrives within a few seconds. A worker makes it. If that can't be
  fetched, as when you've gone offline, the page makes the same file a beat at a time.

### Fewest and the star

- **Proved** (fewest.stet, plan.stet): No finished tape has fewer splices than **Fewest**, wherever its
  scraps lie. That some tape has just that many is checked on every call.
- Your own moves can reach such a tape. No Jingle can be done under par, but about three in four Singles
  and Extendeds can.
- Fewest is secret until the song has a Best, and then the card shows it. A finished tape says whether it
  can be done in fewer.
- A song whose Best is down to Fewest has a star beside its number. The star is clear of the number and the
  arrows, and winning it shifts nothing.

### Hints

Hints are counted but cost nothing. They lead to a finished tape, and go on until that's down to Fewest.
Each lets go of a scrap that's being dragged, and is explained in a sentence unless it finishes the tape.

A **recut** of a stretch of beats gives a finished tape with fewer splices, in which every beat outside the
stretch still comes from the same beat of the same scrap. On a finished tape, a hint finds a stretch of your
own tape that has one.

**Proved** (hint.stet, recut.stet):

- An unfinished tape always has a hint.
- If a finished tape can be beaten, a hint finds a stretch. No shorter stretch has a recut, nor an earlier
  one as short, and no recut of it saves more splices than the hint's.

That the hint's recut leaves the tape finished, in fewer splices, and changes no beat outside the stretch,
is checked on every call. The rest is only tested, including that the stretch does have a recut:

- If the stretch isn't highlighted, the hint highlights it in place of any other, and moves nothing. The
  page calls that "marked for a recut".
- If it's highlighted, the hint recuts it, as one step for Undo, and changes as few scraps as it can. A scrap
  that has to change is trimmed to run from the first beat at which it's heard to the last, or is just
  lifted if it isn't heard.
- Each of those counts as a hint. Neither changes the selection, nor starts or stops the sound.
- The highlight goes when the tape is finished in fewer splices than it had when highlighted, even by Undo,
  Redo or another tab. So if you've added splices since, it can outlast its own recut. It also goes on Start
  over, opening another song, or a reload. Undo doesn't bring it back.

### Saved work

- The browser saves your work on each song. Moves outlast a browser that's killed three seconds later, and
  tapes that were finished in the first release are still finished.
- **Proved** (shelf.stet): Saved work puts the scraps back as they were left, and can't change what's
  recorded on them. If any saved place doesn't fit its scrap, they all go back to where they began. **Best**
  is the lower of the latest score and the Best before it. Which places fit is only tested.
- Opening another song clears Undo.

### The selection and the keys

- The tools work on the selected scrap. Up and Down choose another. Tab and Shift+Tab never do, and among
  the scraps they stop only at that one.
- A tick box or a Listen button selects its scrap. So does a finger that lands on one, even if it then
  scrolls the page. Undo, Redo and Start over leave the selection alone.
- Leaving the page and coming back never changes the selection. A page that the browser loads afresh, as
  for a reload, starts with the top scrap.
- After any click or tap, **Space** plays the tape or stops the sound, and does nothing else. A button or
  tick box that you then reach by Tab takes Space instead, until the next click or tap.
- Enter presses the button that has the focus, however it got there.
- A held key repeats, unless a second press would take back the first.
- While How to play is open, the game's keys do nothing.

### What's in sight

A scrap is **in sight** when all of its kept beats show, clear of the take names and the tools.

- When a key, a tool, a tick box or a Listen button selects, slides, trims or turns a scrap, the view moves
  to have it in sight. That leaves the scraps, the sound and Undo alone.
- **Proved** (sight.stet): The view moves no further than it has to, and not at all if the
  scrap shows already. One that's too wide has one end put at the edge.
- That end is the one that's being trimmed, or else the start. Choosing it, and when to move, are only tested.
- Undo, Redo and Start over show the scrap that they change. If they change several, they show the selected
  one if that's among them, and otherwise the top one.
- Pressing or dragging a scrap doesn't move the view, and nor does Up or Down while one is held.
- A hint shows its scrap, or on a finished tape its stretch, in the same way. Its sentence and the Hint
  button are among the tools, which are always on the screen.
- In any window from 320 wide up, the Slide and Trim arrows, Undo, Redo, Previous song and Next song stay
  under a finger that presses them over and over. They stay put as the page's words change, and the tools
  do as it scrolls.
- At 390 by 800, with or without a touch screen, the first screen has the tape and four whole lanes, even
  with Fewest and a star.

### Following the tape

Where the mat is wider than the window, it **follows** the tape, like turning a page, so that the beat
that's sounding shows. That goes for the tape however it's started, but not for Listen or Compare. How
far it jumps is proved, and when it follows is only tested.

- **Proved** (sight.stet): The mat keeps still while that beat shows whole, clear of the
  take names. Otherwise it jumps to put the beat within a pixel of where beat 1 lies on an unscrolled mat.
  If the window has room for a beat there, it then shows, even if the mat's end cuts the jump short.
- The jump comes as the beat begins, blank or not, and has no glide. It never moves the page up or down,
  and leaves the sound, Undo and what's saved alone.
- If you scroll the mat sideways, it stops following until the tape is next started. So it does if a key, a
  tool or a hint scrolls it sideways for you, so that what you asked to see stays in sight.
- Scrolling the page up or down doesn't stop it. Nor does resizing the window or turning the phone, and if
  that hides the beat, the mat jumps at once.
- Following waits while a scrap is held, since a jump would move the scrap. It catches up as soon as that's
  let go.
- When the tape is stopped or runs out, the mat stays where it is.

## Known limits

- Stet's pages are experimental, and this one has only been tried in Chromium. No test uses a sound card,
  or checks a browser's own rules about when sound may start. Nobody has yet judged the music by ear.
- The page isn't made for forced colors, or for a window as low as 200 pixels.
- The notice that storage is full can cover tools on a phone.
- After a click, Space may play the tape at the first control that Tab reaches from the address bar.
- With a touch screen 320 or 344 wide, Tab can leave a control 10 pixels under the tools, or 34 while a
  hint's sentence shows.
- The card's room for its longest words is set in pixels. So in a window that's taller than the page, a much
  wider font than the tests have could shift the tools by a line.
- Just after a crash, the page may reopen on an earlier song, with all work kept.
- A slow machine can leave gaps in the sound. With Chromium slowed sixfold, they're up to 60 ms in Compare,
  and up to 100 ms in a finished Extended, whether or not the mat follows it.
- A hint on a finished tape takes 10 to 20 ms. At the worst moment, on the hardest tapes that were found,
  it left no gap with Chromium slowed fourfold, and one of up to 110 ms at sixfold.
- The prover warns of overflow at beats near 2^63, but no tape has more than 64.

## The code

    stet test --scripts    # needs Chromium; without --scripts, the scripts in test aren't run
    stet prove
    stet build && SITE=site/tmp/site slow/keep-a-copy.mjs  # takes two minutes, on a quiet machine
    stet release --scripts # writes the site to site/dist

The program is in site/src.

| For | Files |
|-|-|
| Composing | song, phrasebook, composer |
| The rules | scrap, tape, level, takes, puzzle, program, hold, hint, advice, shelf, sight |
| The tightest cut | plan, fewest, recut, rearrange |
| Sound | band, announcer, synth, wav, speaker, keepsake |
| The game's state | session, saving, selection, playback |
| What the player does | moves, dragging, hinting, browsing, keys, space_bar |
| Scrolling | viewport, following |
| Views | app, bench, lane, strip, sketch, tools, cassette, card, picker, help |

Every move goes through `session.apply`, which keeps the history and saves. The compiler checks that only
browsing.stet changes the song, and that only playback.stet and keepsake.stet synthesize any sound.

A song comes from its level and number, so a change to the composer or the dealer changes the songs that
people's saved work belongs to. The digests in puzzle.tests then fail.

Work is saved in the storage area `:unsent`. The first release's shelf, in `:local`, is read until something
has been saved there, and is never written. So a rollback finds only that older work.

The page uses Stet's look, icons, dialog, toasts, shortcuts and extra/undo. It leaves out extra/sortable,
because scraps overlap at any beat and aren't a list in order. It leaves out widgets/range_slider, because a
scrap has to slide whole as well as by its ends, and extra/zoomable, because a drag on the mat has to move a
scrap. The choice of length is the look's segmented buttons and not tabs, since it changes the whole page
and not one panel.

### The tests

Each .tests file in site/src is named for its subject, and the page tests share helpers.tests.

- All 2,997 puzzles are dealt and checked, and in each one Fewest is found, and recuts lead to it from the
  answer. They do from 300 untidy tapes too.
- Fewest and the recuts are compared with trying every arrangement of some songs of six beats
  (small_songs.tests). Undo, Redo, Start over, the selection, Tab, saving and another tab's moves are compared
  with a plain model, on generated steps (session.tests).
- The scripts in test drive Chromium themselves, for what a page test can't do: a crash, a real change of
  tab, a lost release, scroll bars and going offline. They share chromium.mjs and page.js.
- test/speaker.mjs checks each ear's samples from the real speaker, on Jingle 1. Chromium renders them into
  memory, on the test's clock. Only slow/keep-a-copy.mjs plays in real time, and it's run by hand.
