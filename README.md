# Splice the Radio Song

Someone taped the same song off the radio five times, and the announcer talked over every take.
Slide, trim and turn the scraps to rebuild one clean copy, in as few splices as you can. The page
composes each song, and synthesizes both the band and the announcer.

It's written in Stet, whose pages are experimental. It has only been tried in Chromium.

    stet run --watch    # serves the page, and needs Node 22.15 or later
    stet test
    stet prove
    stet release        # writes the site to site/dist

## How to play

- **Listen** to each scrap, and **turn around** any that run backward.
- **Drag** a scrap until it lines up with its neighbor. **Compare** loops their overlap, one in each
  ear, while you slide. The choruses differ only in their last two beats, so a fit can be false.
- **Trim** by dragging an end. Where scraps overlap, the one that starts later is heard, so a short
  scrap can patch a long one. If they start together it's the shorter, and then the lower lane.
- **Play the tape,** and each beat is marked as you hear it. Once it's all right, it plays from
  beginning to end, and you can keep it as a WAV file.

Par is the number of splices in the page's own answer, which isn't always the fewest. There are 999
songs at each of three lengths, and the browser saves your work on each. Hints are counted but cost
nothing. **Show the notes** lets you play by eye, and **How to play** lists the keys.

## The rules that it keeps

These are proved, for any call that returns:

- **Every beat of the song survives clean on at least one scrap,** and some arrangement of the scraps
  finishes the tape (puzzle.stet).
- **Cuts fall on whole beats,** since a position is an integer. Sliding only moves a scrap's beats,
  trimming only takes them off an end, and turning mirrors them (scrap.stet). Neither a move nor a
  saved game changes what was recorded (scrap.stet, shelf.stet).
- **Playback uses exactly the scraps as arranged.** The tape cues every beat in turn, to its end
  (program.stet). It's blank only where no scrap lies, and otherwise has what a scrap on the tape has
  there (tape.stet). Making those cues into sound, and timing them, are only tested.
- **A passage is accepted wherever its notes are right.** A beat is right exactly when it runs
  forward, has no chatter and has the song's notes, whichever take or chorus it came from. The tape is
  finished exactly when every beat is right (tape.stet).

These are only tested:

- In all 2,997 puzzles, dealing succeeds, the player's moves can reach the answer, all five takes are
  talked over, the scraps at each of the answer's splices share three clean beats, and there's a false
  fit.
- The same notes give the same samples. The speaker is sent the samples of the scraps as they lie, with
  no gaps, and those of a finished tape are the song's.
- The count of splices, the hints, the advice, the drawings, dragging, the keys, undo and saving.

The tests of sound read samples through a fake speaker. Nobody has yet judged the music by ear.

## The code

It's all in site/src.

| For | Files |
|-|-|
| Composing | song, phrasebook, composer |
| The rules | scrap, tape, level, takes, puzzle, program, hold, hint, advice, shelf |
| Sound | band, announcer, synth, wav, speaker |
| State | session, playback, keys |
| Views | app, bench, lane, strip, sketch, tools, cassette, card, picker, help |

A song comes from its level and number, so a change to the composer or the dealer changes the songs
that people's saved work belongs to.

The page uses Stet's look, icons, dialog, toasts, shortcuts and extra/undo. It leaves out
extra/sortable, because scraps overlap at any beat and aren't a list in order. It leaves out
widgets/range_slider, because a scrap has to slide whole as well as by its ends, and extra/zoomable,
because a drag on the mat has to move a scrap. The choice of length is the look's segmented buttons
and not tabs, since it changes the whole page and not one panel.
