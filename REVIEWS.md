# Reviews

The five bugs below have been fixed. The owner has settled the questions, and README.md gives the rules.

## 2027-01-08, second review, at 82137f4

This one looked where the review below didn't. It found three bugs, and none loses work. That review's
two are still open, since no code has changed. Each case starts with nothing saved, and is at 1280 by
800 unless it says otherwise.

### Bugs, worst first

**1. Keep a copy breaks the finished song as it plays.**

- Input: Extended 1. Take 14 hints, so that the tape starts playing and the card offers Keep a copy.
  Press that while the tape plays.
- Right answer: the song plays on unbroken. SPEC.md has the finished tape play from beginning to end, and
  README.md says that the speaker is sent its samples "with no gaps", but on a slow machine. The button
  appears just as the song starts, so this is when it'll be pressed.
- What happened: the song fell silent, and then went on late. That was so in all 13 tries, with Chromium
  at full speed. The gaps were 0.1 to 1.1 seconds, and most were over 0.4. Single 1 had gaps of up to 0.7
  seconds and Jingle 1 of up to 0.25, though not every time. A release build has them too.

**2. Sliding a scrap during Listen skips its beats, repeats them or cuts it off.**

- Input: Jingle 1. Press "Listen to take 5", whose scrap has 13 beats. After about three of them, quickly
  drag it 5 beats left. The Left key does the same.
- Right answer: its 13 beats, in order. README.md says, as proved, "Listen plays each kept beat of its
  scrap in turn, in both ears, and then stops", and a slide doesn't change which beats are kept.
- What happened: it played the scrap's beats 1 2 3 4 10 11 12 13. Dragged 12 beats left, it played 1 2 3 4
  and stopped. Dragged 6 right, it played 1 2 3 4 1 1 2 3 and on to 13. So the player hears a jump that
  isn't on the scrap, in a game that's played by ear.

**3. Next song and Undo move out from under the pointer.** This is like bug 2 below, but with other
buttons and widths. Here the stray presses did nothing.

- Input: at 360 by 800 with a touch screen, tap the middle of Next song 12 times without moving the
  finger. Or at 1024 by 768, finish Jingle 1 with six hints, and click the middle of Undo three times
  without moving the mouse.
- Right answer: Song 13, and three hints undone, as at wider sizes. Both buttons are used by pressing
  them over and over.
- What happened: at Song 10 the arrows dropped to a new row, at the left, and the last three taps hit
  nothing. The first Undo brought back the Hint button, which sent Undo to a second row, and the other two
  clicks hit nothing. In a window 800 high, Undo moved at widths from 984 to 1044, with this machine's fonts.

### For the owner to decide

- **Should Space play the tape after a button was clicked?** How to play lists it as "Play the tape, or
  stop", but it presses the last button that was clicked, even after other keys have moved scraps. Click
  Next song, slide a scrap with Right, and press Space: another song opens, which clears Undo. After Start
  over it starts over again, and after Hint it takes another hint. The code does this on purpose, and
  neither How to play nor README.md says so.
- **Should a held note count as the same note?** In Jingle 132, slide take 1 four beats right and play the
  tape. Beat 11 is marked "wrong notes", though its samples are the song's but for the last 25 ms, where
  one note fades and the other is held. 65 songs have two beats that differ only in how a note runs over
  the beat's edge.
- **Should the page work in high contrast?** With forced colors on a dark theme, the scraps are dark brown
  on black and can hardly be seen. The splices and the grips can't be seen at all.
- **Should it work at 400% zoom?** That leaves 320 by 200, and the tools cover all but the top 20 pixels,
  so no scrap can be in sight.

### Tried, with no bug found

This was the built page in headless Chromium, in real time. Gaps were measured from the times at which
beats were given to the speaker. No real phone or sound card was used.

- Saved work after Back to a cached page and after a frozen tab woke, each while another tab had made
  moves, and after three crashes in a row. With storage blocked, the page says so and plays on.
- A shelf with work on all 2,997 songs. A move took about 60 ms, and left no gap in the sound.
- 2,500 random keys, buttons and drags, including changing songs in the middle of a drag or a sound. There
  was no error, and each of 25 reloads found the scraps as they were left.
- A whole Extended in a background tab, a browser with no sound, and real downloads of three WAV files.
  No beat of 60 Extendeds clips, with or without chatter.
- The keys while How to play is open, with Caps Lock and on a Russian layout. Redo outlasts a click on a
  scrap and a slide that goes nowhere.
- No sentence of advice moves the mat, at 12 widths. At 390 by 800, four lanes still show at Song 999.

## 2027-01-08, at 77fb632

Two bugs were found, both small. Neither loses work, and Undo takes back the wrong move. Sizes are the
window's, in pixels. Each case starts with nothing saved.

### Bugs, worst first

**1. After a drag by touch, coming back to the tab selects another scrap.**

- Input: Jingle 1, at 390 by 800 with a touch screen. Tap take 1's scrap. Drag take 3 four beats right
  with a finger, so that the tools say "Take 3, beats 8 to 23". Go to another browser tab, come back,
  and tap Turn around.
- Right answer: take 3 is still selected, and is turned. The player chose it last, and "A tool works on
  the scrap that I chose" was a must of the ticket "Keep the chosen scrap chosen, and in sight". After
  the same drag by mouse, take 3 does stay selected.
- What happened: on coming back, the tools said "Take 1, beats 1 to 12". Turn around reversed take 1,
  and that was saved.

**2. On a phone 320 wide, the tools change places under the finger.**

- Input: Jingle 1, at 320 by 568 with a touch screen. Tap the middle of Slide right ten times, without
  moving the finger.
- Right answer: take 1 runs forward at beats 11 to 22. Sliding is done by tapping one button over and
  over, so that button has to stay put, as it does at 390.
- What happened: after the ninth tap, as "beats 9 to 20" became "beats 10 to 21", Turn around took
  Slide right's place. The tenth tap reversed take 1, and left it at beats 10 to 21. Selecting another
  scrap can move the tools too. Of the widths from 300 to 400, that happened from 312 to 322, with
  this machine's fonts.

### For the owner to decide

- **Should the page reopen on the same song after a crash?** Open Single 2, slide a scrap, and kill the
  browser three seconds later. It reopens on an untouched Jingle 1, so the work looks lost, though
  pressing Single brings it back. A reload stays on Single 2.
- **Should scrolling the page by finger change the selection?** In Extended 1, Compare take 1a, and
  swipe the page up with a finger that lands on take 2b. The page scrolls, and the tools and Compare
  both go over to 2b.
- **Should Undo outlast a look at another song?** Finish a song, press Start over, then Next song and
  Previous song. Undo is greyed out, so the finished tape is gone, and only its Best is left. Start over
  doesn't ask first, and README.md doesn't say that this clears Undo.
- **May the sounding beat be hidden while a scrap is held?** README.md allows it, but the ticket didn't.
  With a finger resting on take 1a of Extended 1, beat 36 sounded while beats 1 to 33 showed. The mat
  caught up once it was let go.

### Tried, with no bug found

This was the built page in headless Chromium, in real time. No real phone or sound card was used.

- Fewest in all 2,997 songs, against a solver written another way.
- 782 hints on 74 random, untidy or jumbled tapes, which all led to Fewest. Each score and recut was
  checked against a separate model, and so was the choice of 137 stretches.
- The slowest tapes that a search could find, such as Extended 331 in 13 splices. A hint took up to
  about 60 ms just after a reload, and 17 ms during play. It left no gap in the sound, even with Chromium
  slowed fourfold. That tape's WAV file is the same as the answer's.
- Following at three phone sizes, one with a fractional pixel ratio. Also turning the phone, opening
  How to play, using a tool and changing songs while the tape played.
- 1,200 random keys, tools and hints at four sizes, two of them a phone on its side. Each left its scrap
  in sight.
- Two tabs on the same song and on different ones, pressing Hint once too often, a click on a splice,
  and the keys after a tick box, a greyed-out button or How to play had the focus.

One claim says less than it seems to. `stretch_to_recut` is still proved if it answers "beat 1" for every
finished tape, so only tests show that a marked stretch has a recut.
