# Reviews

## 2027-01-08, at 77fb632

Two bugs were found, both small. Neither loses work, and Undo takes back the wrong move. Sizes are the
window's, in pixels. Each case starts with nothing saved.

### Bugs, worst first

**1. After a drag by touch, coming back to the tab selects another scrap.**

- Input: Jingle 1, at 390 by 800 with a touch screen. Tap take 1's scrap. Drag take 3 four beats right
  with a finger, so that the tools say "Take 3, beats 8 to 23". Go to another browser tab, come back,
  and tap Turn around.
- Right answer: take 3 is still selected, and is turned. The player chose it last, and "A tool works on
  the scrap that I chose" was a must of the ticket "Keep the chosen scrap chosen, and in sight". After
  the same drag by mouse, take 3 does stay selected.
- What happened: on coming back, the tools said "Take 1, beats 1 to 12". Turn around reversed take 1,
  and that was saved.

**2. On a phone 320 wide, the tools change places under the finger.**

- Input: Jingle 1, at 320 by 568 with a touch screen. Tap the middle of Slide right ten times, without
  moving the finger.
- Right answer: take 1 runs forward at beats 11 to 22. Sliding is done by tapping one button over and
  over, so that button has to stay put, as it does at 390.
- What happened: after the ninth tap, as "beats 9 to 20" became "beats 10 to 21", Turn around took
  Slide right's place. The tenth tap reversed take 1, and left it at beats 10 to 21. Selecting another
  scrap can move the tools too. Of the widths from 300 to 400, that happened from 312 to 322, with
  this machine's fonts.

### For the owner to decide

- **Should the page reopen on the same song after a crash?** Open Single 2, slide a scrap, and kill the
  browser three seconds later. It reopens on an untouched Jingle 1, so the work looks lost, though
  pressing Single brings it back. A reload stays on Single 2.
- **Should scrolling the page by finger change the selection?** In Extended 1, Compare take 1a, and
  swipe the page up with a finger that lands on take 2b. The page scrolls, and the tools and Compare
  both go over to 2b.
- **Should Undo outlast a look at another song?** Finish a song, press Start over, then Next song and
  Previous song. Undo is greyed out, so the finished tape is gone, and only its Best is left. Start over
  doesn't ask first, and README.md doesn't say that this clears Undo.
- **May the sounding beat be hidden while a scrap is held?** README.md allows it, but the ticket didn't.
  With a finger resting on take 1a of Extended 1, beat 36 sounded while beats 1 to 33 showed. The mat
  caught up once it was let go.

### Tried, with no bug found

This was the built page in headless Chromium, in real time. No real phone or sound card was used.

- Fewest in all 2,997 songs, against a solver written another way.
- 782 hints on 74 random, untidy or jumbled tapes, which all led to Fewest. Each score and recut was
  checked against a separate model, and so was the choice of 137 stretches.
- The slowest tapes that a search could find, such as Extended 331 in 13 splices. A hint took up to
  about 60 ms just after a reload, and 17 ms during play. It left no gap in the sound, even with Chromium
  slowed fourfold. That tape's WAV file is the same as the answer's.
- Following at three phone sizes, one with a fractional pixel ratio. Also turning the phone, opening
  How to play, using a tool and changing songs while the tape played.
- 1,200 random keys, tools and hints at four sizes, two of them a phone on its side. Each left its scrap
  in sight.
- Two tabs on the same song and on different ones, pressing Hint once too often, a click on a splice,
  and the keys after a tick box, a greyed-out button or How to play had the focus.

One claim says less than it seems to. `stretch_to_recut` is still proved if it answers "beat 1" for every
finished tape, so only tests show that a marked stretch has a recut.
