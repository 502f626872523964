import icons { Icon }
import widgets/dialog
import widgets/shortcuts
import ./bench { Mark }
import ./keys
import ./tape { Verdict }

pub view Help() {
  var is_open = false

  <button on.click={@is_open = true}><Icon name={icons.book_open}/>"How to play"</button>
  if @is_open {
    <dialog.Dialog class="help" aria-label="Instructions" on.close={@is_open = false}>
      <div class="row">
        <h2>"How to play"</h2>
        <button class="end" on.click={@is_open = false}>"Close"</button>
      </div>
      <Steps/>
      <shortcuts.Sheet commands={keys.commands}/>
      <p>
        "After any click or tap, Space plays the tape or stops the sound, and does nothing else. A button or tick box that you then reach by Tab takes Space instead."
      </p>
    </dialog.Dialog>
  }
}

view Steps() {
  <ol>
    <li>
      <b>"Listen to each scrap."</b>
      " If its notes swell up and stop dead, it's running backward, so turn it around."
    </li>
    <li>
      <b>"Drag it into line."</b>
      " Neighbors share a few beats. Compare loops those beats while you slide, and when they match they sound as one. The choruses begin alike, so a fit can be false."
    </li>
    <li>
      <b>"Trim off the announcer"</b>
      " by dragging a scrap's ends. Where scraps overlap, the one that starts later lies on top, so a short scrap can patch the middle of a long one."
    </li>
    <li>
      <b>"Play the tape,"</b>" and each beat is marked as you hear it."
      <div class="row legend">
        for verdict in [Verdict.right, Verdict.wrong, Verdict.backward, Verdict.chatter] {
          <span><Mark verdict={verdict} aria-hidden="true"/>{verdict.label}</span>
        }
      </div>
    </li>
    <li>
      <b>"Use few splices."</b>
      " Any take will do wherever its notes are right, and you won't need every scrap. Untick one to take it off the tape."
    </li>
    <li>
      <b>"Find the tightest cut."</b>
      " Once you've finished a song, the card shows the Fewest splices that it can be done in, which is often under par. Match that to win a star. Until your tape does, Hint marks a stretch that can be cut with fewer splices. Try it yourself, or press Hint again to have it recut."
    </li>
  </ol>
}
