// The cutting mat, with the player's tape along the top and the scraps below it.
import ./lane { Lane }
import ./session
import ./strip { Strip, percent }

pub view Bench() {
  <section class="bench" aria-label="Cutting mat">
    <div class="mat" class.crowded={session.scraps.size > 5} style.--beats={session.length}>
      <Tape/>
      for lane, scrap in session.scraps key lane { <Lane lane={lane} scrap={scrap}/> }
    </div>
  </section>
}

view Tape() {
  <div class="lane tape">
    <h2 class="margin">"Your tape"</h2>
    <div class="track">
      <Strip frames={session.frames}/>
      for at in session.splices { <div class="splice" style.left="{percent(at)}%"></div> }
    </div>
  </div>
}
