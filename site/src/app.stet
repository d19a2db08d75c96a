import ./panels/challenges { Challenges }
import ./panels/controls { Controls }
import ./panels/ledger { Ledger }
import ./panels/thumb { Thumb }
import ./panels/tools { Tools }
import ./panels/wall { Wall }
import ./pictures/cutaway { Cutaway }
import ./pictures/outline { Outline }
import ./pictures/screen { Screen }

view Page() {
  <main class="light">
    <header>
      <hgroup class="plaque">
        <h1>"Room to Wiggle"</h1>
        <p>"Can you make a tight shoe look like a perfect fit?"</p>
      </hgroup>
      <Wall/>
    </header>
    <Challenges/>
    <Controls/>
    <div class="exhibits">
      <div class="pictures">
        <Cutaway/>
        <Screen/>
        <Outline/>
      </div>
      <Tools/>
      <Ledger/>
      <Thumb/>
    </div>
  </main>
}
