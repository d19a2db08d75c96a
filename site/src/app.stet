import ./panels/challenges { Challenges }
import ./panels/controls { Controls }
import ./panels/ledger { Ledger }
import ./panels/thumb { Thumb }
import ./panels/tools { Tools }
import ./panels/wall { Wall }
import ./pictures/cutaway { Cutaway }
import ./pictures/outline { Outline }
import ./pictures/screen { Screen }

view Page() {
  <main class="light">
    <header>
      <hgroup class="plaque">
        <h1>"Room to Wiggle"</h1>
        <p>"Can you make a tight shoe look like a perfect fit?"</p>
      </hgroup>
      <Wall/>
    </header>
    <Challenges/>
    <Controls/>
    <div class="exhibits">
      <div class="pictures">
        <Cutaway/>
        <Screen/>
        <Outline/>
      </div>
      <Tools/>
      <Ledger/>
      <Thumb/>
      <History/>
    </div>
  </main>
}

view History() {
  <footer class="plaque">
    <p>
      <b>"These machines were real. "</b>
      "Thousands stood in shoe shops from the 1920s, and children lined up to watch their toes "
      "wiggle. In 1957 Pennsylvania became the first American state to ban them."
    </p>
    <p>
      <b>"This one is a model. "</b>
      "Its rays are straight and its ruler is true, but its dimensions and its glimmers are "
      "made up, and the leg casts no shadow."
    </p>
  </footer>
}
