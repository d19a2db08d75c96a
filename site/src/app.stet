import ./panels/controls { Controls }
import ./pictures/outline { Outline }
import ./pictures/screen { Screen }

view Page() {
  <main class="light">
    <header>
      <hgroup class="plaque">
        <h1>"Room to Wiggle"</h1>
        <p>"Can you make a tight shoe look like a perfect fit?"</p>
      </hgroup>
    </header>
    <Controls/>
    <div class="exhibits">
      <div class="pictures">
        <Screen/>
        <Outline/>
      </div>
    </div>
  </main>
}
