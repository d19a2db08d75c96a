import page { Nav }
import ./panels/beam_button
import ./panels/challenges
import ./panels/controls { Controls }
import ./panels/counter { Counter }
import ./panels/day_book { DayBook }
import ./panels/double_press { Shield, raise_shield }
import ./panels/ledger { Ledger }
import ./panels/receipt { Receipt }
import ./panels/thumb { Thumb }
import ./panels/tools { Tools }
import ./panels/wall { Wall }
import ./pictures/cutaway { Cutaway }
import ./pictures/outline { Outline }
import ./pictures/screen { Screen }
import ./rules/exposure { Exposure }
import ./rules/link
import ./rules/meter { Meter }
import ./rules/progress { Progress }
import ./state/clerking
import ./state/fitting
import ./state/machine
import ./state/metering
import ./state/saving
import ./state/stars

// The page makes one meter, as it starts, so there's no lower one to put in its place.
claim never uses Meter.new except [metering.only_meter]

// Only two methods can raise a count. Every pulse is the timer's and goes by the page's own beam,
// and every count that's taken in was read from the storage.
claim never uses Exposure.pulse except [metering.pulse]
claim never uses metering.pulse except [machine.fire_pulses]
claim before Exposure.catch_up(_, count) { saving.stored_count returned count }

// Only a BeamButton starts the beam's timer. Two other functions ask if it's running, or stop it.
claim never uses machine.switch_on except [beam_button.BeamButton]
claim never uses machine.fire_pulses except [machine.switch_on, machine.beam, machine.switch_off]

// That button was drawn with the beam off. A handler comes after its button's drawing and a task
// doesn't, so this keeps out a task in the button's own view.
claim before machine.fire_pulses() { beam_button.flipped returned :on }

// Only a held answer earns a star, and any other comes from the storage.
claim never uses Progress.add except [stars.give]
claim never uses stars.give except [challenges.award]
claim never uses stars.catch_up except [saving.reconcile_stars]

// Apart from its stars, the page saves only the count that it shows.
claim never uses Storage.set except [saving.save_count, saving.save_stars]
claim never uses saving.save_count except [saving.reconcile_count_with]
claim before saving.save_count(_, count) { count == metering.spent() }

// The page changes its address only to a link that it made, and never adds a step for Back.
claim never uses Nav except [Nav.replace]
claim before Nav.replace(to) { link.link_to returned to }

// Whatever moves the day on has first guarded against a double press.
claim before clerking.start_day() { raise_shield called }
claim before clerking.sell() { raise_shield called }
claim before clerking.next_customer() { raise_shield called }
claim before clerking.close() { raise_shield called }

view Page() {
  <main class="light">
    <header>
      <hgroup class="plaque">
        <h1>"Room to Wiggle"</h1>
        <p>"Can you make a tight shoe look like a perfect fit?"</p>
      </hgroup>
      <Wall/>
    </header>
    <Counter/>
    <Controls/>
    <div class="exhibits">
      if clerking.today is some(day) and day.is_sold() {
        <Receipt day={day}/>
        if day.is_over() { <DayBook day={day}/> }
      }
      <div class="pictures">
        <Cutaway/>
        <Screen/>
        <Outline/>
      </div>
      <Tools/>
      <Ledger/>
      <Thumb/>
      <History/>
    </div>
    <Shield/>
  </main>
}

view History() {
  <footer class="plaque">
    <p>
      <b>"These machines were real. "</b>
      "Thousands stood in shoe shops from the 1920s, and children lined up to watch their toes "
      "wiggle. In 1957 Pennsylvania became the first American state to ban them."
    </p>
    <p>
      <b>"This one is a model. "</b>
      "Its rays are straight and its ruler is true, but its dimensions and its glimmers are "
      "made up, and the leg casts no shadow."
    </p>
  </footer>
}
