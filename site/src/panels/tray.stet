// What holds the controls. In a narrow window it's a tray that lies over the foot of the page.
// tray.css has its layout, its breakpoints and the room that the page keeps for it.
import page
import ../rules/exposure { glimmers_text }
import ../rules/fit { Verdict }
import ../state/clerking
import ../state/fitting
import ../state/machine
import ./badge { Badge }

pub view Tray(children: view()) {
  <section class="plaque" id="controls" aria-label="Controls">
    <Verdicts/>
    children()
  </section>
}

// In a narrow window, the pictures that carry these are seldom in view.
view Verdicts() {
  <div class="verdicts">
    if machine.is_on {
      <Judgment whose="Clerk says" verdict={fit.screen_verdict(fitting.current)}/>
    }
    if clerking.is_covered {
      <p><b>"Her dose"</b><span class="dose">"{glimmers_text(clerking.dose)} glimmers"</span></p>
    } else {
      <Judgment whose="True fit" verdict={fit.true_verdict(fitting.current)}/>
    }
  </div>
}

view Judgment(whose: Str, verdict: Verdict) {
  <p><b>{whose}</b><Badge verdict={verdict}/></p>
}

// Scrolls to the element with this id, unless it's already in the window and clear of the tray.
// `scroll_into_view` alone would go by the room that's kept, which is more than the tray covers.
pub fn bring_into_sight(id: Str) {
  box = page.rect("#{id}") else return
  is_hidden = box.y < 0.0
    or box.y + box.height > F64(Window.size().1)
    or (page.rect("#controls") is some(tray) and box.overlaps(tray))
  if is_hidden { Window.scroll_into_view(id) }
}
