// The wall of tiles that turns lilac as the exposure grows.
import random
import ../rules/exposure {
  glimmers_text, pulses_per_second, sparks_per_glimmer, sparks_per_pulse, tile_count,
}
import ../state/fitting
import ../state/machine
import ../state/metering

// Each tile's place in the order. It's shuffled, so that the lilac comes out in freckles.
const turns = shuffled_turns()

fn shuffled_turns() -> List<Int> {
  var order = List.filled_by(tile_count, turn => turn)
  var shuffler = random.new(1927)
  shuffler.shuffle(edit order)
  order
}

pub view Wall() {
  live rate = sparks_per_pulse(fitting.current.tube.depth) * pulses_per_second

  <section class="plaque" id="wall" aria-label="Radiation spent on looking">
    <div class="tiles" role="img" aria-label="A wall where one tile turns lilac for each glimmer">
      for turn in turns {
        <Tile stain={metering.spent().stain(turn)} is_pink={turn % 5 == 3}/>
      }
    </div>
    <div class="meter">
      <p>"Radiation spent on looking"</p>
      <p class="total"><b>{glimmers_text(metering.spent().sparks)}</b>" glimmers"</p>
      <p class="rate">
        if machine.is_on {
          "Rising by {glimmers_text(@rate)} a second"
        } else if metering.spent().sparks == 0 {
          "Each one turns a tile lilac"
        } else {
          "The beam is off. The lilac stays."
        }
      </p>
    </div>
  </section>
}

view Tile(stain: Int, is_pink: Bool) {
  coats = F64(stain) / F64(sparks_per_glimmer)

  <div class="tile" class.pink={is_pink}>
    <div
      class="stain"
      style.opacity={min(coats, 1.0)}
      style.--lightness="{lightness(coats)}%"
    ></div>
  </div>
}

// The first coat hides the glaze, and each later one darkens the tile by less than the last did.
fn lightness(coats: F64) -> F64 { (22.0 + 208.0 / (3.0 + max(coats, 1.0))).round() }

test "more exposure never lightens a tile" (stain: u16, added: u16) {
  expect lightness((F64(stain) + F64(added)) / 1000.0) <= lightness(F64(stain) / 1000.0)
}

expect turns.sorted() == List.filled_by(tile_count, turn => turn)
