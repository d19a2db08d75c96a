// The five things to try, and what counts as doing each.
import ./exposure { Beam }
import ./fit
import ./setup { Setup }

pub table Challenge | title: Str          | goal: Str {
  perfect_lie       | "The perfect lie"   | "Make a pinching shoe look like a perfect fit."
  shadows_alone     | "Shadows alone"     | "With her toes flat, make a pinching shoe look too big."
  lost_sale         | "Lose the sale"     | "Make a shoe that really fits look too small."
  honest_screen     | "An honest machine" | "Make the screen show the real gap, to within 0.5 mm."
  rule_of_thumb     | "Rule of thumb"     | "With the beam off, find her size and check it by thumb."
}

pub table Challenge.hint(self) -> Str {
  :perfect_lie   => "With the beam on, thicken the sole, and slide the tube toward the heel."
  :shadows_alone => "Take size 9½ and a thick sole. Bring the tube near, and toward the heel."
  :lost_sale     => "Take size 11, flat toes and a thick sole. Bring the tube near, and past the toes."
  :honest_screen => "With a thick sole and a near tube, slide the tube slowly past the toes."
  :rule_of_thumb => "The thumb is at the bottom of the page. Keep it down, and try each size."
}

// A lesson stays on show when the sliders move on, so it mustn't describe their present setting.
pub table Challenge.lesson(self) -> Str {
  :perfect_lie   => "Sold! The screen showed room to grow, and she limps home."
  :shadows_alone => "That was all the machine. The more the rays slant, the more room they invent."
  :lost_sale     => "From in front, the rays throw the nails back over the toes, and hide real room."
  :honest_screen => "It was right only as its errors canceled, and the clerk can’t tell when they do."
  :rule_of_thumb => "You found her size, and your thumb didn’t turn a single tile."
}

pub fn Challenge.is_met(self, setup: Setup, beam: Beam, is_thumb_down: Bool) -> Bool {
  // Each is met just when its goal is. The figures are README.md's, in tenths of a millimeter.
  spec room = setup.shoe_length() - 10 * setup.foot
  spec shown = fit.apparent_gap(setup)
  claim result == match self {
    :perfect_lie => beam == :on and room < 60 and 120 <= shown <= 180
    :shadows_alone => beam == :on and 0 <= room < 60 and setup.curl == 0 and shown > 180
    :lost_sale => beam == :on and 120 <= room <= 180 and shown < 120
    :honest_screen => beam == :on and -5 <= shown - max(0, room + setup.curl) <= 5
    :rule_of_thumb => beam == :off and 120 <= room <= 180 and is_thumb_down
  }

  claim never panics

  (truth, looks) = (fit.true_verdict(setup), fit.screen_verdict(setup))
  match (self, beam) {
    (:perfect_lie, :on) => truth == :pinching and looks == :perfect
    (:shadows_alone, :on) => truth == :pinching and looks == :loose and setup.actual_curl() == 0
    (:lost_sale, :on) => truth == :perfect and looks is :pinching | :snug
    (:honest_screen, :on) => (fit.apparent_gap(setup) - fit.real_gap(setup)).abs() <= 5
    (:rule_of_thumb, :off) => truth == :perfect and is_thumb_down
    else => false
  }
}

// Winning a challenge shows its lesson, which mustn't then teach something false.
pub proof fn the_lessons_are_true(challenge: Challenge, setup: Setup, beam: Beam, thumb: Bool) {
  require challenge.is_met(setup, beam, thumb)

  spec causes = fit.illusion(setup)
  claim if challenge == :perfect_lie { fit.apparent_gap(setup) > fit.room(setup) + 60 }
  claim if challenge == :shadows_alone { causes.curl == 0 }
  claim if challenge is :lost_sale | :honest_screen {
    setup.tube.focus().x > setup.shoe_length() and causes.low_nails < 0
  }

  // The challenges are tried on the usual child, whose size is 11 or 11½.
  claim if challenge == :rule_of_thumb and setup.foot == 180 { setup.size is 22 | 23 }
}

test "no challenge is met before anything is moved" (
  challenge: Challenge,
  beam: Beam,
  thumb: Bool,
) {
  expect not challenge.is_met(Setup {}, beam, thumb)
}
