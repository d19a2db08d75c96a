import ../rules/fit
import ./tracing { miss, rounding, true_shadow }

test "in every picture the ruler agrees with the figures" (setup: Setup) {
  expect across_gap(:outline, setup).length() == fit.real_gap(setup)
  expect across_gap(:cutaway, setup).length() == fit.real_gap(setup)
  expect across_gap(:screen, setup).length() == fit.apparent_gap(setup).abs()
}

test "the two ends never cling to the same landmark" {
  marks = [Spot { x: 0.0, y: 0.0 }, Spot { x: 2.0, y: 0.0 }]
  rough = Span { from: Spot { x: -1.0, y: 1.0 }, to: Spot { x: 0.5, y: 1.0 } }
  expect rough.snapped(marks, 5.0).length() == 20
  expect rough.snapped(marks, 0.5) == rough
}

test "the ruler clings to each nail in the outline, and to its shadow on the screen" (
  setup: Setup,
) {
  (outline, screen) = (landmarks(:outline, setup, :on), landmarks(:screen, setup, :on))
  for nail in shoe.nails(setup) {
    head = Spot { x: F64(nail.x) / 10.0, y: F64(nail.y) / 10.0 }
    shadow = true_shadow(setup.tube, head, Spot { ..head, y: -1.0 })
    expect outline.has(head) and screen.any(mark => miss(mark, shadow) <= rounding)
  }
}
