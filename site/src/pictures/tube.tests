import test_tabs { css, wait }
import ../helpers { open_page }

with test_tabs

test "dragging the tube moves its sliders, as far as its travel allows" {
  set_time_limit(120s)
  tab = open_page()
  cutaway = css("#cutaway svg")
  tab.point_at(cutaway, 155.0, 245.0)
  tab.pointer_down()
  tab.point_at(cutaway, 105.0, 205.0)
  expect (tab.value("Tube position"), tab.value("Tube depth")) == ("100", "200")
  tab.point_at(cutaway, 600.0, -500.0)
  tab.pointer_up()
  tab.point_at(cutaway, 250.0, 165.0)
  expect (tab.value("Tube position"), tab.value("Tube depth")) == ("260", "160")
}

test "a finger can drag the tube, and pick it up again after an interruption" {
  set_time_limit(120s)
  tab = open_page()
  tab.resize(1280, 700)
  cutaway = css("#cutaway svg")
  tab.finger_down(cutaway, 150.0, 240.0)
  tab.finger_move(cutaway, 200.0, 170.0)
  tab.cancel_touch()
  tab.finger_down(cutaway, 200.0, 170.0)
  tab.finger_move(cutaway, 90.0, 260.0)
  tab.finger_up()
  expect (tab.value("Tube position"), tab.value("Tube depth")) == ("90", "260")
}

test "the tube keeps up with the pointer once the camera has moved in" {
  set_time_limit(120s)
  tab = open_page()
  tab.click("Foot")
  wait(2s)
  cutaway = css("#cutaway svg")
  tab.point_at(cutaway, 150.0, 240.0)
  tab.pointer_down()
  tab.point_at(cutaway, 180.0, 220.0)
  expect (tab.value("Tube position"), tab.value("Tube depth")) == ("180", "220")
}
