test "a value that the page would never write leaves just that setting at its usual start" {
  for size in ["", "8", "13", "19", "9½", "10.", "10.0", "10.50", "010.5", "10,5", ".5", "+10"] {
    expect read_link("/?size={size}&sole=12") == Setup { sole: 12 }
  }

  for sole in ["", "3", "25", "08", "+8", "%2B8", "8%20", "8.0", "8.5", "8mm", "0x8", "８", "%FF"] {
    expect read_link("/?sole={sole}&curl=30") == Setup { curl: 30 }
  }

  expect read_link("/?tube=69&depth=281&curl=-30") == Setup {}
}

test "the first of two values counts, even if it's no good" {
  for first in ["sole=abc", "sole=", "sole"] { expect read_link("/?{first}&sole=20") == Setup {} }
}

test "only a whole name in the query counts" {
  for address in ["", "/?", "/sole=20", "/#?sole=20", "/?insole=20", "/?Sole=20", "/?a=?sole=20"] {
    expect read_link(address) == Setup {}
  }

  expect read_link("/?&&=&sole=20#&curl=30") == Setup { sole: 20 }
}

expect read_link("/?size=10%2E5") == Setup { size: 21 }

test "an address that the page wrote opens with the same settings" (setup: Setup) {
  expect read_link("/{link_to(setup)}") == Setup { ..setup, foot: 180 }
}
