@import "stet/look";

@palette { color: #17695a }

:root {
  --ink: #17403a;
  --soft-ink: #47665f;
  --cream: #fffaf0;
  --mint: #a9e0c9;
  --pale-mint: #dcf2e7;
  --deep-mint: #17695a;
  --pink: #f7bcc6;
  --pale-pink: #fde6e7;
  --deep-pink: #b52a58;
  --deep-lilac: #6a3fa8;
  --night: #082622;
  --glow: #9dfbc6;
  --gold: #ffc233;
  --skin: #f3c7a4;
  --leather: #cf4468;
  --tan: #b98149;
  --enamel: inset 0 1px 0 #fffc, 0 2px 0 #17403a22, 0 8px 18px -10px #17403a66;
  --radius: 10px;
  --font-size: 15px;
  --font-heading: Georgia, "Liberation Serif", serif;
}

body { background: none }

html {
  min-height: 100%;
  color: var(--ink);
  background:
    linear-gradient(#fff9 2px, transparent 0) 0 0 / 56px 56px,
    linear-gradient(90deg, #fff9 2px, transparent 0) 0 0 / 56px 56px,
    var(--pale-mint);
}

h1, h2, h3, p, figure { margin: 0 }
h2 { font-family: var(--font-heading); font-style: italic; font-weight: 700; letter-spacing: 0 }

:where(.plaque) {
  color: var(--ink);
  background: var(--cream);
  border: 2px solid var(--ink);
  border-radius: 14px;
  box-shadow: var(--enamel);
}

/* Lines keep their weight however far a picture is zoomed in. */
:where(.inked) {
  stroke: var(--ink);
  stroke-width: 1.5px;
  stroke-linecap: round;
  stroke-linejoin: round;
  vector-effect: non-scaling-stroke;
}

main { --secondary: var(--pale-mint); --muted: var(--pale-mint); --accent: var(--mint) }

/* The page scrolls by whole pixels, which would leave a sliver of a control out of view. */
html { scroll-padding-block: 1px }
