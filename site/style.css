@import "stet/look";

@palette { color: #c8402f; gray: warm }

:root {
  --radius: 12px;
  --font-size: 16px;
  --font-sans: ui-rounded, "Nunito", "Trebuchet MS", "Liberation Sans", sans-serif;
  --font-heading: "Cooper Black", "Chalkboard SE", Rockwell, Georgia, "DejaVu Serif", serif;
  --font-hand: "Chalkboard SE", "Segoe Print", "Comic Sans MS", "DejaVu Serif", cursive;

  /* The drawings keep their colors in the dark, as a lit doll's house would. */
  --ink: #35263b;
  --red-pen: #c8302a;
  --button-edge: light-dark(#35263b, #8d7c96);
}

html {
  background:
    radial-gradient(light-dark(#35263b14, #ffffff0d) 1.5px, transparent 2px) 0 0 / 26px 26px,
    light-dark(#fcf2dc, #241d2b);
}

/* Buttons have the same inked outline as the drawings. */
button:not(.ghost, .plain, .link) {
  border: 2px solid var(--button-edge);
  box-shadow: 0 2px 0 var(--button-edge);
  font-weight: 700;
}
