@import "stet/look";
@import "./styles/layout.css";
@import "./styles/map.css";
@import "./styles/quiz.css";
@import "./styles/standing.css";
@import "./styles/units.css";
@import "./styles/shelf.css";
@import "./styles/tracer.css";

@palette { color: #1f6a63; gray: warm }

:root {
  --font-heading: "Iowan Old Style", "Palatino Linotype", Palatino, Georgia, "Liberation Serif", serif;
  --radius: 10px;

  --paper: light-dark(#f5efe1, #171c1e);
  --panel: light-dark(#fffcf4, #212829);
  --rule: light-dark(#ddd2b8, #394344);

  /* Each clue has one color everywhere: violet for shape, and amber for neighbors. */
  --shape: light-dark(#6f47a8, #c3a6f0);
  --neighbors: light-dark(#9c5a08, #f0b562);
  --right: light-dark(#237046, #7fd4a1);
  --wrong: light-dark(#b33a2b, #f59a8c);

  --sea: light-dark(#a9cdd0, #1c3a44);
  --ink: #3d3423;

  /* This is for what has to show on the sea as well as the land. */
  --mark: light-dark(var(--ink), #b8651b);
}

/* Mastery runs from bare parchment to forest. */
.shade-0 { --shade: light-dark(#f8eed2, #dcd0b0) }
.shade-1 { --shade: light-dark(#e6e7b0, #cdcf9b) }
.shade-2 { --shade: light-dark(#cadd9c, #b6c98b) }
.shade-3 { --shade: light-dark(#a8ce8e, #97bc80) }
.shade-4 { --shade: light-dark(#80ba84, #74ab78) }
.shade-5 { --shade: light-dark(#4c9e7a, #469270) }
.outsider { --shade: light-dark(#cfcfcf, #8e8e8e) }
