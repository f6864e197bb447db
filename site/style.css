@import "stet/look";
@palette { color: #9560ff }

/* The layout and its breakpoints scale with the browser's text. The smallest layout takes 30rem by
   17.5rem, so enlarged text shrinks to fit a window that's smaller than that. */
html { font-size: min(1rem, max(16px, min(100vmax / 30, 100vmin / 17.5))); }
html, body { height: 100%; overflow: hidden; background: #03040f; }
canvas { position: fixed; inset: 0; width: 100%; height: 100%; touch-action: none; cursor: crosshair; }

.notice { position: fixed; inset: 45% 0 auto; text-align: center; }

main {
  display: grid;
  grid-template: "header" "scene" minmax(0, 1fr) "hint" "card" "tools" / minmax(0, 1fr);
  height: 100dvh;
  padding: 1rem 0.5rem;
}

/* The words float over the picture, and taps go through them. */
main > footer { display: contents; pointer-events: none; }
main > footer > * { position: relative; justify-self: center; }

.hint {
  grid-area: hint;
  margin: 0 0 0.5rem;
  padding: 0.15rem 0.75rem;
  border-radius: 0.9rem;
  background: #0b0a1cb3;
  color: #b9b4d6;
  font-size: 0.85rem;
  text-align: center;
}

.tools {
  grid-area: tools;
  justify-content: center;
  padding: 0.35rem;
  border: 1px solid #ffffff1a;
  border-radius: 0.9rem;
  background: #0b0a1cd9;
  pointer-events: auto;
}

.rush { display: flex; align-self: center; align-items: center; gap: 0.5rem; margin-inline: 0.4rem; font-weight: normal; }
.rush input { width: 6rem; }

main > header {
  position: relative;
  grid-area: header;
  margin-inline: 0.75rem;
  display: flex;
  flex-wrap: wrap;
  justify-content: space-between;
  align-items: start;
  gap: 0.5rem 2rem;
  color: #b9b4d6;
  text-shadow: 0 0 6px black;
  pointer-events: none;
}

h1 { color: #f1e9ff; font: italic 1.9rem/1.2 Georgia, "Times New Roman", serif; }
hgroup p { margin: 0; color: inherit; font-size: 0.85rem; }
hgroup [role="status"] { color: #ffb877; }

.figures, .figures dl { display: flex; flex-wrap: wrap; align-items: end; gap: 0.4rem 1.25rem; margin: 0; }
.figures dl div { display: flex; flex-direction: column-reverse; min-width: 2.8rem; }
.figures dt, .spectrum { color: inherit; font-size: 0.7rem; font-weight: normal; }
.figures dd { margin: 0; color: #f1e9ff; font-size: 1.1rem; font-variant-numeric: tabular-nums; }

.spectrum { display: flex; align-items: end; gap: 4px; height: 2.7rem; margin: 0; padding: 0; pointer-events: auto; }
.spectrum li { display: grid; margin: 0; }
.spectrum span { border-radius: 2px; background: currentColor; }

/* These match the colors in src/look/colors.stet. */
.band-0 { color: #ff9430; }
.band-1 { color: #ff5a54; }
.band-2 { color: #e650b4; }
.band-3 { color: #9560ff; }
.band-4 { color: #4088ff; }
.band-5 { color: #30dcf0; }

/* A tap in the dark may light nothing, so this shows that it landed. */
.ripple {
  position: fixed;
  width: 3rem;
  height: 3rem;
  margin: -1.5rem;
  border: 1px solid white;
  border-radius: 50%;
  opacity: 0;
  animation: ripple 0.6s ease-out;
  pointer-events: none;
}

@keyframes ripple { from { scale: 0.2; opacity: 0.8; } }

/* It also shows that the canvas has the focus, whose own ring is off the screen. */
.crosshair {
  position: fixed;
  width: 1.5rem;
  height: 1.5rem;
  margin: -0.75rem;
  background: linear-gradient(white 0 0) center / 100% 2px no-repeat, linear-gradient(white 0 0) center / 2px 100% no-repeat;
  filter: drop-shadow(0 0 2px black);
  pointer-events: none;
  z-index: 1;
}

.bat-card {
  display: grid;
  gap: 0.2rem 0.75rem;
  padding: 0.4rem 0.7rem;
  border: 1px solid #ffffff1a;
  border-radius: 0.9rem;
  background: #0b0a1cd9;
  font-size: 0.8rem;
  font-variant-numeric: tabular-nums;
  pointer-events: auto;
}

.bat-card h2, .bat-card p { margin: 0; }
.bat-card h2 { font-size: 0.9rem; }
.bat-card strong { color: #ffb877; }
.bat-card label { gap: 0.1rem; font-size: inherit; }

/* About's heading takes the focus only so that the dialog opens at its top. */
dialog h2:focus { outline: none; }

/* LAYOUTS

   The rules above suit a roomy window. Below, three parts of the page each choose a layout of their
   own. No two queries set the same thing in the same window, unless one is inside the other, so
   their order doesn't matter. src/layout.tests and test/large_text.mjs test them.

   Part   | Layout   | Window
   -------|----------|------------------------------------------------------------
   card   | side     | landscape
          | bar      | portrait
   words  | ground   | low, but neither very low nor narrow
          | small    | very low, or both narrow and short
          |   hidden | very low, or both narrow and low, while there's a card
   tools  | steady   | wide
          | close    | snug
          |   tight  | very narrow

   A query can't use a variable, so the sizes have their names here. They're in ems, so that larger
   text gets the layout of a smaller window, and the pixels are those of 16-pixel text.

   Width                              Height
   very narrow  < 32.5em   520px      very low  < 23.75em  380px
   narrow       < 47.5em   760px      cramped   < 26.25em  420px
   snug         < 50em     800px      low       < 31.25em  500px
     by touch   < 57.5em   920px      short     < 42.5em   680px
   wide        >= 62.5em  1000px */

/* Card, side: it's in the sky, to one side of the bat. */
@media (orientation: landscape) {
  .bat-card {
    grid-area: scene;
    place-self: start end;
    width: 11rem;
    margin: var(--above-card, 0.5rem) 0.75rem 0.5rem;
  }

  .bat-card.left { justify-self: start; }

  /* The button stays still as the words change. */
  .bat-card p { min-height: 2lh; }
}

/* Card, bar: there's no room at the sides, so it lies on top of the tools. */
@media (orientation: portrait) {
  .bat-card {
    grid-area: card;
    grid-template: "name energy" "doing rejoin" / 1fr auto;
    align-items: center;
    width: min(100%, 26rem);
    margin-bottom: 0.5rem;
  }

  .bat-card.top { grid-area: scene; align-self: start; margin-block: 0.5rem 0; }
  .bat-card p { grid-area: doing; }
}

/* Words, ground: the river fills the sky, so the figures go over the ground, by the hint. */
@media (width >= 47.5em) and (height >= 23.75em) and (height < 31.25em) {
  main { grid-template: "header header" "scene scene" minmax(0, 1fr) "figures hint" "tools tools" / auto minmax(0, 1fr); }
  main > header { display: contents; }
  hgroup { position: relative; grid-area: header; margin-inline: 0.75rem; }

  .figures {
    position: relative;
    grid-area: figures;
    align-self: end;
    gap: 0.6rem;
    margin: 0 0.4rem 0.25rem 0;
    padding: 0.1rem 0.6rem;
    border-radius: 0.9rem;
  }

  .figures, .hint { background: #0b0a1ce6; }
  .figures dl { gap: 0.65rem; }
  .figures dl div { min-width: 2.1rem; }
  .figures dd { font-size: 0.95rem; line-height: 1.2; }
  .spectrum { height: 2.5rem; line-height: 1.4; }
  .hint { align-self: end; margin-bottom: 0.25rem; font-size: 0.75rem; line-height: 1.25; }
}

/* Words, small: they shrink, or they would push the tools off the screen. */
@media (height < 23.75em), (width < 47.5em) and (height < 42.5em) {
  main > header { margin-inline: 0.25rem; gap: 0.1rem 0.75rem; }
  h1 { font-size: 1.1rem; }
  hgroup p, .hint { font-size: 0.75rem; line-height: 1.25; }
  .hint { margin-bottom: 0.2rem; }
  .figures { display: contents; }
  .figures dl { order: 1; gap: 0.1rem 0.6rem; }
  .figures dl div { min-width: 2.1rem; }
  .figures dd { font-size: 0.85rem; line-height: 1.2; }

  /* Words, hidden: there's no room for them beside the card, so they make way for it. */
  @media (height < 31.25em) {
    main:has(.bat-card) :is(header, .hint) { display: none; }
    .bat-card { --above-card: 0; }
  }
}

/* Tools, steady: the bar grows to the right for the crickets' switch, so the tools stay still. */
@media (width >= 62.5em) {
  .tools { column-gap: 0.5rem; }
  .song { width: 7rem; }
  .song button { flex: 1; }
  .tools:has(.song) { margin-right: -7.5rem; }
}

/* Tools, close: they lose their icons, so that the crickets' switch needs no row of its own. A touch
   screen has larger buttons, so there it happens sooner. */
@media (width < 50em), (width < 57.5em) and (pointer: coarse) {
  .tools { column-gap: 0.25rem; }
  .segmented svg { display: none; }
  .segmented button { padding-inline: 0.55rem; }

  /* Tools, tight: the bar has to wrap, so its rows and its words close up too. */
  @media (width < 32.5em) {
    .tools { row-gap: 0.2rem; padding: 0.2rem; }
    .segmented button { padding-inline: 0.4rem; font-size: 0.85rem; }
  }
}

/* In any layout, the page's margins above and below shrink in a cramped window, and nearly as much
   in one that's narrow and low. */
@media (height < 26.25em) { main { padding-block: 0.4rem; } }
@media (width < 47.5em) and (26.25em <= height < 31.25em) { main { padding-block: 0.5rem; } }
