@import "stet/look";
@palette { color: #9560ff }

html, body { height: 100%; overflow: hidden; background: #03040f; }
canvas { position: fixed; inset: 0; width: 100%; height: 100%; touch-action: none; cursor: crosshair; }

.no-gpu { position: fixed; inset: 45% 0 auto; text-align: center; }

/* The words float over the picture, and taps go through them. */
main > footer {
  position: fixed;
  inset: auto 0.5rem 1rem;
  display: grid;
  justify-items: center;
  gap: 0.5rem;
  pointer-events: none;
}

.hint { margin: 0; color: #b9b4d6; font-size: 0.85rem; text-align: center; text-shadow: 0 0 6px black; }

.tools {
  justify-content: center;
  padding: 0.35rem;
  border: 1px solid #ffffff1a;
  border-radius: 0.9rem;
  background: #0b0a1cd9;
  pointer-events: auto;
}
