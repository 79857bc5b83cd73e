@import "stet/look";
@palette { color: #4fae3c }

:root { --font-heading: "Iowan Old Style", Palatino, Georgia, serif; }
html, body { margin: 0; height: 100%; overflow: hidden; background: #04141a; }
canvas { position: fixed; inset: 0; width: 100%; height: 100%; touch-action: none; cursor: pointer; }
canvas:active { cursor: grabbing; }

/* The panel floats over the canopy, and lets the pointer through to it. */
main > header, main > footer { position: fixed; pointer-events: none; color: #f4f7e4; }
main > header { top: 0; left: 0; margin: 0.8rem; padding: 0.5rem 1rem 0.6rem; border-radius: 1rem; background: #04141acc; }
main > header h1 { margin: 0; font-size: 1.2rem; font-weight: 500; }
main > header p { margin: 0.1rem 0 0; font-size: 0.8rem; color: #cfe0c8; }

main > footer { inset: auto 0.8rem 0.8rem; display: flex; flex-wrap: wrap; gap: 0.4rem; justify-content: space-between; }
main > footer > * { display: flex; align-items: center; margin: 0; border-radius: 1.5rem; background: #04141acc; }
main > footer > dl { gap: 1rem; padding: 0.4rem 1.1rem; }
main > footer > dl > div { display: flex; align-items: baseline; gap: 0.35rem; }
main > footer dt { font-size: 0.75rem; color: #b5cdb0; }
main > footer dd { margin: 0; font-variant-numeric: tabular-nums; font-weight: 600; }
main > footer > div { gap: 0.25rem; padding: 0.15rem; pointer-events: auto; }
main > footer button { border-radius: 50%; color: inherit; }
main > footer button[aria-pressed="true"] { background: #e9b53c; color: #1b1403; }
main > [role="alert"] { position: fixed; inset: 45% 1rem auto; width: fit-content; margin: 0 auto; padding: 0.6rem 1rem; border-radius: 1rem; background: #04141acc; text-align: center; }
.ring { position: fixed; width: 1.6rem; height: 1.6rem; translate: -50% -50%; border: 2px solid #fff; border-radius: 50%; box-shadow: 0 0 0 2px #04141a; pointer-events: none; }

/* A refusal shows above the buttons, and the next tap goes through it to the leaves. */
.toasts { --toasts-inset: auto 0.8rem 4rem auto; }
.toasts, .toast { pointer-events: none; }
.toast button { pointer-events: auto; }
dialog h2:focus { outline: none; }

/* Seven buttons of a finger's usual size wouldn't fit. */
@media (max-width: 364px) {
  main > footer { inset-inline: 0.4rem; }
  main > footer button { width: calc((100vw - 2.7rem) / 7); height: auto; min-width: 0; min-height: 0; aspect-ratio: 1; padding: 0; }
}

@media (max-width: 560px) {
  main > footer { justify-content: center; }
  .toasts { --toasts-inset: auto 0.8rem 6.4rem auto; }
  main > footer > dl { gap: 0.7rem; padding-inline: 0.8rem; font-size: 0.85rem; }
}
