@import "stet/look";

@palette { color: #d98a5f; gray: warm }

/* The first half of this sheet holds in every window. The second has the five layouts, of which any
   window gets just one, and none takes back what another has said. */

:root { --font-size: 14px; --font-heading: "Iowan Old Style", Palatino, Georgia, serif; }
html, body { margin: 0; height: 100%; overflow: hidden; }

main { position: fixed; inset: 0; display: grid; grid-template: minmax(0, 1fr) auto / minmax(0, 1fr); }

/* The stage: the picture and its three panels. */

.stage { position: relative; }
.stage > [role="alert"] { position: absolute; inset: 40% 0 auto; text-align: center; }
#cliff { grid-area: cliff; width: 100%; height: 100%; touch-action: none; cursor: crosshair; outline-offset: -2px; }
#cliff:not([data-tool="nozzle"]) { cursor: grab; }

.caption, .section, .ledger { margin: 0; color: #fff6ec; pointer-events: none; user-select: none; }
.caption { grid-area: caption; }
.caption > * { margin: 0; }
.caption h1 { font: 1rem/1.3 var(--font-heading); }
.caption p { line-height: 1.3; }
.not-saved { display: block; padding: 0 0.5rem; border-radius: var(--radius); line-height: 1.3rem; background: #b3261e; }
.section { grid-area: section; padding: 0; overflow: hidden; }
.section.put-away { visibility: hidden; }
.section canvas { display: block; width: 100%; aspect-ratio: 4 / 3; }
.section figcaption { margin: 0.2rem; font-size: 0.75rem; text-align: center; color: inherit; }
.ledger { grid-area: ledger; font-size: 0.75rem; font-variant-numeric: tabular-nums; }
.ledger :is(dt, dd) { margin: 0; font: inherit; color: inherit; }

/* The bench. Each layout gives its panel one height for every tool, so that the picture doesn't jump. */

.bench { display: grid; align-items: center; user-select: none; }
.bench [role="tablist"] { margin: 0; border: 0; box-shadow: none; }
.bench [role="tabpanel"] { grid-column: 1 / -1; grid-row: 2; margin: 0; padding: 0; align-content: center; row-gap: 0.25rem; }
.bench label { gap: 0; font-variant-numeric: tabular-nums; }
.bench input { width: 100%; min-width: 0; }
.hint { margin: 0; line-height: 1.2; }

/* A touch screen has larger type, which would push the hint off a tablet's bench. */
@media (700px < width <= 820px) {
  .bench { font-size: var(--font-size); }
}

/* The shelf, and other things that come up over the page. */

dialog [tabindex="-1"]:focus { outline: none; }

.shelf { width: 38rem; margin-top: 1rem; }
.shelf header { gap: 0.25rem; margin-bottom: 0.5rem; }
.shelf h2 { flex: 1; margin: 0; }
.shelf ul { margin: 0; padding: 0; list-style: none; }
.shelf li { display: grid; gap: 0.25rem 0.75rem; margin: 0; padding: 0.75rem 0; border-top: 1px solid #ffffff22; }
.shelf canvas { grid-area: picture; width: 100%; border-radius: var(--radius); }
.shelf [aria-current="true"] canvas { outline: 2px solid #d98a5f; outline-offset: 2px; }
.shelf .about { grid-area: about; }
.shelf .about > * { margin: 0 0.25rem 0 0; }
.shelf h3 { font-size: 1rem; overflow-wrap: anywhere; }
.shelf li > .row { grid-area: buttons; }

@media (width > 540px) {
  .shelf li { grid-template: "picture about" 1fr "picture buttons" auto / 128px minmax(0, 1fr); }
  .shelf li > .row { gap: 0.25rem; }
}

@media (width <= 540px) {
  .shelf { max-width: calc(100% - 1rem); padding: 0.75rem; }
  .shelf li { grid-template: "picture about" auto "buttons buttons" auto / 96px minmax(0, 1fr); }
  .shelf li > .row { justify-content: space-between; gap: 0; }
  .shelf li button { padding-inline: 0.25rem; }
}

/* A toast can stay a long time, so it keeps clear of the bench, and the shelf makes room for it.
   The toasts move into whichever dialog is on top, which is the shelf or a question after it. */
.toasts { --toasts-inset: var(--toasts-top, 0.5rem) 0.5rem auto auto; }
:is(.shelf, .shelf ~ *) .toasts { --toasts-inset: auto 0.5rem 0.5rem auto; }
.shelf:has(.toast, ~ * .toast) { max-height: calc(100% - 9rem); }

/* The layouts. A panel that stands beside the picture has a fixed place, so that the picture doesn't
   jump when its words change. */

/* A window that's larger than a phone's has layout 1 or 2. */
@media (width > 700px) and (height > 450px) {
  .caption, .ledger { padding: 0.5rem 0.75rem; }
  .caption h1, .not-saved { margin-bottom: 0.25rem; }
  .caption p { font-size: 0.8125rem; }
  .ledger div { display: flex; justify-content: space-between; }

  .bench { grid-template-columns: auto 1fr; column-gap: 1rem; padding: 0.25rem 1rem; }
  .bench [role="tabpanel"] { height: 3.25rem; column-gap: 1rem; }
  .bench label { flex: 0 1 9rem; }
  .actions { justify-content: end; gap: 0.25rem; }
  .hint { flex: 1 1 10rem; }

  @media (width <= 820px) {
    .actions > button:not(.icon) { padding-inline: 0.375rem; }
  }

  /* 1. The panels lie over the picture's corners, if there's enough sky to keep them off the cliff.

     A wide window has sky beside the cliff. 1280 by 800 has only just enough, and 160vh is its
     shape. The panels don't shrink with a shorter window, so that has to be wider for its height:
     125vh + 280px runs from 1280 by 800 down to 843 by 450, where the counters just fit.

     A tall window has sky above the cliff and ground below. There the cliff fills the width, and so
     takes 70vw of the height. The 350px are about 100 for the bench, 175 of sky for the caption
     and the slice, and 75 of ground for the counters. */
  @media (width >= max(160vh, 125vh + 280px)) or (height >= calc(70vw + 350px)) {
    #cliff { position: absolute; inset: 0; }
    .caption, .section, .ledger { position: absolute; border-radius: var(--radius); background: #1c110c99; }
    .caption { top: 0.75rem; left: 0.75rem; width: 11.5rem; }
    .section { top: 0.75rem; right: 0.75rem; width: clamp(8rem, 15vw, 18rem); }
    .ledger { right: 0.75rem; bottom: 0.75rem; width: 10rem; }
  }

  /* 2. If there isn't, they stand in a strip above the picture. */
  @media (width < max(160vh, 125vh + 280px)) and (height < calc(70vw + 350px)) {
    .stage { display: grid; grid-template: "caption ledger section" 7.5rem "cliff cliff cliff" minmax(0, 1fr) / minmax(0, 1fr) 12rem 8rem; background: #1c110c; }
  }
}

/* A phone, or any window that's as narrow or as short as one, has layout 3, 4 or 5. */
@media (width <= 700px) or (height <= 450px) {
  .stage { display: grid; background: #1c110c; }
  .caption:has(.not-saved) h1 { display: none; }
  .caption p, .hint { font-size: 0.75rem; }
  .ledger { justify-content: space-evenly; gap: 0; padding: 0.25rem 0.5rem; line-height: 1.25; }
  .ledger div { display: block; flex: 1; }

  .bench { position: relative; padding: 0 0.5rem; }
  .bench [role="tablist"] { gap: 0.75rem; }
  .bench :is(button, label) { font-size: 0.8125rem; }
  .bench .row > button { padding-inline: 0.25rem; }
  .bench button.icon { width: 2.25rem; min-width: 0; }
  .actions { justify-content: space-between; gap: 0; }

  /* 3. Upright, the caption and the slice are above the picture, and the counters below it. */
  @media (width < 540px) and (height >= 500px), (width >= 540px) and (orientation: portrait) {
    .stage { grid-template: "caption section" 7.5rem "cliff cliff" minmax(0, 1fr) "ledger ledger" auto / minmax(0, 1fr) 7.5rem; }
    .caption { padding: 0.25rem 0.5rem 0; }
    .ledger { display: flex; }

    .bench { grid-template-columns: minmax(0, 1fr); }
    .bench [role="tabpanel"] { height: 5.5rem; column-gap: 0.25rem; }
    .bench label { flex: 1 1 0; }
    .shelf-button { position: absolute; top: 0.125rem; right: 0.5rem; }
    .hint { flex: 1 1 100%; }
  }

  /* 4. On its side, the panels are to the right of the picture. */
  @media (width >= 540px) and (orientation: landscape) {
    .stage { grid-template: "cliff caption caption" minmax(0, 1fr) "cliff ledger section" auto / minmax(0, 1fr) 7.5rem 7.5rem; }
    .caption { padding: 0.25rem 0.5rem 0; }
    .ledger { display: flex; flex-direction: column; }

    .bench { grid-template-columns: auto 1fr; column-gap: 0.25rem; }
    .bench [role="tabpanel"] { height: 3.25rem; column-gap: 0.5rem; }
    .bench label { flex: 1 1 6rem; }
    .hint { flex: 1 1 8rem; }
  }

  /* 5. Where it's both narrow and short, all gives way to the picture but the controls, and one line
     for the title or "Not saved", which a toast keeps below. A screen reader still hears the caption. */
  @media (width < 540px) and (height < 500px) {
    .stage { grid-template: "caption" 1.3rem "cliff" minmax(0, 1fr) / minmax(0, 1fr); }
    .caption { padding: 0 0.5rem; }
    .caption p { position: absolute; width: 1px; height: 1px; overflow: hidden; clip-path: inset(50%); }
    .section, .ledger, .hint { display: none; }
    .toasts { --toasts-top: 1.5rem; }

    .bench { grid-template-columns: minmax(0, 1fr); --control-height: 2.25rem; }
    .bench [role="tabpanel"] { height: 2.75rem; column-gap: 0.25rem; }
    .bench label { flex: 1 1 0; }
    .shelf-button { position: absolute; top: 0.125rem; right: 0.5rem; }
  }
}
