@import "stet/look";

@palette { color: #d98a5f; gray: warm }

:root { --font-size: 14px; --font-heading: "Iowan Old Style", Palatino, Georgia, serif; }
html, body { margin: 0; height: 100%; overflow: hidden; }

main { position: fixed; inset: 0; display: grid; grid-template: minmax(0, 1fr) auto / minmax(0, 1fr); }

.stage { position: relative; }
.stage > * { position: absolute; }
#cliff { inset: 0; width: 100%; height: 100%; touch-action: none; cursor: crosshair; outline-offset: -2px; }
#cliff:not([data-tool="nozzle"]) { cursor: grab; }
.stage > [role="alert"] { inset: 40% 0 auto; text-align: center; }

.caption, .section, .ledger { margin: 0; padding: 0.5rem 0.75rem; border-radius: var(--radius); color: #fff6ec; background: #1c110c99; pointer-events: none; user-select: none; }
.caption { top: 0.75rem; left: 0.75rem; width: 11.5rem; }
.caption h1 { margin: 0 0 0.25rem; font: 1rem/1.3 var(--font-heading); }
.caption p { margin: 0; font-size: 0.8125rem; line-height: 1.3; }
.not-saved { display: block; margin-bottom: 0.25rem; padding: 0 0.5rem; border-radius: var(--radius); line-height: 1.3rem; background: #b3261e; }
.section { top: 0.75rem; right: 0.75rem; width: clamp(8rem, 15vw, 18rem); padding: 0; overflow: hidden; }
.section.put-away { visibility: hidden; }
.section canvas { display: block; width: 100%; aspect-ratio: 4 / 3; }
.section figcaption { margin: 0.2rem; font-size: 0.75rem; text-align: center; color: inherit; }
.ledger { right: 0.75rem; bottom: 0.75rem; width: 10rem; font-size: 0.75rem; font-variant-numeric: tabular-nums; }
.ledger div { display: flex; justify-content: space-between; }
.ledger :is(dt, dd) { margin: 0; font: inherit; color: inherit; }

/* The panel keeps one height for every tool, so that the picture doesn't jump. */
.bench { display: grid; grid-template-columns: auto 1fr; align-items: center; gap: 0 1rem; padding: 0.25rem 1rem; user-select: none; }
.bench [role="tablist"] { margin: 0; border: 0; box-shadow: none; }
.bench [role="tabpanel"] { grid-column: 1 / -1; grid-row: 2; height: 3.25rem; margin: 0; padding: 0; align-content: center; gap: 0.25rem 1rem; }
.actions { justify-content: end; gap: 0.25rem; }
.bench label { flex: 0 1 9rem; gap: 0; font-variant-numeric: tabular-nums; }
.bench input { width: 100%; min-width: 0; }
.hint { flex: 1 1 10rem; margin: 0; line-height: 1.2; }

dialog [tabindex="-1"]:focus { outline: none; }

/* A toast can stay a long time, so it keeps clear of the bench, and the shelf makes room for it. */
.toasts { --toasts-inset: 0.5rem 0.5rem auto auto; }
:root:has(.shelf) .toasts { --toasts-inset: auto 0.5rem 0.5rem auto; }
:root:has(.toast) .shelf { max-height: calc(100% - 9rem); }

.shelf { width: 38rem; margin-top: 1rem; }
.shelf header { gap: 0.25rem; margin-bottom: 0.5rem; }
.shelf h2 { flex: 1; margin: 0; }
.shelf ul { margin: 0; padding: 0; list-style: none; }
.shelf li { display: grid; grid-template: "picture about" 1fr "picture buttons" auto / 128px minmax(0, 1fr); gap: 0.25rem 0.75rem; margin: 0; padding: 0.75rem 0; border-top: 1px solid #ffffff22; }
.shelf canvas { grid-area: picture; width: 100%; border-radius: var(--radius); }
.shelf [aria-current="true"] canvas { outline: 2px solid #d98a5f; outline-offset: 2px; }
.shelf .about { grid-area: about; }
.shelf .about > * { margin: 0 0.25rem 0 0; }
.shelf h3 { font-size: 1rem; overflow-wrap: anywhere; }
.shelf li > .row { grid-area: buttons; gap: 0.25rem; }

@media (max-width: 820px) {
  .actions > button:not(.icon) { padding-inline: 0.375rem; }
}

/* A touch screen has larger type, which would push the hint off a tablet's bench. */
@media (700px < width <= 820px) {
  .bench { font-size: var(--font-size); }
}

@media (max-width: 540px) {
  .shelf { max-width: calc(100% - 1rem); padding: 0.75rem; }
  .shelf li { grid-template: "picture about" auto "buttons buttons" auto / 96px minmax(0, 1fr); }
  .shelf li > .row { justify-content: space-between; gap: 0; }
  .shelf li button { padding-inline: 0.25rem; }
}

/* The panels lie over the sky only in a window that's wide or tall enough to keep them off the
   cliff. In any other they stand beside the picture. Their places are fixed, so that it doesn't
   jump when their words change. */
@media (max-width: 700px), (max-height: 450px), (width < max(160vh, 125vh + 280px)) and (height < calc(70vw + 350px)) {
  .stage { display: grid; grid-template: "caption ledger section" 7.5rem "cliff cliff cliff" minmax(0, 1fr) / minmax(0, 1fr) 12rem 8rem; background: #1c110c; }
  #cliff, .caption, .section, .ledger { position: static; }
  #cliff { grid-area: cliff; }
  .caption, .section, .ledger { width: auto; border-radius: 0; background: none; }
  .caption { grid-area: caption; }
  .section { grid-area: section; }
  .ledger { grid-area: ledger; }
}

/* A phone. */
@media (max-width: 700px), (max-height: 450px) {
  .stage { grid-template: "caption section" 7.5rem "cliff cliff" minmax(0, 1fr) "ledger ledger" auto / minmax(0, 1fr) 7.5rem; }
  .caption { padding: 0.25rem 0.5rem 0; }
  .caption h1, .not-saved { margin: 0; }
  .caption:has(.not-saved) h1 { display: none; }
  .caption p, .hint { font-size: 0.75rem; }
  .ledger { display: flex; justify-content: space-evenly; gap: 0; padding: 0.25rem 0.5rem; line-height: 1.25; }
  .ledger div { display: block; flex: 1; }

  .bench { position: relative; grid-template-columns: minmax(0, 1fr); padding: 0 0.5rem; }
  .bench [role="tablist"] { gap: 0.75rem; }
  .shelf-button { position: absolute; top: 0.125rem; right: 0.5rem; }
  .bench :is(button, label) { font-size: 0.8125rem; }
  .actions { justify-content: space-between; gap: 0; }
  .bench .row > button { padding-inline: 0.25rem; }
  .bench button.icon { width: 2.25rem; min-width: 0; }
  .bench [role="tabpanel"] { height: 5.5rem; column-gap: 0.25rem; }
  .bench label { flex: 1 1 0; }
  .hint { flex-basis: 100%; }

  @media (orientation: landscape) and (min-width: 540px) {
    .stage { grid-template: "cliff caption caption" minmax(0, 1fr) "cliff ledger section" auto / minmax(0, 1fr) 7.5rem 7.5rem; }
    .ledger { flex-direction: column; }
    .bench { grid-template-columns: auto 1fr; column-gap: 0.25rem; }
    .shelf-button { position: static; }
    .bench [role="tabpanel"] { height: 3.25rem; column-gap: 0.5rem; }
    .hint { flex: 1 1 8rem; }
    .bench label { flex-basis: 6rem; }
  }
}

/* Where it's both narrow and short, all gives way to the picture but the controls, and one line for
   the title or "Not saved". A screen reader still hears the caption. */
@media (width < 540px) and (height < 500px) {
  .stage { grid-template: "caption" 1.3rem "cliff" minmax(0, 1fr) / minmax(0, 1fr); }
  .caption { padding-top: 0; }
  .caption p { position: absolute; width: 1px; height: 1px; overflow: hidden; clip-path: inset(50%); }
  .section, .ledger, .hint { display: none; }
  .bench { --control-height: 2.25rem; }
  .bench [role="tabpanel"] { height: 2.75rem; }
  .toasts { --toasts-inset: 1.5rem 0.5rem auto auto; }
}
