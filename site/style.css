@import "stet/look";

/* A workshop manual: black ink on cream paper, one red, and yellow for cautions. Styles that only
   one screen uses are beside its file. */
@palette { color: #a3261c; gray: warm }

:root {
  --background: light-dark(#f5f0e3, #1b1916);
  --card: light-dark(#fffdf6, #25221e);
  --ink: var(--foreground);
  --meat: light-dark(#e58f82, #a8483c);
  --caution: #f6ce3c;
  --caution-paper: light-dark(#fff6d1, #3a3113);
  --stop-paper: light-dark(#fde9e4, #43201b);
  --clean: light-dark(#1f6a43, #7fd1a2);
  --radius: 2px;
  --font-size: 16px;
  --font-sans: "Helvetica Neue", Helvetica, Arial, sans-serif;
  --font-heading: "Avenir Next Condensed", "Arial Narrow", "Liberation Sans Narrow", "Roboto Condensed", sans-serif-condensed, sans-serif;
  --font-code: ui-monospace, Menlo, Consolas, "Liberation Mono", monospace;
}

/* Type */
:where(h1, h2, h3, p, figure, dl, dd):where(:not(.flow > *)) { margin: 0 }
h1, h2, h3, .eyebrow, .brand, .stamp, .shell > header nav a {
  font-family: var(--font-heading); font-weight: 700; text-transform: uppercase; letter-spacing: 0.04em;
}
h1 { font-size: clamp(1.7rem, 5vw, 2.4rem); line-height: 1.05; letter-spacing: 0.01em; overflow-wrap: anywhere }
h2 { font-size: 1.25rem }
.eyebrow { color: var(--primary-text); font-size: 0.875rem; letter-spacing: 0.14em }
.code { font-family: var(--font-code); font-weight: 700; font-size: 0.95em }
figcaption { font: italic 0.9rem Georgia, "Liberation Serif", serif; text-align: center; color: var(--muted-foreground) }

/* The frame */
.shell > header { min-height: 4rem; background: var(--card); border-top: 6px solid var(--primary); border-bottom: 2px solid var(--ink) }
.shell > header, .shell > main { max-width: none; padding-inline: max(1rem, 2.5vw, (100vw - 78rem) / 2) }
.brand { font-size: 1.3rem; white-space: nowrap }

/* On a tablet the sections get a row of their own. */
@media (min-width: 40rem) and (max-width: 72rem) {
  .shell > header { display: flex; flex-wrap: wrap; height: auto; row-gap: 0.25rem; padding-block: 0.4rem }
  .shell > header nav { order: 1; flex-basis: 100%; flex-wrap: wrap }
}

.who { font-weight: 700; color: inherit }
.heading { align-items: end; justify-content: space-between; padding-bottom: 0.6rem; border-bottom: 4px double var(--ink) }
.card { border: 1.5px solid var(--ink); box-shadow: none }
.short-form { max-width: 28rem }

/* Controls are large enough for a gloved finger. */
:is(form, .heading, .card) :is(button, .button):not(.small, .link), form :is(select, input:not([type=checkbox])) { min-height: 2.75rem }
:is(header, .card, form, .row, .list) :is(button, .button):where(:not(.primary, .danger, .link, .ghost)) { background: var(--card); box-shadow: inset 0 0 0 1px var(--ink) }
:is(header, .card, form, .row, .list) :is(button, .button):where(:not(.primary, .danger, .link, .ghost)):hover { background: var(--background) }
:is(button, .button):is(.primary, .danger) { font-weight: 700 }
.row-buttons { justify-content: end; flex-wrap: nowrap }

/* A wide column with a narrow one beside it, and a row of equal plates. */
.spread { max-width: none; display: grid; grid-template-columns: minmax(0, 1fr); gap: 1.5rem 2rem; align-items: start }
@media (min-width: 56rem) { .spread { grid-template-columns: minmax(0, 1fr) 24rem } }
.plates { display: grid; grid-template-columns: repeat(auto-fill, minmax(min(19rem, 100%), 1fr)); gap: 1.25rem }

/* Tables are ruled in ink. */
.ruled { --row-background: var(--card); margin-inline: 0; padding: 0 10px; border: 1.5px solid var(--ink); background: var(--card) }
.ruled thead th { background: var(--card); border-bottom: 2px solid var(--ink); color: var(--ink); font: 700 0.9rem var(--font-heading) }
.ruled thead :is(th, button) { color: var(--ink); text-transform: uppercase; letter-spacing: 0.06em }
.ruled .entry { display: block }
.with-button { justify-content: space-between; gap: 0.1rem 0.5rem }
.ruled .tags, .ruled .entry { padding-block: 0.25rem }
.ruled .tag { font-size: 0.8rem; line-height: 1.3rem; padding-inline: 0.35rem }
.when small { display: block; color: var(--muted-foreground) }
.entry .code { color: var(--primary-text); white-space: pre }
.entry .what { font-weight: 700 }
tr:has(.clean-down) { --row-background: color-mix(in srgb, var(--clean) 12%, var(--card)) }
.clean-down .what, .clean-down .code { color: var(--clean) }

/* Tags */
.tags { display: inline-flex; flex-wrap: wrap; gap: 0.3rem; align-items: center }
.tag { padding: 0 0.45rem; border: 1px solid var(--ink); font-size: 0.9rem; font-weight: 700; line-height: 1.5rem; overflow-wrap: break-word; print-color-adjust: exact }
.tag.allergen { background: var(--caution); color: #1b1916; border-color: #1b1916 }
.tag.lot { border-color: var(--muted-foreground); border-style: dashed; font-size: 0.85rem }
.tag.queried, .badge.danger { border: 1px solid #a3261c; background: #a3261c; color: #fff }

/* A rubber stamp. */
.stamp { flex: none; padding: 0.1rem 0.5rem; border: 3px double; color: var(--primary-text); font-size: 0.95rem; letter-spacing: 0.08em; rotate: -3deg }
.stamp.clean { color: var(--clean) }
.stamp.unused { color: var(--muted-foreground) }

/* The key under a figure, and any other short list of facts. */
.key { display: block; border-top: 2px solid var(--ink); counter-reset: callout }
.key > div { display: grid; grid-template-columns: minmax(7rem, max-content) minmax(0, 1fr); gap: 0.4rem; align-items: baseline; padding-block: 0.45rem; border-bottom: 1px solid var(--border) }
.key dt { color: var(--ink); font: 700 0.9rem var(--font-heading); text-transform: uppercase; letter-spacing: 0.04em }
.key dd { overflow-wrap: anywhere }
.key.facts > div { grid-template-columns: min(11rem, 32%) minmax(0, 1fr); padding-block: 0.7rem }
.key.numbered dt::before {
  counter-increment: callout; content: counter(callout);
  display: inline-block; width: 1.3rem; margin-inline-end: 0.35rem; border: 1.5px solid; border-radius: 50%;
  line-height: 1.15rem; text-align: center; letter-spacing: 0;
}

/* A group of tick boxes. */
.boxes { display: grid; grid-template-columns: repeat(auto-fill, minmax(9.5rem, 1fr)); gap: 0.4rem }
.boxes > label { display: flex; gap: 0.6rem; align-items: center; align-self: stretch; min-height: 2.75rem; width: auto; padding: 0.3rem 0.6rem; border: 1px solid var(--border); background: var(--card); line-height: 1.25; cursor: pointer }
.boxes > label:has(:checked) { border-color: var(--ink); box-shadow: inset 0 0 0 1px var(--ink) }
.boxes input { flex: none; margin: 0 }
.boxes small { display: block; color: var(--muted-foreground) }
.boxes.procedure { grid-template-columns: minmax(0, 1fr) }

/* A boxed warning, under a strip of hazard tape. */
.caution { display: grid; gap: 0.5rem; padding: 0 0.9rem 0.9rem; border: 2px solid var(--ink); background: var(--caution-paper) }
.caution::before { content: ""; height: 0.55rem; margin: 0 -0.9rem 0.2rem; background: repeating-linear-gradient(-45deg, var(--caution) 0 9px, #1b1916 9px 18px) }
.caution h3 { font-size: 1.05rem }
.refusal { max-width: 36rem; margin: 3rem auto }
.refusal h1 { font-size: 1.5rem }
.caution.changed { border-color: var(--primary); background: var(--stop-paper) }
.caution.changed::before { background: repeating-linear-gradient(-45deg, #a3261c 0 9px, #fff 9px 18px) }
.caution.changed button { background: var(--ink); color: var(--card); font-weight: 700 }

.caution div.details { display: grid; gap: 0.5rem }

/* The end of a run's form stays at the foot of the window, wherever there's room for that. A long
   notice scrolls by itself, so that its button stays in sight. */
form.run { display: block; max-width: none }
.run-footer { display: grid; gap: 0.75rem 2rem; margin-top: 1.5rem; padding-block: 0.75rem; border-top: 2px solid var(--ink); background: var(--background) }
.notices { display: grid; gap: 0.75rem; align-items: start }
.run-footer .buttons { display: grid; grid-template-columns: 2fr 1fr; gap: 0.5rem; align-self: end }
@media screen and (min-width: 56rem) and (min-height: 36rem) {
  :root:has(.run-footer) { scroll-padding-bottom: 6rem }
  :root:has(.notices > *) { scroll-padding-bottom: 45dvh }
  .run-footer { position: sticky; bottom: 0; z-index: 1; grid-template-columns: minmax(0, 1fr) 16rem }
  .notices { grid-template-columns: repeat(auto-fit, minmax(13rem, 1fr)); max-height: 55dvh; overflow-y: auto }
  .notices .caution { container-type: inline-size; grid-template-columns: minmax(0, 1fr) }
  .notices .details { max-height: 28dvh; overflow-y: auto }
  .notices .details:has(+ .details), .notices .details + .details { max-height: 14dvh }
  .notices .caution:has(.added + .gone) .details { max-height: 11dvh }
  .notices button { white-space: normal }
  @container (max-width: 20rem) { .notices .key > div { display: block } }
}

/* A person's own entry changes the carryover just before they leave the form. */
form[aria-busy=true] .caution.changed { display: none }
aside > button { width: 100% }
.run-form { --gap: 1.5rem }
aside figure { width: 100%; max-width: 15rem; margin-inline: auto }
@media (min-width: 40rem) { .run-form .boxes { grid-template-columns: repeat(auto-fill, minmax(11.5rem, 1fr)) } }

/* A voided entry is ruled through in red, thinly enough to be read. */
.entry.voided :is(.what, .code) { color: var(--muted-foreground) }
.voided .what, tr:has(.voided) :is(.weight, .tag) { text-decoration: line-through 1px var(--primary-text) }
tr:has(.voided) { --row-background: var(--background) }
tr:has(.voided) .tag { background: none; color: var(--muted-foreground); border-color: var(--muted-foreground) }
.void-notice { display: flex; gap: 1.25rem; align-items: center; padding: 1rem; border: 2px solid var(--primary); background: var(--stop-paper); overflow-wrap: anywhere }
.void-notice .stamp { font-size: 1.8rem; border-width: 5px; rotate: -8deg }
.retraces { margin: 0; padding: 0; list-style: none }
.retraces li { display: grid; gap: 0.3rem; margin: 0 0 0.75rem; padding-inline-start: 0.75rem; border-inline-start: 3px solid var(--primary) }
.retraces li > a { font-weight: 700 }

/* The front cover */
.cover { display: grid; min-height: 100dvh; padding: 0 }
.cover-front {
  --drawing-paper: #a3261c;
  display: grid; gap: 1rem; align-content: center; padding: clamp(1.5rem, 6vw, 5rem);
  background: var(--drawing-paper); color: #fff8e7;
}
.cover-front .eyebrow { color: var(--caution); font-size: 1.1rem }
.cover-front h1 { font-size: clamp(2.8rem, 7vw, 5.5rem); border-bottom: 6px double; padding-bottom: 0.5rem }
.cover-front svg.drawing { max-width: 40rem; margin: 1.5rem 0 }
.cover-form { width: min(26rem, 100%); place-self: center; padding: 1.5rem }
@media (min-width: 56rem) { .cover { grid-template-columns: 3fr 2fr } }

/* Accounts */
.signed-out { visibility: hidden }
.sign-in-again { width: 26rem; border: 0; background: none; box-shadow: none }
.sign-in-again[open] { display: grid; gap: 1rem }
.sign-in-again > .row { order: -1 }
.sign-in-again::backdrop { background: var(--background) }
.handover-code { padding: 1rem; border: 2px dashed; font: 700 1.4rem var(--font-code); text-align: center }

@media print { .heading .row, .with-button button { display: none } }
