@import "stet/look";

@palette { color: #a8284a; gray: warm; buttons: ink }

:root {
  --font-heading: "Iowan Old Style", Charter, Georgia, "Liberation Serif", serif;
  --font-sans: "Helvetica Neue", Helvetica, Arial, "Liberation Sans", sans-serif;
  --radius: 4px;
  --background: light-dark(#fffdf8, #1b1816);
  --panel: light-dark(#f7f2e7, #26221f);
  --gray: light-dark(#d3d2d0, #4b4a49);
  --gray-edge: light-dark(#a9a7a4, #74716e);
  --rinse: light-dark(#e2e1df, #3a3938);
  --wash: repeating-linear-gradient(135deg, var(--gray) 0 4px, var(--rinse) 4px 7px);
  print-color-adjust: exact;
}

.paper { max-width: 76rem; margin-inline: auto; padding: 0 clamp(1rem, 3vw, 2.5rem) 4rem; }

.masthead {
  display: flex;
  align-items: center;
  justify-content: space-between;
  gap: 0.5rem;
  min-height: 3.4rem;
  border-bottom: 3px double var(--foreground);
}

.tools { display: flex; align-items: center; gap: 0.25rem; }
.nameplate { margin: 0; font: italic 700 clamp(1.05rem, 3vw, 1.4rem) var(--font-heading); }

.story { margin-block: 1.6rem 1.2rem; }

.story h1 {
  margin: 0;
  font-size: clamp(1.9rem, 4.4vw, 3.2rem);
  font-weight: 700;
  letter-spacing: -0.015em;
  line-height: 1.04;
  overflow-wrap: anywhere;
  text-wrap: balance;
}

.standfirst {
  max-width: 62rem;
  margin: 0.8rem 0 0;
  color: var(--muted-foreground);
  font: clamp(1.05rem, 2.5vw, 1.2rem) / 1.35 var(--font-heading);
  overflow-wrap: anywhere;
}

.hint { margin-block: 0; color: var(--muted-foreground); font-size: 0.85rem; }

.findings { display: grid; grid-template-columns: 3fr 2fr; gap: 2rem 3rem; margin-top: 2rem; }
.findings > * { min-width: 0; }

.rubric {
  margin: 0 0 0.4rem;
  padding-top: 0.5rem;
  border-top: 2px solid var(--foreground);
  font: 700 1.35rem var(--font-heading);
}

@media (max-width: 60rem) {
  .findings { grid-template-columns: 1fr; }
}

/* The usual corner would cover the buttons, which are mostly down the right side. */
.toasts { --toasts-inset: auto 0 0.25rem; margin-inline: auto; }

dialog h2 { font: 700 1.6rem var(--font-heading); overflow-wrap: anywhere; }
.pair { display: grid; grid-template-columns: 1fr 1fr; align-items: end; gap: 1rem; }

/* On a phone, a time needs nearly all of its field to show AM or PM. */
@media (max-width: 30rem) {
  input[type="time"] { padding-inline: 0.3rem; }
  input[type="time"]::-webkit-calendar-picker-indicator { margin: 0; padding: 0; }
}

@media screen {
  :root { scrollbar-gutter: stable; }
  :root:has(:modal) { overflow: hidden; }

  /* Toasts are drawn above a dialog, so all are hidden but the latest refusal. */
  :root:has(:modal) :is(.toast:not([data-kind="warning"]), [data-kind="warning"] ~ .toast) {
    display: none;
  }

  /* A dialog leaves a strip free for that, or for a failed save. It moves up only as far as it has
     to, since it moves back when the message goes. */
  :root:has(.toast[data-kind="warning"], #notices [role="alert"]) :modal {
    --strip: 6.5rem;
    max-height: calc(100dvh - var(--strip) - 0.5rem);
    translate: 0 min(0px, 50dvh - 50% - var(--strip));
  }
}

@media print {
  .screen-only { display: none !important; }
  .paper:has(:modal) > :is(header, main) { display: none; }
}
