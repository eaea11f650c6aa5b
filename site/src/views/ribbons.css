.ribbons {
  --label-width: 7.5rem;
  margin-top: 1rem;
}

.axis {
  position: relative;
  height: 1.6rem;
  margin-left: var(--label-width);
  color: var(--muted-foreground);
  font-size: 0.75rem;
}

.axis span {
  height: 100%;
  translate: -50%;
  background: linear-gradient(currentColor, currentColor) bottom / 1px 6px no-repeat;
}

.axis span,
.piece {
  position: absolute;
  left: calc((var(--start) - var(--dawn)) / var(--span) * 100%);
}

.day {
  display: grid;
  grid-template-columns: var(--label-width) 1fr;
  align-items: center;
  padding-block: 0.45rem 0.85rem;
  container: day / inline-size;
  break-inside: avoid;
}

.day.aimed-at { border-radius: 4px; outline: 2px dashed var(--foreground); outline-offset: 3px; }
.day h2 { margin: 0; font: 700 1.25rem var(--font-heading); }
.day p { margin: 0; color: var(--muted-foreground); font-size: 0.78rem; }
.ribbon { position: relative; height: 4.1rem; }

.piece {
  top: 0;
  display: flex;
  flex-direction: column;
  justify-content: center;
  gap: 0.15rem;
  width: calc(var(--length) / var(--span) * 100%);
  min-width: 0;
  height: 100%;
  min-height: 0;
  padding: 0;
  border-radius: 0;
  container-type: size;
  font-size: 0.78rem;
  line-height: 1.15;
}

.piece > :not(.tack, .numeral) { max-width: 100%; padding-inline: 0.55rem; overflow: hidden; text-overflow: ellipsis; }

.scoop {
  align-items: start;
  background: linear-gradient(#fff3, #fff0 45%) var(--flavor);
  box-shadow: inset -1px 0 var(--background);
  color: #2a211b;
  text-align: left;
  white-space: normal;
  user-select: none;
  cursor: pointer;
  transition: left 0.3s, translate 0.15s;
}

/* This is the scalloped edge, like the rim of a scoop. */
.scoop::after {
  content: "";
  position: absolute;
  inset: calc(100% - 0.5px) 1px auto 0;
  height: 7px;
  background: radial-gradient(50% 100% at top, var(--flavor) 92%, transparent) 0 0 / 15px 100% round;
}

.scoop:hover, .scoop:focus-visible { z-index: 1; translate: 0 -3px; }
.scoop.lifted { opacity: 0.35; }
.scoop.on-dark { color: #fff; }
.scoop strong { font-size: 0.84rem; }
.scoop small { flex: none; color: inherit; font-size: 0.74rem; }

.tack {
  position: absolute;
  top: -0.5rem;
  right: 0.2rem;
  display: grid;
  place-items: center;
  width: 1.35rem;
  height: 1.35rem;
  border-radius: 50%;
  background: var(--foreground);
  box-shadow: 0 0 0 2px var(--background);
  color: var(--background);
  rotate: 30deg;
}

.gap, .spare { top: 14%; height: 72%; text-align: center; }
.gap { background: var(--rinse); }
.gap.wash { background: var(--wash); }
.gap:focus-visible, .wait:focus-visible { z-index: 1; }
.gap b { display: block; }
.spare { border: 1px dashed var(--gray-edge); color: var(--muted-foreground); }

@container (max-width: 5.9rem) {
  .ribbon .piece > :not(.tack, .numeral) {
    padding-inline: 5cqw;
    font-size: clamp(0.55rem, 16cqw, 0.75rem);
    white-space: normal;
  }
}

/* A piece that's too small for its words still has its tooltip, and a batch or a wait has its caption. */
@container (max-width: 2.2rem) or (max-height: 0.8rem) {
  .piece > :not(.tack, .numeral) { opacity: 0; }
}

.numeral {
  position: absolute;
  inset: auto 1px 0 auto;
  width: min(100% - 1px, 1.1rem);
  background: var(--flavor);
  font-size: min(0.75rem, 85cqw);
  font-weight: 700;
  text-align: center;
}

/* This covers a wait's label wherever that would be cut off. */
.stand-in { position: absolute; inset: 0; align-content: center; background: var(--background); }

.captions {
  --swatch-size: 0.7rem;
  grid-column: 2;
  display: flex;
  flex-wrap: wrap;
  gap: 0 1.1rem;
  margin: 0;
  padding: 0;
  font-size: 0.78rem;
  list-style: none;
  translate: 0 0.7rem;
}

.captions li { margin: 0 0 0.15rem; overflow-wrap: anywhere; }

/* These are the lengths in labels.stet, plus --label-width. */
@container day (min-width: 41.5rem) { .fits-narrow { display: none; } }
@container day (min-width: 55.5rem) { .fits-medium { display: none; } }
@container day (min-width: 69.5rem) { .fits-wide { display: none; } }

/* On a phone, the ribbons hang down the page, and a short batch or wait is stretched to hold its label. */
@media screen and (max-width: 46rem) {
  .ribbons { display: grid; grid-template-columns: 1fr 1fr; gap: 0.5rem 1rem; }
  .axis, .scoop::after, .numeral, .stand-in, .captions { display: none; }
  .day { display: block; }
  .ribbon { height: auto; margin-top: 0.4rem; }
  .piece { position: relative; inset: auto; width: 100%; height: calc(var(--length) * 1.15px); }

  .scoop { box-shadow: inset 0 -1px var(--background); }

  .scoop, .wait {
    height: auto;
    min-height: calc(var(--length) * 1.15px);
    container-type: inline-size;
    overflow-wrap: anywhere;
  }
}

.legend { display: flex; flex-wrap: wrap; gap: 0.3rem 1rem; margin: 0; padding: 0; font-size: 0.8rem; }
.legend li { display: flex; align-items: center; gap: 0.4rem; margin: 0; }
.legend li::before { content: ""; width: 1.3rem; height: 0.8rem; }
.freezing::before { background: linear-gradient(90deg, #b3c96d 33%, #f5a9b8 0 67%, #6b3f2a 0); }
.washing::before { background: var(--wash); }
.rinsing::before { background: var(--rinse); }
.idle::before { border: 1px dashed var(--gray-edge); }
