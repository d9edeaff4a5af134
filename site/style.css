@import "stet/look";

@palette { color: #27467a; gray: warm }

:root {
  --serif: "Iowan Old Style", "Palatino Linotype", Palatino, Georgia, "Liberation Serif", serif;
  --font-heading: var(--serif);
  --radius: 6px;
  --night: #1b2f50;
  --desk: light-dark(#f5f1e8, #171615);
  --paper: light-dark(#faf1d9, #332c1f);
  --paper-line: light-dark(#e6d7ae, #4d432f);
  --ink: light-dark(#46300f, #f3e3bd);
  --sea: light-dark(#e4e9ee, #1d2530);
  --waterline: light-dark(#bcc8d6, #39475a);
  --boat: light-dark(#4f6482, #9db1cd);
  --remembered: light-dark(#f0c47c66, #f0c47c2b);
  --gutter: clamp(1rem, 3vw, 2rem);
  --page-width: 84rem;
}

html, body { background: var(--desk) }
h1, h2, h3, h4, p { margin: 0 }
h2, h3 { font-family: var(--serif); font-weight: 400 }

/* The masthead */

.masthead {
  display: flex;
  align-items: end;
  justify-content: space-between;
  gap: 2rem;
  padding-inline: max(var(--gutter), (100% - var(--page-width)) / 2);
  background: var(--night);
  color: #f6eedb;
}
.masthead > div { display: grid; gap: 0.4rem; max-width: 40rem; padding-block: 1.4rem }
.masthead h1 { font-size: clamp(1.7rem, 4vw, 2.4rem); font-weight: 400; line-height: 1.1 }
.masthead p { color: #d3dcec }
.masthead .invented { color: #f0c47c; font-weight: 600 }
.masthead img { width: min(520px, 40%); height: auto; mask: linear-gradient(to left, transparent, #000 10%) }

.desk {
  display: grid;
  grid-template-columns: 22rem minmax(0, 1fr);
  align-items: start;
  gap: 1.1rem var(--gutter);
  max-width: calc(var(--page-width) + 2 * var(--gutter));
  margin-inline: auto;
  padding: 1.25rem var(--gutter) 4rem;
}

/* What a clerk wrote is always in this ink, and nothing else is. */

.written { color: var(--ink); font: italic 1.15em/1.25 var(--serif); white-space: pre-wrap }
.quoted { white-space: pre-wrap }
.blank, .note, .topic { color: var(--muted-foreground) }
.blank, .note { font-size: 0.9em }

/* Verdicts */

.verdict { display: inline-flex; align-items: center; gap: 0.35em; font-weight: 600; white-space: nowrap }
.verdict svg { flex: none; width: 1.3em; height: 1.3em; padding: 0.15em; border-radius: 50% }
.is-agrees { color: var(--success); svg { background: var(--success-soft) } }
.is-close { color: var(--warning); svg { background: var(--warning-soft) } }
.is-conflicts { color: var(--destructive); svg { background: var(--destructive-soft) } }
.is-unknown { color: var(--muted-foreground); font-weight: 400 }

.observations { display: grid; gap: 0.3rem; margin: 0; padding: 0; list-style: none }
.observations li { display: grid; grid-template-columns: 8rem 7rem 1fr; align-items: center; padding-inline: 0.75rem }
.observations .topic { padding-inline-end: 0.5rem; line-height: 1.3 }

/* The story */

.forms, .results { display: grid; grid-template-columns: minmax(0, 1fr); gap: 1rem }
[role="tabpanel"] { margin: 0 }
.desk > * > [role="tablist"] { margin: 0; font: 1.15rem var(--serif) }
.desk > * > [role="tablist"] [role="tab"] { font: inherit }

.samples { display: grid; grid-template-columns: minmax(0, 1fr) auto; gap: 0.5rem }

.story { display: grid; gap: 0.75rem }
.story header { display: flex; align-items: center; justify-content: space-between; gap: 0.5rem }
.traveler { display: grid; gap: 0.6rem; padding: 0.9rem; border: 1px solid var(--border); border-radius: var(--radius); background: var(--card) }
.traveler h3 { font-size: 1.15rem; font-weight: 700; white-space: nowrap }
.traveler header label { display: flex; align-items: center; gap: 0.5rem }
.fields { display: grid; grid-template-columns: 1fr 1fr; align-items: start; gap: 0.6rem }
.fields label { gap: 0.2rem; min-width: 0; margin: 0; font-size: 0.92em }
.fields :is(input, select) { width: 100%; min-width: 0 }
.fields ::placeholder { font-style: italic }
.ruled-out { display: flex; flex-wrap: wrap; align-items: center; gap: 0.35rem }

/* The allowances */

.trial { display: flex; flex-wrap: wrap; align-items: center; gap: 0.25rem 0.6rem }
.equivalences { display: grid; gap: 0.6rem; max-height: 24rem; margin: 0 -0.5rem; padding: 0.25rem 0.5rem; overflow-y: auto; list-style: none }
.equivalences li { display: grid; grid-template-columns: minmax(0, 1fr) auto; align-items: center; gap: 0.1rem }
.equivalences li > :nth-child(n + 3) { grid-column: 1 / -1 }
.equivalences .is-off .chip { text-decoration: line-through }
.note .link { margin-inline-start: 0.4em; font-size: inherit }

/* The candidates */

.nothing { display: grid; gap: 0.5rem; padding: 4rem 1.5rem; border: 1px dashed var(--input); border-radius: var(--radius); text-align: center }
.nothing h2 { font-size: 1.45rem }
.nothing p { color: var(--muted-foreground) }


.outlook { display: grid; gap: 0.25rem }
.outlook [role="status"] { font: 1.45rem/1.25 var(--serif) }
.question { display: flex; gap: 0.5em; color: var(--muted-foreground) }
.question svg { flex: none; margin-top: 0.2em }

.candidate-tabs {
  display: grid;
  grid-template-columns: repeat(4, minmax(0, 1fr));
  gap: 0.75rem;
  overflow: visible;
  border: 0;
  box-shadow: none;
}
.candidate-tabs [role="tab"] {
  display: flex;
  flex-direction: column;
  align-items: stretch;
  justify-content: start;
  gap: 0.6rem;
  height: auto;
  margin: 0;
  padding: 0.75rem;
  border: 1px solid var(--border);
  border-radius: var(--radius);
  background: var(--card);
  color: var(--foreground);
  text-align: start;
  white-space: normal;
}
.candidate-tabs [role="tab"]:hover { border-color: var(--input) }
.candidate-tabs [role="tab"][aria-selected="true"] { border-color: var(--ring); box-shadow: 0 0 0 1px var(--ring) }
.summary-head { display: flex; align-items: center; gap: 0.5rem }
.letter {
  display: grid;
  flex: none;
  place-items: center;
  width: 2rem;
  height: 2rem;
  border: 1.5px solid var(--primary-text);
  border-radius: 50%;
  color: var(--primary-text);
  font: 700 1.05rem var(--serif);
}
[aria-selected="true"] .letter { border-color: var(--primary); background: var(--primary); color: var(--primary-foreground) }
.ship { display: grid; font-weight: 600; line-height: 1.2 }
.ship small { font-weight: 400 }
.summary-names { display: grid; flex: 1; align-content: start; border-top: 1px solid var(--paper-line); background: var(--paper); font-weight: 400 }
.summary-names > * { display: flex; justify-content: space-between; align-items: baseline; gap: 0.5rem; padding: 0.15rem 0.5rem; border-bottom: 1px solid var(--paper-line); line-height: 1.4rem }
.tally { display: flex; flex-wrap: wrap; align-content: start; gap: 0.2rem 0.6rem; min-height: 2.5rem; font-size: 0.85em }

.candidate {
  display: grid;
  grid-template-columns: minmax(0, 1fr);
  gap: 0.9rem;
  padding: 1.25rem;
  border: 1px solid var(--border);
  border-radius: var(--radius);
  background: var(--card);
}
.candidate > header { display: flex; flex-wrap: wrap; justify-content: space-between; align-items: start; gap: 0.75rem }
.candidate h3 { font-size: 1.45rem }
.caution { padding: 0.5rem 0.75rem; border-radius: var(--radius); background: var(--selected) }

.member { display: grid; grid-template-columns: minmax(0, 1fr); gap: 0.6rem; margin-top: 0.6rem }
.member > header { display: flex; flex-wrap: wrap; align-items: baseline; gap: 0.25rem 0.75rem }
.member > header button { align-self: center; margin-inline-start: auto }
.member h4 { font: 700 1.15rem var(--serif) }
.entry-number, .chosen, .rivals { color: var(--muted-foreground) }
.rivals { padding-inline: 0.75rem }
.absent { padding: 0.75rem; border: 1px dashed var(--input); border-radius: var(--radius); color: var(--muted-foreground) }

.comparison table { table-layout: fixed }
.comparison :is(th, td) { height: auto; padding: 0.4rem 0.75rem; white-space: normal; overflow-wrap: anywhere }
.comparison th:nth-child(1) { width: 8rem }
.comparison th:nth-child(2), .comparison th:nth-child(3) { width: 17% }
.finding { display: grid; grid-template-columns: 7rem 1fr; align-items: center }

/* The registers */

td.on-paper { border-color: var(--paper-line); background: var(--paper) }
.registers { max-height: max(22rem, 100dvh - 27rem); margin-inline: 0; padding: 0; border: 1px solid var(--border); border-radius: var(--radius) }
.registers :is(th, td) { height: auto; padding: 0.35rem 0.75rem }
.registers tr:has(.in-candidate) td { background: var(--selected) }
.in-candidate { display: block; color: var(--primary-text); font-weight: 600 }
.entry-anchor { scroll-margin-block: 8rem }

/* The timeline */

.timeline { padding: 0 0.75rem 0 5rem; overflow-x: auto; border-radius: var(--radius); background: var(--sea) }
.sea { position: relative; min-width: 24rem; padding-top: 1.2rem }
.lane { position: relative; height: 1.65rem; background: linear-gradient(var(--waterline) 0 0) 0 78% / 100% 1px no-repeat }
.port { position: absolute; top: 50%; left: -4.25rem; translate: 0 -50% }
.port, .years, .remembered { color: var(--muted-foreground); font-size: 0.85em }
.years { position: relative; height: 1.4rem }
.years span { position: absolute; translate: -50% }
.remembered { position: absolute; inset-block: 0; background: var(--remembered) }
.remembered span { position: absolute; top: 0; left: 50%; translate: -50%; font-style: italic }
.boat {
  position: absolute;
  top: 50%;
  display: grid;
  place-items: center;
  width: auto;
  min-width: 1.5rem;
  height: 1.5rem;
  min-height: 0;
  padding: 0 0.25rem;
  border-radius: 0.75rem;
  color: var(--boat);
  font: 700 0.85rem var(--serif);
  white-space: nowrap;
  translate: -50% -50%;
}
.boat:hover { background: var(--card) }
.boat.has-candidate { z-index: 1; border: 1.5px solid var(--primary-text); background: var(--card); color: var(--primary-text) }
.boat[aria-current="true"] { border-color: var(--primary); background: var(--primary); color: var(--primary-foreground) }

/* How it works */

.method { display: flex; flex-wrap: wrap; align-items: start; gap: 2rem; padding: 1.5rem; border: 1px solid var(--border); border-radius: var(--radius); background: var(--card) }
.prose { flex: 3 1 22rem; line-height: 1.6 }
.prose h2 { margin-bottom: 0.5rem; font-size: 1.45rem }
.prose h3 { margin-top: 1.1rem; font-size: 1.15rem; font-weight: 700 }
.weights { display: grid; flex: 2 1 18rem; gap: 0.6rem; min-width: 0 }
.weights :is(th, td) { height: auto; padding: 0.4rem 0.5rem }

/* Narrower windows */

@media (max-width: 76rem) {
  .candidate-tabs { grid-template-columns: repeat(2, minmax(0, 1fr)) }
  .tally { min-height: 0 }
  .finding { grid-template-columns: 1fr }
  .comparison th:nth-child(2), .comparison th:nth-child(3) { width: 22% }
}

@media (max-width: 58rem) {
  .desk { grid-template-columns: minmax(0, 1fr) }
}

/* On a phone, each finding goes under the two things that it compares. */
@media (max-width: 40rem) {
  .masthead img, .timeline, .comparison th:nth-child(4) { display: none }
  .desk > * > [role="tablist"] { font-size: 1.05rem }
  .candidate-tabs { gap: 0.5rem }
  .candidate-tabs [role="tab"] { padding: 0.5rem }
  .summary-names > * { flex-wrap: wrap; gap: 0 0.25rem; padding-inline: 0.3rem }
  .candidate, .method { padding: 0.75rem }
  .comparison :is(table, thead, tbody) { display: block }
  .comparison tr { display: grid; grid-template-columns: 4.5rem 1fr 1fr; border-bottom: 1px solid var(--border) }
  .comparison tr :is(th, td):nth-child(n) { width: auto; padding: 0.35rem 0.4rem; border: 0 }
  .comparison td:nth-child(1) { grid-row: span 2 }
  .comparison td:nth-child(4) { grid-column: 2 / -1 }
  .finding { display: flex; flex-wrap: wrap; gap: 0 0.5rem }
  .observations li { grid-template-columns: 7rem 1fr; padding-inline: 0.4rem }
  .observations .note { grid-column: 1 / -1 }
}
