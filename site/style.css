@import "stet/look";

@palette { color: #2c3f6b; gray: warm }

:root {
  --font-heading: "Iowan Old Style", "Palatino Linotype", Palatino, Georgia, "Liberation Serif", serif;
  --radius: 6px;
  --paper: light-dark(#f5f0e6, #171614);
  --sheet: light-dark(#fffdf8, #201f1c);
  --rule: light-dark(#e0d8c8, #3a3731);
  --good: light-dark(#2c6a48, #7cc79c);
  --cut: light-dark(#a85a00, #f0b05a);
  --bad: light-dark(#b3261e, #f2918a);
}

body { background: var(--paper); font-variant-numeric: tabular-nums }
h1, h2, h3, p { margin: 0 }
h2 { font: 600 1.25rem / 1.3 var(--font-heading); letter-spacing: 0 }
.hint { color: var(--muted-foreground); font-size: 0.8125rem; line-height: 1.4 }

/* The frame. On a wide screen, the form and the report scroll separately. */

.masthead {
  display: flex;
  align-items: center;
  gap: 0.5rem 1rem;
  padding: 0.625rem 1.5rem;
  background: var(--sheet);
  border-bottom: 1px solid var(--rule);
}
.masthead h1 { font-size: 1.625rem; font-style: italic; font-weight: 600; letter-spacing: 0 }
.masthead .tools { display: flex; align-items: center; gap: 0.25rem; margin-left: auto }
.sample .repeat-bar { width: 3.5rem; height: 1.25rem }
.masthead > p { flex: 1; color: var(--muted-foreground) }
.saved-warning { display: flex; align-items: center; justify-content: space-between; gap: 1rem; margin: 0; padding-inline: 1.5rem; border-radius: 0 }

.order { display: block; max-width: none; background: var(--sheet) }
.order > section { display: grid; gap: 0.75rem; padding: 1.25rem 1.5rem; border-bottom: 1px solid var(--rule) }
.report { display: grid; grid-template-columns: minmax(0, 1fr); align-content: start; gap: 1rem; padding: 1.25rem 1.5rem }

.verdict {
  position: sticky;
  bottom: 0;
  z-index: 5;
  display: flex;
  align-items: center;
  gap: 0.75rem;
  margin: 0;
  padding: 0.625rem 1.5rem;
  background: var(--sheet);
  border-top: 1px solid var(--rule);
  box-shadow: 0 -4px 12px #0000000d;
}
.verdict .tone-icon { font-size: 1.375rem }
.verdict p { flex: 1 }
.verdict p span { display: block; color: var(--muted-foreground) }
.toasts { --toasts-inset: auto 1rem 5rem auto }

@media screen and (min-width: 960px) {
  .page { display: grid; grid-template-rows: auto minmax(0, 1fr); height: 100dvh }
  .workbench { display: grid; grid-template: minmax(0, 1fr) auto / 25rem minmax(0, 1fr) }
  .order, .report { position: relative; overflow-y: auto }
  .order { grid-row: 1 / 3; border-right: 1px solid var(--rule) }
  .report { padding-inline: max(1.5rem, (100% - 95rem) / 2) }
}

/* On a narrow screen there's one column, with the picture of the cloth above the form. */
@media screen and (max-width: 959.98px) {
  html { scroll-padding-bottom: 6rem }
  .masthead { padding-inline: 1rem 0.5rem }
  .workbench { display: grid; grid-template-columns: minmax(0, 1fr); gap: 0.75rem }
  .report { display: contents }
  .report > .sheet { padding-inline: 1rem; border-width: 1px 0; border-radius: 0 }
  .report > .lead { order: -1; border-top: 0 }
  .order { border-top: 1px solid var(--rule) }
  .order > section, .verdict { padding-inline: 1rem }
  .verdict p { font-size: 0.8125rem; line-height: 1.3 }
}

@media print {
  :root { --paper: #fff; --sheet: #fff }
  .tools, .verdict button, .page:has(.ticket) > :not(dialog) { display: none !important }
  .sheet { break-inside: avoid }
}

/* The form. */

.pairs { display: grid; grid-template-columns: repeat(2, minmax(0, 1fr)); gap: 0.75rem }
.pairs > label { display: grid; grid-template-columns: minmax(0, 1fr); align-content: start; gap: 0.375rem }
.unit { color: var(--muted-foreground); font-size: 0.8125rem; font-weight: 400; white-space: nowrap }
input:invalid { color: var(--bad) }
.input:has(:invalid), input:invalid:not(.input *) { outline: 2px solid var(--bad); outline-offset: -1px }

.order header, .sheet > header { display: flex; flex-wrap: wrap; align-items: center; justify-content: space-between; gap: 0.25rem 1rem; margin: 0 }
.add { justify-self: start }
.swatch { display: inline-block; flex: none; width: 1rem; height: 1rem; border-radius: 4px; box-shadow: inset 0 0 0 1px #8886; vertical-align: -0.2em; print-color-adjust: exact }
.repeat-bar { display: flex; height: 2.5rem; overflow: hidden; border-radius: 4px; box-shadow: 0 0 0 1px #8886; print-color-adjust: exact }

.stripes, .yarns { display: grid; gap: 0.375rem; margin: 0; padding: 0; list-style: none }
.stripes > li { padding: 0; border: 0; background: var(--sheet) }
.stripe, .yarn { display: grid; flex: 1; align-items: center; gap: 0.375rem; margin: 0 }
.stripe { grid-template-columns: minmax(0, 1fr) 6rem auto }
.yarn { grid-template-columns: 2rem minmax(0, 1fr) 6rem auto }
.yarn [type="color"] { width: 2rem; padding: 2px }
.yarn-select { position: relative; display: grid; align-items: center }
.yarn-select .swatch { position: absolute; left: 0.5rem; pointer-events: none }
.yarn-select select { width: 100%; min-width: 0; padding-left: 2rem }

.loom-choice { display: grid; grid-template-columns: minmax(0, 1fr) auto; align-items: end; gap: 0.5rem }
.loom-choice select { min-width: 0 }
.loom-dialog { width: 36rem }
.heddles { display: grid; grid-template-columns: repeat(auto-fill, minmax(4.5rem, 1fr)); gap: 0.5rem; width: 100% }

/* The report. */

.sheet { display: grid; grid-template-columns: minmax(0, 1fr); align-content: start; gap: 0.75rem; padding: 1rem 1.25rem; background: var(--sheet); border: 1px solid var(--rule); border-radius: 8px }
.workings { display: grid; grid-template-columns: repeat(auto-fit, minmax(8.5rem, 1fr)); gap: 0.75rem 1rem }
.workings > div { display: block }
.workings dd { margin: 0 }
.workings dt { color: var(--muted-foreground); font-size: 0.8125rem }
.figure { font: 600 1.5rem / 1.25 var(--font-heading) }

.halves { display: grid; grid-template-columns: repeat(auto-fit, minmax(min(19rem, 100%), 1fr)); gap: 1rem 1.5rem }
.findings { display: grid; align-content: start; gap: 0.375rem; margin: 0; padding: 0; list-style: none }
.finding { display: grid; grid-template-columns: auto 4.75rem minmax(0, 1fr); align-items: start; gap: 0.5rem; margin: 0 }
.said { text-wrap: pretty }
.finding.tone-bad { color: var(--bad) }
.tone-icon { display: inline-flex; flex: none; align-items: center; height: 1lh }
.tone-icon.tone-good { color: var(--good) }
.tone-icon.tone-cut, .tone-icon.tone-doubtful { color: var(--cut) }
.tone-icon.tone-bad { color: var(--bad) }

.yarn-table { --row-background: var(--sheet) }
.yarn-table .swatch { margin-right: 0.5rem }
.yarn-table tbody tr:last-child { font-weight: 600 }
