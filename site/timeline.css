/* A lane is a heading, a track and a note. The track is ruled in weeks, with the weekends shaded. */
.timeline { --heading-width: 9.5rem; --note-width: 12.5rem; print-color-adjust: exact }
.stats + .timeline { margin-top: 1rem }
.timeline.no-notes { --note-width: 0rem }
.timeline.bare { --heading-width: 0rem; --note-width: 0rem }
.lane { display: grid; grid-template-columns: var(--heading-width) minmax(0, 1fr) var(--note-width); border-bottom: 1px solid var(--border) }
.lane-heading { display: grid; align-content: center; justify-items: start; line-height: 1.25 }
.lane-heading small { color: var(--muted-foreground) }
.lane-heading .name { font: 700 1.1rem var(--font-heading) }
.lane-heading a.tag { color: inherit; text-decoration: none }
.lane-heading a.tag:hover { text-decoration: underline }
.lane-note { display: flex; gap: .5rem; align-items: center; justify-content: end; font-size: .8125rem; line-height: 1.25; text-align: end }
.lane-note:has(.shortage) { flex-flow: column; gap: .25rem; align-items: end; justify-content: center; padding: .25rem 0 .25rem .5rem }
.track {
  position: relative;
  grid-column: 2;
  min-height: 2.75rem;
  border-right: 1px solid var(--border);
  background-image: linear-gradient(to right, var(--border) 1px, transparent 1px 71.43%, color-mix(in srgb, var(--foreground) 3%, transparent) 71.43%);
}
.bar { position: absolute; inset-block: 0 }

.ruler { border-bottom-color: var(--foreground) }
.ruler .track { min-height: 2.5rem; border: 0; background: none }
.month { bottom: 1.2rem; padding-left: .25rem; border-left: 1px solid var(--foreground); font-size: .75rem; font-weight: 600; letter-spacing: .06em; text-transform: uppercase }
.monday { top: 1.4rem; padding-left: .2rem; border-left: 1px solid var(--input); color: var(--muted-foreground); font-size: .6875rem }
.foot { border: 0 }
.foot .track { min-height: 1.1rem; border: 0; background: none }
.foot span { position: absolute; left: 50%; translate: -50%; color: var(--warning); font-size: .6875rem; font-weight: 600 }

.bar.loan { z-index: 1; inset-block: auto .6rem; height: 1.55rem; overflow: hidden; font-size: .8125rem; line-height: 1.4rem; text-indent: .4rem; text-overflow: ellipsis; white-space: nowrap }
.loan { border: 1px solid var(--primary-text) }
.loan a { color: inherit; text-decoration: none }
.loan a::after { content: ""; position: absolute; inset: 0 }
.loan a:hover { text-decoration: underline }
.loan.booked { background: var(--selected); color: var(--primary-text) }
.loan.wanted { border-style: dashed; background: var(--background); color: var(--primary-text) }
.lane:has(:checked) .loan.wanted { border-style: solid; background: var(--primary-text) }
.lane:has(input) .loan.wanted { cursor: pointer }
.loan.out { background: var(--primary-text); color: var(--background) }
.loan.back { border-color: var(--input); background: var(--secondary); color: var(--muted-foreground) }
.loan.lacking { border: 1px dashed var(--destructive); background: var(--destructive-soft) }
.loan.late { border-color: var(--destructive); background: var(--destructive) }
.window { border-inline: 1px dashed var(--input) }
.window.free { background: color-mix(in srgb, var(--success-mark) 17%, transparent) }
.lapsed { border-left: 1px solid var(--input); background: repeating-linear-gradient(135deg, color-mix(in srgb, var(--input) 60%, transparent) 0 1px, transparent 1px 6px) }

.today, .mark { background: linear-gradient(currentColor, currentColor) center / 2px 100% no-repeat; pointer-events: none }
.today { color: var(--warning-mark) }
.mark { color: var(--foreground) }
.mark span { position: absolute; z-index: 1; top: 0; left: 50%; padding: .15rem .25rem 0; translate: -50%; background: var(--background); font-size: .75rem; font-weight: 600; line-height: 1.3; white-space: nowrap }
.track:has(.mark span) { min-height: 4rem }

.legend { display: flex; flex-wrap: wrap; gap: .25rem 1.25rem; padding: 0; color: var(--muted-foreground); font-size: .8125rem; list-style: none }
.legend li { display: flex; gap: .4rem; align-items: center; margin: 0 }
.legend i { width: 1.4rem; height: .8rem }

@media (max-width: 48rem) {
  .lane { grid-template-columns: auto 1fr }
  .lane-heading { display: flex; gap: .5rem; align-items: baseline; padding-block: .5rem .25rem }
  .lane-note { grid-area: 1 / 2; padding-block: .25rem }
  .track { grid-area: 2 / 1 / auto / -1 }
}
