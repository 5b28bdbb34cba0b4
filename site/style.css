@import "stet/look";

@palette { color: #14695f; gray: warm }

/* What several screens share is here. A screen's own styles are beside its view. */

:root {
  --font-heading: "Iowan Old Style", "Palatino Linotype", Charter, Georgia, serif;
  --paper: light-dark(#f7f4ed, #171614);
  --surface: var(--background);
  --background: light-dark(#fff, #272521);
  --circle: light-dark(#6b3fb3, #c3a6f7);
  --close: light-dark(#855400, #efc069);
  --divided: light-dark(#ab2f4b, #f59bb0);
  --chair: light-dark(#1c57b0, #93bcfa);
}

html, body { background: var(--paper) }
h1, h2, h3, p { margin: 0 }
h1, h2, h3 { font-family: var(--font-heading); letter-spacing: -0.01em }
.masthead, main { padding-inline: max(clamp(0.75rem, 2.5vw, 2rem), (100% - 92rem) / 2) }
main { padding-block: 1.25rem 4rem }

.masthead {
  display: flex;
  flex-wrap: wrap;
  align-items: center;
  gap: 0.5rem 1rem;
  padding-block: 0.75rem;
  border-bottom: 1px solid var(--border);
  background: var(--surface);

  hgroup { flex: 1 1 14rem; min-width: 0; display: grid; gap: 0 }
  h1 { font-size: 1.4rem; overflow-wrap: anywhere }
}

.masthead hgroup p, .eyebrow {
  color: var(--primary-text);
  font: 700 0.7rem/1.4 var(--font-sans);
  letter-spacing: 0.08em;
  text-transform: uppercase;
}

.intro { display: flex; flex-wrap: wrap; align-items: center; gap: 0.5rem }
.intro hgroup { display: grid; flex: 1 1 20rem; gap: 0.1rem; min-width: 0; overflow-wrap: anywhere }
.intro h2 { font-size: 1.5rem }
.intro .spending { margin-top: 0.2rem; color: var(--primary-text); font-size: 1rem; font-weight: 600 }

.with-aside { display: grid; grid-template-columns: minmax(0, 1fr) 23rem; align-items: start; gap: 1rem }

.box {
  display: grid;
  grid-template-columns: minmax(0, 1fr);
  align-content: start;
  gap: 0.6rem;
  padding: 0.9rem 1rem;
  border: 1px solid var(--border);
  border-radius: 0.75rem;
  background: var(--surface);
  overflow-wrap: anywhere;

  > h3 { display: flex; align-items: center; gap: 0.4rem; color: var(--flag, inherit); font-size: 1.1rem }
  > p { color: var(--muted-foreground); font-size: 0.825rem }
}

.notice {
  justify-items: center;
  max-width: 32rem;
  margin: 3rem auto;
  padding: 2rem;
  text-align: center;

  > svg { width: 2.5rem; height: 2.5rem; color: var(--primary-text) }
  > p { font-size: 0.95rem }
}

/* A refused budget can name every proposal. */
.toast { align-items: safe center; max-height: 40dvh; overflow-y: auto }

.one-line { display: flex; width: 100%; flex-direction: row; align-items: center; gap: 0.5rem }
.one-line input { flex: 1; min-width: 0 }

/* Tiers, on a ballot and on the combined board */

.tier-strongest, .band-winners { --tone: #14695f }
.tier-strong { --tone: #4d7f36 }
.tier-middling, .band-reserves { --tone: #94701a }
.tier-weak { --tone: #b25c24 }
.tier-weakest, .band-tied { --tone: #a13a3a }
.band-rest, .no-tier { --tone: #706b62 }

.tiers { display: grid; grid-template-columns: minmax(0, 1fr); gap: 0.5rem }
.tiers .intro { margin-bottom: 0.4rem }

.tier {
  display: grid;
  grid-template-columns: 6.75rem minmax(0, 1fr);
  border-radius: 0.75rem;
  background: color-mix(in srgb, var(--tone) 11%, var(--paper));

  > h3 {
    padding: 0.8rem 0.7rem;
    border-radius: 0.75rem 0 0 0.75rem;
    background: var(--tone);
    color: #fff;
    font-size: 1rem;
  }

  > h3 small { display: block; color: inherit; font: 400 0.75rem/1.4 var(--font-sans) }
}

ul.cards {
  display: grid;
  grid-template-columns: repeat(auto-fill, minmax(var(--card-width, 11.5rem), 1fr));
  align-content: start;
  gap: 0.5rem;
  min-height: 4.5rem;
  margin: 0;
  padding: 0.5rem;
  list-style: none;

  .sortable-handle { position: absolute; inset: 0.2rem 0 auto auto; box-sizing: border-box; width: 24px; min-width: 0; height: 27px; min-height: 0; padding: 6px 7px; opacity: 0.7 }

  > li {
    position: relative;
    min-width: 0;
    padding: 0.5rem;
    border: 1px solid var(--border);
    border-radius: 0.5rem;
    background: var(--surface);
    box-shadow: 0 1px 2px #0001;
  }
}

.card-text {
  display: grid;
  flex: 1;
  align-content: start;
  min-width: 0;
  padding-inline-end: 0.9rem;
  line-height: 1.25;
  overflow-wrap: anywhere;

  strong { font-size: 0.875rem; font-weight: 600 }
  small { overflow: hidden; color: var(--muted-foreground); font-size: 0.75rem; text-overflow: ellipsis; white-space: nowrap }
}

.amount { font-size: 0.8rem; font-weight: 600; font-variant-numeric: tabular-nums }
.passed-over, .few-readers { color: var(--divided); font-size: 0.75rem; line-height: 1.25 }

/* Flags */

.circle { --flag: var(--circle) }
.close { --flag: var(--close) }
.divided { --flag: var(--divided) }
.chair { --flag: var(--chair) }

.flag {
  display: inline-flex;
  align-items: center;
  gap: 0.2rem;
  padding: 0.05rem 0.4rem;
  border-radius: 1rem;
  background: color-mix(in srgb, var(--flag) 13%, var(--surface));
  color: var(--flag);
  font-size: 0.7rem;
  font-weight: 600;
  white-space: nowrap;

  svg { width: 0.75rem; height: 0.75rem }
}

@media (max-width: 62rem) {
  .with-aside { grid-template-columns: minmax(0, 1fr) }
}

@media (max-width: 44rem) {
  .masthead [role="tablist"] { flex: 1 0 100%; justify-content: space-between; order: 1; margin-bottom: -0.8rem }
  .tier { grid-template-columns: minmax(0, 1fr) }
  .tier > h3 { display: flex; justify-content: space-between; padding-block: 0.4rem; border-radius: 0.75rem 0.75rem 0 0 }
  ul.cards { --card-width: 9.5rem }
  .flag svg { display: none }
}

@media print {
  html, body { background: none }
  button, [role="tablist"] { display: none }
}
