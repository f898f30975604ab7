/* The sun rises in the corner of the card. */
.hero {
  display: flex;
  flex-wrap: wrap;
  align-items: center;
  gap: 1.5rem 4rem;
  padding: 1.75rem 2rem;
  border-radius: calc(var(--radius) * 2);
  background:
    radial-gradient(circle at calc(100% - 6rem) 108%, var(--sun) 0 4.5rem, #f5b82e40 4.55rem 6.5rem, #f5b82e1f 6.55rem 8.75rem, #f5b82e0f 8.8rem 11.5rem, transparent 11.55rem),
    var(--forest);
  color: #f3f7f2;
}

.due { display: grid; justify-items: start; gap: 0.4rem; }
.due strong { font-family: var(--font-heading); font-size: clamp(2.2rem, 8vw, 3rem); line-height: 1.1; }
.due .button { margin-top: 0.5rem; background: var(--sun); color: #2b2000; font-weight: 600; }
.due .button:focus-visible { outline-color: #fff; }
.hero dl { display: grid; gap: 0.6rem; margin: 0; }
.hero dl div { display: flex; justify-content: space-between; gap: 2rem; padding-bottom: 0.6rem; border-bottom: 1px solid #ffffff26; }
.hero dl div:last-child { padding-bottom: 0; border-bottom: 0; }
.hero dt, .due p { color: #cfe0d6; font-size: 1rem; }
.hero dd { margin: 0; font-size: 1rem; font-weight: 600; }

.panels { display: flex; flex-wrap: wrap; gap: 2rem 2.5rem; margin-top: 2.5rem; }
.panels > section { flex: 1 1 20rem; min-width: 0; margin: 0; }
.panels > section:first-child { flex: 3 1 28rem; }

.steps { display: grid; gap: 0.9rem; padding: 0; font-size: 1.05rem; list-style: none; }
.steps li { display: flex; align-items: center; gap: 0.6rem; }
.steps .done { color: var(--primary-text); }

@media (width < 75rem) {
  .hero { padding: 1.25rem; background: radial-gradient(circle at 100% 0, var(--sun) 0 2.5rem, #f5b82e33 2.55rem 3.75rem, transparent 3.8rem), var(--forest); }
  .hero dl { flex: 1 1 15rem; max-width: 22rem; }
}
