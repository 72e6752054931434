/* The frame */

.app { display: flex; flex-direction: column; min-height: 100dvh }

.top-bar {
  display: flex;
  flex-wrap: wrap;
  align-items: center;
  align-content: center;
  gap: 0.25rem 2rem;
  min-height: 3.6rem;
  padding: 0 1.25rem;
  border-bottom: 1px solid var(--border);
}

.top-bar h1 { margin: 0; display: flex; align-items: center; gap: 0.5rem; font-size: 1.3rem }
.top-bar h1 svg { color: var(--primary-text) }

.top-bar [role=tablist] { align-self: stretch; margin: 0; border: 0; box-shadow: none }

.app > main, .app > main > [role=tabpanel] {
  flex: 1;
  display: flex;
  flex-direction: column;
  min-height: 0;
  margin: 0;
  padding: 0;
}

.tools { display: flex; align-items: center; gap: 0.25rem; margin-left: auto }

.earlier { display: grid; margin-top: 0.25rem; border-top: 1px solid var(--border) }
.earlier [role=menuitem] { padding-block: 0.3rem; white-space: normal; overflow-wrap: anywhere }
.earlier > small { padding: 0.5rem 0.6rem 0.25rem }

.toasts { --toasts-inset: auto auto 1rem 1rem }

/* The workbench */

.workbench { flex: 1; display: grid; grid-template-columns: 19rem minmax(0, 1fr) 21rem }
.panel { display: flex; flex-direction: column; gap: 1.25rem; padding: 1.25rem }
:is(.panel, .inspector) h2 { margin: 0; font-family: var(--font-heading); font-size: 1.25rem }

.bench {
  display: flex;
  flex-direction: column;
  gap: 1rem;
  min-width: 0;
  padding: 1rem 1.5rem;
  background: var(--bench);
}

.stage { flex: 1; display: grid; place-items: center; align-content: center; gap: 0.75rem }

.stage > svg {
  width: min(100%, max(100dvh - 14.5rem, 20rem) * var(--aspect));
  overflow: visible;
  user-select: none;
  touch-action: none;
}

.help { width: min(34rem, 100% - 2rem) }
.help h2 { outline: none }
.help footer { display: flex; justify-content: end }
