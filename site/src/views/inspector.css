.inspector {
  display: flex;
  flex-wrap: wrap;
  align-items: center;
  gap: 0.5rem 0.75rem;
  min-height: 4.75rem;
  padding: 0.55rem 1rem;
  border-top: 1px solid var(--line);
  outline: none;
}

p { flex: 1 1 12rem; margin: 0; color: var(--muted-foreground); font-size: 0.85rem }
.suggested { display: flex; align-items: center; justify-content: center; gap: 0.5rem; color: var(--primary-text) }

.stepper { display: flex }
.buttons { display: flex; gap: 0.4rem; margin-inline-start: auto }

fieldset { display: flex; flex: 1 1 16rem; flex-flow: row wrap; gap: 0.4rem 0.6rem; margin: 0; padding: 0; border: 0 }
label { gap: 0.15rem; color: var(--muted-foreground); font-size: 0.75rem }
select { width: 8rem }
