.fields { display: grid; gap: 0.4rem; margin: 0; padding: 0 }
.fields, label { font-size: 0.85rem; font-weight: 400 }

.setting { display: flex; flex-wrap: wrap; align-items: center; justify-content: space-between; gap: 0.25rem 0.5rem }
.range { display: flex; align-items: center; gap: 0.4rem; color: var(--muted-foreground) }
fieldset { margin: 0; padding: 0; border: 0 }
.title { width: 13rem }
small { font-size: 0.78rem }
