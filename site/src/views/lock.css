.lock { display: flex; align-items: center; gap: 0.7rem; padding: 0.45rem 0.7rem; border-radius: 0.5rem; background: var(--paper); cursor: pointer; }
.lock:has(:checked) { background: color-mix(in srgb, var(--good) 13%, var(--panel)); }
.lock span { display: grid; line-height: 1.25; }
.lock input { flex: none; margin: 0; }
small { color: var(--muted-foreground); font-size: 0.78rem; font-weight: 400; }

/* It keeps its height either way, so that the map doesn't jump in the middle of a drag. */
.area-label { display: flex; align-items: center; gap: 0.6rem; min-height: 1.7rem; margin: 0; }
.earned { display: flex; flex: none; align-items: center; gap: 0.3rem; padding: 0.15rem 0.7rem 0.15rem 0.5rem; border-radius: 1rem; background: var(--good); color: var(--panel); font-size: 0.85rem; }
