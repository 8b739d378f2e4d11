/* The element is the area that takes a press, and the dot inside it is smaller. */
.grip {
  position: absolute;
  display: grid;
  place-items: center;
  width: var(--grip-size, 1.75rem);
  height: var(--grip-size, 1.75rem);
  translate: -50% -50%;
  border-radius: 50%;
  outline-offset: -4px;
  cursor: ew-resize;
  touch-action: none;
  user-select: none;
}
.grip.upright { cursor: ns-resize; }

.grip::before {
  content: "";
  width: var(--dot-size, 0.85rem);
  height: var(--dot-size, 0.85rem);
  border: 2.5px solid var(--tint);
  border-radius: 50%;
  background: var(--panel);
  box-shadow: 0 1px 3px rgb(0 0 0 / 0.25);
  transition: scale 120ms;
}
.grip.upright::before { border-radius: 2px; rotate: 45deg; }
.grip:is(.aimed, :focus-visible, .held) { z-index: 1; --amount-opacity: 1; }
.grip:is(.aimed, :focus-visible, .held)::before { background: var(--tint); scale: 1.2; }

.amount {
  position: absolute;
  left: 100%;
  padding-inline: 0.15rem;
  border-radius: 0.2rem;
  background: color-mix(in srgb, var(--panel) 80%, transparent);
  color: var(--tint);
  font-size: 0.72rem;
  font-weight: 600;
  font-variant-numeric: tabular-nums;
  opacity: var(--amount-opacity, 1);
  pointer-events: none;
}
.far-right .amount { left: auto; right: 100%; }
