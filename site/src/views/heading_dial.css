.dial { position: relative; max-width: min(36rem, var(--net-room, 100%)); margin: 0 auto; }

.handle {
  position: absolute;
  display: grid;
  place-items: center;
  width: 2.1rem;
  height: 2.1rem;
  translate: -50% -50%;
  border-radius: 50%;
  background: var(--primary);
  color: var(--primary-foreground);
  font-size: 1.1rem;
  cursor: grab;
  touch-action: none;
  user-select: none;
}

.handle:active { cursor: grabbing; }
