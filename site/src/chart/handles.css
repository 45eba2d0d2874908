.stretch, .cursor { position: absolute; top: 0; bottom: 1.5rem; }

.stretch {
  background: linear-gradient(var(--grid) 1.4rem, color-mix(in srgb, var(--foreground) 5%, transparent) 0);
  pointer-events: none;
}

/* The line is thin, but it can be grabbed from a few pixels away. */
.cursor {
  width: 11px;
  translate: -50%;
  background: linear-gradient(var(--foreground) 0 0) center / 1px 100% no-repeat;
  cursor: ew-resize;
}

.cursor.away { bottom: auto; background: none; opacity: 0.55; }

.flag {
  position: absolute;
  display: grid;
  place-items: center;
  width: 1.5rem;
  height: 1.4rem;
  background: var(--foreground);
  color: var(--sky);
  font-weight: 700;
  touch-action: none;
}

.flag::after { content: ""; position: absolute; inset: -0.5rem 0; }
.first .flag { right: 50%; border-radius: 6px 0 0 6px; }
.second .flag { left: 50%; border-radius: 0 6px 6px 0; }
.first .flag::after { left: -0.75rem; }
.second .flag::after { right: -0.4rem; }
