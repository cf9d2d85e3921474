.overview { display: grid; grid-template-columns: minmax(0, 1fr); justify-items: center; gap: 0.25rem }

/* A line with a tick at each end, and its words in the middle. */
.dimension {
  display: flex;
  justify-content: center;
  color: var(--muted-foreground);
  font-size: 0.8125rem;
  white-space: nowrap;
  background:
    linear-gradient(currentColor 0 0) left / 1px 0.625rem no-repeat,
    linear-gradient(currentColor 0 0) right / 1px 0.625rem no-repeat,
    linear-gradient(currentColor 0 0) center / 100% 1px no-repeat;
  transition: width 0.25s;
}
.dimension span { padding-inline: 0.5rem; background: var(--sheet) }
.too-wide .reed-width { color: var(--bad); font-weight: 600 }

.stage { position: relative; display: flex; justify-content: center; width: 100%; height: clamp(9rem, 20vh, 17rem) }
.warp { filter: drop-shadow(0 1px 1px light-dark(#0005, #fff3)); transition: width 0.25s }

/* The mask gives loose threads at the top, cloth below them, and a pinked edge. */
svg {
  display: block;
  width: 100%;
  height: 100%;
  mask:
    repeating-linear-gradient(90deg, #000 0 2px, #0004 2px 3px) top / 100% 30% no-repeat,
    repeating-linear-gradient(135deg, #000 0 2px, #000000db 2px 3px) 0 calc(100% - 5px) / 100% calc(70% - 5px) no-repeat,
    conic-gradient(from -45deg at bottom, #000 90deg, #0000 0) bottom / 12px 6px repeat-x;
}
.mark-line { fill: none; stroke-width: 1px; vector-effect: non-scaling-stroke }
.weft { opacity: 0.2; clip-path: inset(30% 0 0) }

.reed {
  position: absolute;
  top: 7%;
  height: 17%;
  border: solid #8a6a45;
  border-width: 5px 4px;
  border-radius: 3px;
  background: repeating-linear-gradient(90deg, #0000 0 5px, #8b8f96aa 5px 6px);
  box-shadow: 0 2px 4px #0004;
  transition: width 0.25s;
}
.too-wide .reed { border-color: var(--bad) }

@media (prefers-reduced-motion) {
  .dimension, .warp, .reed { transition: none }
}
