.dish {
  --stripe: color-mix(in oklab, currentColor 17%, transparent);
  display: grid;
  place-items: center;
  flex: none;
  height: var(--size, 7.5rem);
  min-width: var(--size, 7.5rem);
  background:
    repeating-linear-gradient(0deg, var(--stripe) 0 .75rem, transparent 0 1.5rem),
    repeating-linear-gradient(90deg, var(--stripe) 0 .75rem, transparent 0 1.5rem),
    var(--card);
}

.plate {
  display: grid;
  place-items: center;
  height: calc(var(--size, 7.5rem) * .74);
  aspect-ratio: 1;
  border-radius: 50%;
  background: radial-gradient(circle, #fff 0 53%, #e9e4da 55%, #fbf9f4 58%);
  box-shadow: 0 2px 6px #0003;
}

.plate :global(svg) { width: 46%; height: 46%; stroke-width: 1.6 }
