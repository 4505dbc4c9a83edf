.dish {
  --check: calc(var(--size, 7.5rem) / 9);
  --stripe: color-mix(in oklab, currentColor 17%, transparent);
  display: grid;
  place-items: center;
  flex: none;
  height: var(--size, 7.5rem);
  min-width: var(--size, 7.5rem);
  background:
    repeating-linear-gradient(0deg, var(--stripe) 0 var(--check), transparent 0 calc(2 * var(--check))),
    repeating-linear-gradient(90deg, var(--stripe) 0 var(--check), transparent 0 calc(2 * var(--check))),
    var(--card);
}

.plate {
  display: grid;
  place-items: center;
  height: calc(var(--size, 7.5rem) * .74);
  aspect-ratio: 1;
  border-radius: 50%;
  background: radial-gradient(circle, #fff 0 55%, #e9e4da 57%, #fbf9f4 60%);
  box-shadow: 0 2px 6px #0003;
}

.plate :global(svg) { width: 52%; height: 52%; stroke-width: 1.7 }
