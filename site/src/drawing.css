.map {
  --name-width: 7.5rem;
  --ground: var(--card);
  overflow-x: auto;
  border: 1px solid var(--border);
  border-radius: var(--radius);

  /* The shadow shows while there's more to scroll to, and the first layer covers it at the end. */
  background:
    linear-gradient(var(--ground) 0 0) right / 1.5rem 100% no-repeat local,
    linear-gradient(to left, rgb(0 0 0 / 0.18), transparent) right / 1.5rem 100% no-repeat,
    var(--ground);
}
.map-tracks { width: max-content; min-width: 100%; padding-block: 0.5rem }
.map-exit { margin: 0; padding-inline-start: var(--name-width); color: var(--muted-foreground); font-size: 0.75rem }

.track { display: flex; align-items: stretch }
.track-name {
  position: sticky;
  left: 0;
  z-index: 1;
  display: grid;
  grid-template-columns: minmax(0, 1fr);
  flex: none;
  align-content: center;
  width: var(--name-width);
  padding-inline: 1rem 0.5rem;
  background: var(--ground);
  font-weight: 600;
  line-height: 1.25;
}
.track-name :global(.badge) { white-space: normal }
.track-name :global(small) { color: var(--muted-foreground); font-weight: 400 }

/* The rail and its ties are the list's background, and the buffer stop is its last item. */
.track ol {
  --rail: light-dark(#8d847b, #7d756d);
  --tie: light-dark(#d9d1c7, #4a433d);
  display: flex;
  min-width: 8rem;
  min-height: 4.25rem;
  margin: 0 1rem 0 0;
  padding: 0.25rem 0 0.25rem 1rem;
  background:
    linear-gradient(var(--rail) 0 0) 0 2.5rem / 100% 2px no-repeat,
    repeating-linear-gradient(90deg, var(--tie) 0 5px, transparent 5px 10px) 0 2.625rem / 100% 3px no-repeat;
  list-style: none;
}
.track ol::after {
  content: "";
  width: 0.875rem;
  height: 1.25rem;
  margin: 1rem 0 0 auto;
  background: light-dark(#c0392b, #e0604f);
  clip-path: polygon(0 15%, 45% 15%, 45% 0, 60% 0, 100% 100%, 35% 100%, 35% 45%, 0 45%);
}
.track ol > :global(li) { margin: 0; padding: 0 }

.car { display: grid; justify-items: center; align-content: start; gap: 0.5rem; width: 5rem; height: 3.75rem; padding-top: 0.375rem; border-radius: 0.375rem }
svg { flex: none; width: 4.5rem; height: 1.875rem; fill: light-dark(#3a3531, #b9b1a8) }
.body { fill: var(--paint) }
.lines { fill: none; stroke: var(--seam, rgb(255 255 255 / 0.45)) }
.frame { stroke: light-dark(#3a3531, #b9b1a8); stroke-width: 2 }
.mark { font-size: 0.6875rem; font-weight: 600; font-variant-numeric: tabular-nums; letter-spacing: -0.01em; line-height: 1; white-space: nowrap }
.mistake .mark { color: var(--muted-foreground); text-align: center; white-space: normal }
.space rect, .mistake rect { fill: light-dark(#eeeae5, #35302c); stroke: light-dark(#aaa198, #6d655d); stroke-dasharray: 3 3; vector-effect: non-scaling-stroke }

.boxcar { --paint: #a8431f }
.covered_hopper { --paint: #6f8fa3 }
.open_hopper { --paint: #6b5a4a }
.tank_car { --paint: light-dark(#2c3136, #68717a) }
.gondola { --paint: #4d7553 }
.flatcar { --paint: #8a5a8c }
.reefer { --paint: #c5dbe3; --seam: #5c7f8c }
.autorack { --paint: #d9a521 }

[data-look=fetched] { background: rgb(34 160 90 / 0.16); box-shadow: inset 0 0 0 2px #229a58 }
[data-look=blocking] { background: repeating-linear-gradient(135deg, rgb(235 160 20 / 0.34) 0 5px, rgb(235 160 20 / 0.12) 5px 10px) }
[data-look=requested] { background: rgb(60 120 220 / 0.18); box-shadow: inset 0 0 0 1px rgb(80 140 235 / 0.7) }
[data-look=arriving] { background: rgb(34 160 90 / 0.1); outline: 2px dashed #229a58; outline-offset: -2px }
[data-look=faded] { opacity: 0.2 }

.legend { display: flex; flex-wrap: wrap; gap: 0.25rem 1.25rem; color: var(--muted-foreground); font-size: 0.8125rem }
.legend span { display: flex; align-items: center; gap: 0.375rem }
.legend i { width: 1.25rem; height: 0.875rem; border-radius: 0.1875rem }

@media (max-width: 40rem) {
  .map { --name-width: 5.25rem }

  /* Narrow spaces leave room to see a buried car without scrolling. */
  .space { width: 2rem }
  .space svg { width: 1.75rem }
  .track-name { padding-inline-start: 0.625rem; font-size: 0.875rem }
}
