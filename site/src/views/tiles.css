.tiles {
  display: inline-block;
  white-space: nowrap;
  vertical-align: middle;
}

b {
  display: inline-block;
  width: 1.15em;
  margin-inline: 0.06em;
  border: max(1.5px, 0.08em) solid var(--ink);
  border-radius: 0.3em;
  background: var(--tint);
  color: var(--ink);
  font-weight: 800;
  line-height: 1.3;
  text-align: center;
}
