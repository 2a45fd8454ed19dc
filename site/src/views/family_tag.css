.tag {
  display: inline-block;
  min-width: 2.2em;
  padding: 0 0.35em;
  border-radius: 5px;
  background: color-mix(in oklab, var(--family) 14%, transparent);
  color: var(--family);
  font-family: var(--font-sans);
  font-weight: 700;
  line-height: 1.4;
  text-align: center;
}

.unassigned { --family: var(--unassigned); }
