/* The headings wrap, so that the ratings are in view on a laptop. */
section :global(th), section :global(th *) { white-space: normal; }
section :global(th button) { height: auto; text-align: inherit; }

/* A narrower window needs the cells closer together, and "How it lies" on two lines. */
@media (48rem < width < 80rem) {
  section :global(:is(th, td)) { padding-inline: 0.4rem; }
  section :global(td:has(.lie)) { width: 7.5rem; }
  .lie { white-space: normal; }
}
