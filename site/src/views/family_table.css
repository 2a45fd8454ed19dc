/* The headings wrap, so that the ratings are in view on a laptop. */
section :global(th), section :global(th *) { white-space: normal; }
section :global(th button) { height: auto; text-align: inherit; }
