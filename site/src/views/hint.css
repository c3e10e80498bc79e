.hint {
  /* Its height is fixed, so that the plate doesn't jump under the pointer. */
  display: grid;
  place-items: center;
  height: 2lh;
  line-height: 1.15;
  margin: 0;
  color: var(--muted-foreground);
  text-align: center;
}
