.renaming {
  width: min(20rem, 100vw - 1.5rem);
}
