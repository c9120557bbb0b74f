h2 {
  outline: none;
}

progress {
  width: 100%;
}
