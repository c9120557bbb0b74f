.score {
  position: absolute;
  top: 0.8em;
  display: grid;
  gap: 0.2em;
  padding: 0.4em 0.55em 0.55em;
  border-radius: 0.7em;
  background: #130e2499;
  font-size: max(10px, 1.75cqw);
  pointer-events: none;
  transition: box-shadow 0.3s;
}

button.score {
  cursor: pointer;
  pointer-events: auto;
}

button.score:hover {
  background: var(--accent);
}

button.score[aria-disabled="true"] {
  background: #130e2499;
  cursor: default;
  opacity: 1;
}

.side-left {
  left: 0.8em;
}

.side-right {
  right: 0.8em;
  text-align: right;
}

.up {
  box-shadow: 0 0 0 2px var(--player);
}

.title {
  display: flex;
  align-items: center;
  justify-content: space-between;
  gap: 0.3em;
}

.side-right .title {
  flex-direction: row-reverse;
}

.title :global(svg) {
  width: 1.1em;
  height: 1.1em;
  color: var(--chalk);
}

[aria-disabled="true"] :global(svg) {
  opacity: 0.3;
}

.name {
  max-width: 7.6em;
  overflow: hidden;
  color: var(--player);
  font-weight: 800;
  text-overflow: ellipsis;
  white-space: nowrap;
}

.letters {
  display: flex;
  gap: 0.2em;
}

.letters span {
  width: 1.45em;
  border-radius: 0.25em;
  background: #ffffff12;
  color: #ffffff4d;
  font-size: 1.2em;
  font-weight: 800;
  line-height: 1.45;
  text-align: center;
}

.letters .earned {
  background: #e8344e;
  color: white;
}

@media (prefers-reduced-motion: no-preference) {
  .letters .earned {
    animation: stamp 0.5s cubic-bezier(0.3, 1.5, 0.5, 1);
  }
}

@keyframes stamp {
  from { scale: 4; rotate: -20deg; opacity: 0 }
}
