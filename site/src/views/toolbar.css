.toolbar { display: flex }
button { padding-inline: 0.55rem }

/* Only the icons fit here. The words stay for screen readers. */
@media (max-width: 76rem) {
  span { position: absolute; width: 1px; height: 1px; overflow: hidden; clip-path: inset(50%) }
}
