.toolbar { display: flex }
button { padding-inline: 0.55rem }

@media (max-width: 76rem) {
  button { flex-direction: column; gap: 0.1rem; height: auto; padding-block: 0.3rem; font-size: 0.85rem }
}

@media (max-width: 56rem) {
  .toolbar { flex: 1 1 100%; justify-content: space-between }
}
