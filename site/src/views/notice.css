.notice {
  display: flex;
  align-items: center;
  gap: 0.8rem;
  margin-bottom: 0.9rem;
  border: 1px solid var(--gold);
  scroll-margin-top: 0.6rem;
}

p { flex: 1; margin: 0 }

@media print {
  .notice { display: none }
}
