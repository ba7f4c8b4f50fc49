.bookstall { justify-content: center; margin-bottom: 0.8rem }
p { margin: 0; text-align: center }

@media print {
  .bookstall { display: none }
}
