@media screen {
  .sheets { display: grid; grid-template-columns: repeat(auto-fill, minmax(min(28rem, 100%), 1fr)); gap: 1rem }
}

@media print {
  header, .alert { display: none }
  .paper { border: 0; font-size: 1.25rem }
  .paper + .paper { break-before: page }
  .paper dt { font-size: inherit }
  .paper h2 { font-size: 2.5rem }
}
