@media screen {
  .print-screen { display: grid; grid-template-columns: minmax(0, 1fr); gap: 1rem; max-width: 50rem; margin: 0 auto }

  .paper {
    min-height: 40rem;
    padding: clamp(1rem, 6vw, 3.5rem);
    background: white;
    box-shadow: 0 1px 3px #0002, 0 8px 28px #0001;
  }
}
