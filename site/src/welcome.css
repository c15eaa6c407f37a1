main {
  display: grid;
  grid-template-columns: repeat(auto-fit, minmax(min(100%, 20rem), 28rem));
  place-content: center;
  align-items: center;
  gap: 2rem 4rem;
  min-height: 100dvh;
  padding: 2rem 1.25rem max(11rem, 18vw);
  background: url(/dawn.svg) bottom / max(100%, 46rem) no-repeat, var(--before-dawn);
}

h1 { color: #fff; font-size: clamp(2.2rem, 5vw, 3.6rem); line-height: 1.05 }
.pitch p { margin-top: 1rem; color: #dfe1f5; font-size: 1.15rem }
